import keys
import tasks
import server/scenarios
import server/test_db
import ./scenes {
  add_series, observe, refusal, release, values_of, rule_broken_by, test_keys, with_economist,
}

with scenarios, Keys, keys.KeyChecks = test_keys()

fn stored() -> List<List<Text?>> {
  test_db.rows("select period, value from observation order by period")
}

test "an observation can be sent again, but never changed" {
  with_economist(ann => {
    add_series(ann, "cpi", "2020=100 2021=104.5")
    expect observe(ann, "cpi", "2021=104.50 2022=109 2022=109").int_at("added") == 1

    changed = observe(ann, "cpi", "2023=111 2021=104.6")
    expect refusal(changed) == "409 observation_differs"
    expect changed.text_at("error").starts_with("2021 already has the value 104.5,")
    expect refusal(observe(ann, "cpi", "2023=1 2023=2")) == "409 observation_differs"
    expect stored() == [["2020", "100"], ["2021", "104.5"], ["2022", "109"]]
  })
}

test "an observation has to fit its series" {
  with_economist(ann => {
    add_series(ann, "cpi", "2020=100")
    expect refusal(observe(ann, "cpi", "2021-Q1=100")) == "422 frequencies_differ"
    expect observe(ann, "cpi", "2021=1e3").status() == 400
    expect observe(ann, "cpi", "21=100").status() == 400
    expect observe(ann, "wages", "2021=100").status() == 404
  })
}

test "of two different figures that are sent at once, one is kept and one is refused" {
  with_economist(ann => {
    add_series(ann, "cpi", "")
    statuses = tasks.map_index(2, i => observe(ann, "cpi", "2020={i}").status())
    expect statuses.sorted() == [200, 409]
    expect stored() == [["2020", if statuses[0] == 200 { "0" } else { "1" }]]
  })
}

test "the database itself refuses to change or delete an observation" {
  with_economist(ann => {
    add_series(ann, "cpi", "2020=100")
    expect rule_broken_by("update observation set value = 1") == "observation_never_changes"
    expect rule_broken_by("delete from observation") == "observation_is_kept"
    expect stored() == [["2020", "100"]]
  })
}

test "a revision adds, skips and revises, and everything then uses the latest figure" {
  with_economist(ann => {
    add_series(ann, "old", "2019=121 2020=125 2021=125")
    add_series(ann, "new", "2020=100 2021=104")
    figures = "2020=100 2021=105 2022=108"
    revised = release(ann, "new", figures)
    expect (revised.int_at("added"), revised.int_at("revised"), revised.int_at("vintage"))
      == (1, 1, 3)
    expect revised.json_at("flags") == "[]"
    expect values_of(ann, "new") == figures
    expect values_of(ann, "new", "vintage=2") == "2020=100 2021=104"

    shown = ann.get("/series/new/values")
    expect shown.json_at("values.1.origin")
      == `{"type":"observation","series":"new","value":"105","vintage":3,"first_value":"104","conversions":[]}`
    expect shown.json_at("values.2.origin")
      == `{"type":"observation","series":"new","value":"108","conversions":[]}`

    again = release(ann, "new", figures)
    expect (again.int_at("added"), again.int_at("revised")) == (0, 0)
    expect not again.contains("vintage")
    expect observe(ann, "new", "2021=105").status() == 200
    expect refusal(observe(ann, "new", "2021=104")) == "409 observation_differs"
    expect scenes.splice(ann, "old", "new", "cpi").text_at("splice.factor") == "0.82"
  })
}

test "a figure can be revised again, even back to its first value, and its observation stays" {
  with_economist(ann => {
    add_series(ann, "cpi", "2020=100")
    for figures in ["2020=101", "2020=102 2020=102.0", "2020=100"] {
      expect release(ann, "cpi", figures).int_at("revised") == 1
    }

    expect List.filled_by(5, vintage => values_of(ann, "cpi", "vintage={vintage}"))
      == ["", "2020=100", "2020=101", "2020=102", "2020=100"]
    expect ann.get("/series/cpi/values").json_at("values.0.origin")
      == `{"type":"observation","series":"cpi","value":"100","vintage":4,"first_value":"100","conversions":[]}`
    expect not ann.get("/series/cpi/values?vintage=1").contains("first_value")

    expect rule_broken_by("update revision set value = 1") == "revision_never_changes"
    expect rule_broken_by("delete from revision") == "revision_is_kept"
    expect stored() == [["2020", "100"]]
  })
}

test "a refused revision changes nothing" {
  with_economist(ann => {
    add_series(ann, "old", "2019=121 2020=125")
    add_series(ann, "new", "2020=100 2021=104")
    _ = scenes.splice(ann, "old", "new", "cpi")
    paths = ["/series/cpi/values", "/series/new/vintages", "/series/cpi/vintages"]
    before = paths.map(path => ann.get(path).body)

    expect release(scenes.add_account("bo", "reader"), "new", "2021=105").status() == 403
    expect refusal(release(ann, "cpi", "2021=105")) == "409 not_original"
    expect release(ann, "wages", "2021=105").status() == 404
    for reason in ["", "é".repeat(2001)] {
      expect release(ann, "new", "2021=105", reason).status() == 400
    }

    for figures in [
      "2021=105 2021=106", "2021=104 2021=105", "2021=105 2021=104", "2022=1 2022=2",
    ] {
      expect release(ann, "new", figures).status() == 400
    }

    expect refusal(release(ann, "new", "2021=105 2022-Q1=1")) == "422 frequencies_differ"
    expect paths.map(path => ann.get(path).body) == before
    expect release(ann, "new", "2021=105", "é".repeat(2000)).int_at("vintage") == 3
  })
}
