import keys
import tasks
import server/scenarios { Reply }
import ./scenes {
  add_cpi, add_series, figures_at, observe, refusal, revise, row_counts, rule_broken_by,
  stored_observations, test_keys, values_of, with_economist, withdraw,
}
import ./shown_flags { described }

with scenarios, Keys, keys.KeyChecks = test_keys()

test "a revision adds, skips and revises, and everything then uses the latest figure" {
  with_economist(ann => {
    add_series(ann, "old", "2019=121 2020=125 2021=125")
    add_series(ann, "new", "2020=100 2021=104")
    figures = "2020=100 2021=105 2022=108"
    revised = revise(ann, "new", figures)
    expect (revised.int_at("added"), revised.int_at("revised"), revised.int_at("vintage"))
      == (1, 1, 3)
    expect revised.json_at("flags") == "[]"
    expect values_of(ann, "new") == figures
    expect values_of(ann, "new", "vintage=2") == "2020=100 2021=104"

    shown = ann.get("/series/new/values")
    expect shown.json_at("values.1.origin")
      == `{"type":"observation","series":"new","value":"105","vintage":3,"first_value":"104","conversions":[]}`
    expect shown.json_at("values.2.origin")
      == `{"type":"observation","series":"new","value":"108","conversions":[]}`

    again = revise(ann, "new", figures)
    expect (again.int_at("added"), again.int_at("revised")) == (0, 0)
    expect not again.contains("vintage")
    expect observe(ann, "new", "2021=105").status() == 200
    expect refusal(observe(ann, "new", "2021=104")) == "409 observation_differs"
    expect scenes.splice(ann, "old", "new", "cpi").text_at("splice.factor") == "0.82"
  })
}

test "a figure can be revised again, even back to its first value, and its observation stays" {
  with_economist(ann => {
    add_series(ann, "cpi", "2020=100")
    for figures in ["2020=101", "2020=102 2020=102.0", "2020=100"] {
      expect revise(ann, "cpi", figures).int_at("revised") == 1
    }

    expect List.filled_by(5, vintage => values_of(ann, "cpi", "vintage={vintage}"))
      == ["", "2020=100", "2020=101", "2020=102", "2020=100"]
    expect ann.get("/series/cpi/values").json_at("values.0.origin")
      == `{"type":"observation","series":"cpi","value":"100","vintage":4,"first_value":"100","conversions":[]}`
    expect not ann.get("/series/cpi/values?vintage=1").contains("first_value")

    expect rule_broken_by("update revision set value = 1") == "revision_never_changes"
    expect rule_broken_by("delete from revision") == "revision_is_kept"
    expect stored_observations() == [["2020", "100"]]
  })
}

test "a refused revision changes nothing" {
  with_economist(ann => {
    add_series(ann, "old", "2019=121 2020=125")
    add_series(ann, "new", "2020=100 2021=104")
    _ = scenes.splice(ann, "old", "new", "cpi")
    paths = ["/series/cpi/values", "/series/new/vintages", "/series/cpi/vintages"]
    before = paths.map(path => ann.get(path).body)

    expect revise(scenes.add_account("bo", "reader"), "new", "2021=105").status() == 403
    expect refusal(revise(ann, "cpi", "2021=105")) == "409 not_original"
    expect revise(ann, "wages", "2021=105").status() == 404
    for reason in ["", "é".repeat(2001)] {
      expect revise(ann, "new", "2021=105", reason).status() == 400
    }

    for figures in [
      "2021=105 2021=106", "2021=104 2021=105", "2021=105 2021=104", "2022=1 2022=2",
    ] {
      expect revise(ann, "new", figures).status() == 400
    }

    expect refusal(revise(ann, "new", "2021=105 2022-Q1=1")) == "422 frequencies_differ"
    expect paths.map(path => ann.get(path).body) == before
    expect revise(ann, "new", "2021=105", "é".repeat(2000)).int_at("vintage") == 3
  })
}

test "whatever fails, a revision is saved with its flag or not at all" {
  set_time_limit(5m)
  with_economist(ann => {
    add_cpi(ann)
    reply = simulate(() => revise(ann, "new", "2020=102"))
    now = row_counts()
    expect now == "3 1 0 1 1" or (now == "2 0 0 0 0" and reply.end is not :status(200))
  })
}

// ## Withdrawals

const mistyped: Str = "2019=121 2020=125 2052=130"

fn counts(reply: Reply) -> (Int, Int, Int) {
  (reply.int_at("added"), reply.int_at("revised"), reply.int_at("withdrawn"))
}

test "one revision can move a figure to the right period, and the vintage before still has it" {
  with_economist(ann => {
    add_series(ann, "s", mistyped)
    moved = withdraw(ann, "s", "2052", "2025=130")
    expect counts(moved) == (1, 0, 1) and moved.int_at("vintage") == 2
    expect values_of(ann, "s") == "2019=121 2020=125 2025=130"
    expect values_of(ann, "s", "vintage=1") == mistyped

    again = withdraw(ann, "s", "2052", "2025=130")
    expect counts(again) == (0, 0, 0) and not again.contains("vintage")
    listed = ann.get("/series/s/vintages")
    expect listed.int_at("items.size") == 2
    expect listed.json_at("items.1.changes")
      == `[{"period":"2025","to":"130"},{"period":"2052","from":"130"}]`
    expect stored_observations()
      == [["2019", "121"], ["2020", "125"], ["2025", "130"], ["2052", "130"]]
  })
}

test "loading an old file doesn't bring a withdrawn figure back" {
  with_economist(ann => {
    add_series(ann, "s", mistyped)
    expect counts(withdraw(ann, "s", "2052 2052 1999")) == (0, 0, 1)
    for figures in ["2021=127 2052=130", "2052=1", "2020=1 2052=130"] {
      expect refusal(observe(ann, "s", figures)) == "409 observation_withdrawn"
    }

    expect observe(ann, "s", "1999=90").int_at("added") == 1
    expect values_of(ann, "s") == "1999=90 2019=121 2020=125"
  })
}

test "a revision can give a withdrawn period a figure again" {
  with_economist(ann => {
    add_series(ann, "s", mistyped)
    expect counts(revise(ann, "s", "2020=126")) == (0, 1, 0)
    expect counts(withdraw(ann, "s", "2020")) == (0, 0, 1)
    expect counts(revise(ann, "s", "2020=127")) == (1, 0, 0)

    listed = ann.get("/series/s/vintages")
    expect listed.json_at("items.2.changes") == `[{"period":"2020","from":"126"}]`
    expect listed.json_at("items.3.changes") == `[{"period":"2020","to":"127"}]`
    expect ann.get("/series/s/values").json_at("values.1.origin")
      == `{"type":"observation","series":"s","value":"127","vintage":4,"first_value":"125","conversions":[]}`
    expect List.filled_by(4, at => values_of(ann, "s", "from=2020&to=2020&vintage={at + 1}"))
      == ["2020=125", "2020=126", "", "2020=127"]
    expect observe(ann, "s", "2020=127").status() == 200
    expect refusal(observe(ann, "s", "2020=125")) == "409 observation_differs"
  })
}

test "a refused request withdraws nothing" {
  with_economist(ann => {
    add_series(ann, "s", mistyped)
    scenes.define(ann, "double", "s * 2")
    path = "/series/s/revisions"

    expect withdraw(scenes.add_account("bo", "reader"), "s", "2052").status() == 403
    expect ann.post(path, `{"reason":"","withdraw":["2052"]}`).status() == 400
    expect refusal(withdraw(ann, "s", "2052", "2052=130")) == "400 two_values"
    expect refusal(withdraw(ann, "s", "2052 1999", "1999=1")) == "400 two_values"
    expect refusal(withdraw(ann, "s", "2052 2020-Q1")) == "422 frequencies_differ"
    expect refusal(withdraw(ann, "double", "2052")) == "409 not_original"
    expect withdraw(ann, "s", "2052 52").status() == 400
    expect withdraw(ann, "wages", "2052").status() == 404
    expect ann.post(path, `{"reason":"No list."}`).status() == 400
    expect counts(withdraw(ann, "s", "")) == (0, 0, 0) and counts(revise(ann, "s", "")) == (0, 0, 0)

    expect values_of(ann, "s") == mistyped
    expect ann.get("/series/s/vintages").int_at("items.size") == 1
  })
}

test "a table goes out without a withdrawn figure, and one that was published keeps it" {
  with_economist(ann => {
    add_series(ann, "s", mistyped)
    scenes.define(ann, "growth", "s / lag(s, 1)")
    rows: List<Text> = [`{"label":"S","series":"s","alert_above":122}`, scenes.row_of("growth")]
    draft = "/drafts/{scenes.draft(ann, rows, from: "2019", to: "2020")}"
    _ = ann.post("{draft}/publish", "")
    first = ann.get("/publications/1")
    expect figures_at(first, "rows.0.values") == "2019=121 2020=125"
    expect figures_at(first, "rows.1.values") == "2020=1.033058"

    expect withdraw(ann, "s", "2020").json_at("flags") == "[]"
    expect ann.post("{draft}/publish", "").status() == 201
    for shown in [ann.get("{draft}/table"), ann.get("/publications/2")] {
      expect figures_at(shown, "rows.0.values") == "2019=121"
      expect shown.json_at("rows.0.alert_above.periods") == "[]"
      expect shown.json_at("rows.1.values") == "[]" and shown.json_at("workings") == "[]"
    }

    expect ann.get("/publications/1").body == first.body
  })
}

test "the old series fills a period that's withdrawn from its successor" {
  with_economist(ann => {
    add_series(ann, "s", mistyped)
    add_series(ann, "new", "2020=100 2021=104")
    _ = scenes.splice(ann, "s", "new", "cpi", `"factor":0.5`)
    _ = withdraw(ann, "s", "2052")
    expect values_of(ann, "cpi") == "2019=60.5 2020=100 2021=104"

    _ = withdraw(ann, "new", "2020")
    expect values_of(ann, "cpi") == "2019=60.5 2020=62.5 2021=104"
    expect ann.get("/series/cpi/values").json_at("values.1.origin")
      == `{"type":"observation","series":"s","value":"125","conversions":[{"splice":"cpi","factor":"0.5"}]}`

    _ = withdraw(ann, "s", "2020")
    expect values_of(ann, "cpi") == "2019=60.5 2021=104"
    expect described(ann.get("/flags"), "items") == ["doubtful_factor on cpi (by 1.6)"]
  })
}

test "a withdrawn period is in no new splice's overlap" {
  with_economist(ann => {
    add_series(ann, "s", mistyped)
    add_series(ann, "new", "2020=100 2052=110")
    _ = withdraw(ann, "s", "2052")
    expect refusal(scenes.splice(ann, "s", "new", "cpi", `"overlap":{"from":"2052","to":"2052"}`))
      == "422 overlap_missing"

    made = scenes.splice(ann, "s", "new", "cpi")
    expect made.text_at("splice.factor") == "0.8"
    expect made.json_at("splice.overlap.periods") == `["2020"]`
  })
}

test "of two withdrawals and an old file at the same time, one withdraws, and the figure stays out" {
  with_economist(ann => {
    add_series(ann, "s", mistyped)
    replies = simulate(only: [], () => tasks.map_index(3, i => {
      if i < 2 { withdraw(ann, "s", "2052") } else { observe(ann, "s", mistyped) }
    }))

    expect replies[0].int_at("withdrawn") + replies[1].int_at("withdrawn") == 1
    expect replies[2].body == `{"added":0,"flags":[]}`
      or refusal(replies[2]) == "409 observation_withdrawn"
    expect values_of(ann, "s") == "2019=121 2020=125"
    expect ann.get("/series/s/vintages").int_at("items.size") == 2
  })
}

test "whatever fails, a withdrawal is saved with its flag and its other changes, or not at all" {
  set_time_limit(5m)
  with_economist(ann => {
    add_cpi(ann)
    reply = simulate(() => withdraw(ann, "new", "2020", "2021=105"))
    now = row_counts()
    expect now == "3 2 0 1 1" or (now == "2 0 0 0 0" and reply.end is not :status(200))
  })
}
