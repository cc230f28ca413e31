import keys
import tasks
import server/scenarios
import ./scenes {
  add_cpi, add_series, refusal, relink, revise, row_counts, splice, test_keys, values_of,
  with_economist,
}
import ./shown_flags { described, described_open }

with scenarios, Keys, keys.KeyChecks = test_keys()

test "a relink moves the factor from its vintage on, and holds tables back until it's reviewed" {
  with_economist(ann => {
    add_cpi(ann)
    draft = scenes.add_growth_draft(ann)
    _ = ann.post("{draft}/publish", "")
    published = ann.get("/publications/1").body
    _ = revise(ann, "old", "2019=122")
    expect revise(ann, "new", "2020=102").int_at("vintage") == 4
    before = ann.get("/series/cpi/values").json_at("values")

    done = relink(ann, "cpi")
    expect done.text_at("splice.factor") == "0.816" and done.int_at("vintage") == 5
    expect done.json_at("splice") == ann.get("/splices/cpi").body
    expect described(done) == ["relinked on cpi (by 1.02)"]
    expect values_of(ann, "cpi") == "2019=99.552 2020=102 2021=104"
    expect ann.get("/series/cpi/values").json_at("values.0.origin")
      == `{"type":"observation","series":"old","value":"122","vintage":3,"first_value":"121",`
        + `"conversions":[{"splice":"cpi","factor":"0.816","vintage":5}]}`

    reviewed = ann.get("/flags?open=false")
    expect described(reviewed, "items") == ["stale_factor on cpi (by 1.02)"]
    expect reviewed.text_at("items.0.note") == "A better link."
    expect reviewed.text_at("items.0.reviewed_by") == "2"
    expect refusal(ann.post("{draft}/publish", "")) == "409 open_flags"
    expect scenes.review(ann, done.int_at("flags.0.id")).status() == 204
    expect ann.post("{draft}/publish", "").status() == 201
    expect ann.get("/publications/1").body == published

    expect ann.get("/series/cpi/values?vintage=4").json_at("values") == before
    expect values_of(ann, "cpi", "vintage=4&to=2019") == "2019=97.6"
    expect values_of(ann, "cpi", "vintage=2") == "2019=96.8 2020=100 2021=104"
    listed = ann.get("/series/cpi/vintages")
    expect listed.int_at("items.size") == 1 and listed.text_at("items.0.reason") == "A better link."
    expect listed.json_at("items.0.changes") == `[{"from":"0.8","to":"0.816"}]`
  })
}

test "a relink reviews every stale flag as its own economist, and the splice stays its maker's" {
  with_economist(ann => {
    add_cpi(ann)
    made_at = ann.get("/splices/cpi").text_at("made_at")
    for figures in ["2020=102", "2020=110"] { _ = revise(ann, "new", figures) }
    stale: List<Text> = ["stale_factor on cpi (by 1.02)", "stale_factor on cpi (by 1.1)"]
    expect described_open(ann) == stale

    bo = scenes.add_account("bo", "economist")
    (id_of_ann, id_of_bo) = ("2", "3")
    scenarios.wait(1h)
    done = relink(bo, "cpi")
    expect done.text_at("splice.factor") == "0.88"
    expect described(done) == ["relinked on cpi (by 1.1)"]
    expect described_open(ann) == described(done)

    reviewed = ann.get("/flags?open=false")
    expect described(reviewed, "items") == stale
    for at in 0..2 {
      expect reviewed.text_at("items.{at}.reviewed_by") == id_of_bo
      expect reviewed.text_at("items.{at}.note") == "A better link."
    }

    expect ann.get("/series/cpi/vintages").text_at("items.0.made_by") == id_of_bo
    shown = ann.get("/splices/cpi")
    expect shown.text_at("made_by") == id_of_ann and shown.text_at("made_at") == made_at
    expect done.json_at("splice") == shown.body
  })
}

test "a series that has been spliced again can be relinked, which can leave the later splice stale" {
  with_economist(ann => {
    add_cpi(ann)
    add_series(ann, "newer", "2019=48.4 2022=55")
    _ = splice(ann, "cpi", "newer", "cpi2")
    draft = "/drafts/{scenes.draft(ann, [scenes.row_of("cpi2")])}"

    raised: List<Text> = [
      "relinked on cpi (by 0.5)",
      "doubtful_factor on cpi (by 2)",
      "stale_factor on cpi2 (by 2)",
    ]
    expect described(relink(ann, "cpi", `"factor":0.4`)) == raised
    expect described(ann.get("{draft}/flags"), "open_flags") == raised
    for flag in each([1, 2, 3], [2, 3, 1], [3, 1, 2]) {
      expect refusal(ann.post("{draft}/publish", "")) == "409 open_flags"
      _ = scenes.review(ann, flag)
    }

    expect ann.post("{draft}/publish", "").status() == 201
  })
}

test "a relink's overlap is the recorded one from then on" {
  with_economist(ann => {
    add_cpi(ann, "2021=135")
    expect ann.get("/splices/cpi").text_at("factor") == "51/65"
    expect refusal(relink(ann, "cpi", `"overlap":{"from":"2019","to":"2020"}`))
      == "422 overlap_missing"

    done = relink(ann, "cpi", `"overlap":{"from":"2020","to":"2020"}`)
    expect done.text_at("splice.factor") == "0.8"
      and described(done) == ["relinked on cpi (by 52/51)"]
    expect described(revise(ann, "old", "2021=140")).is_empty()
    expect described(relink(ann, "cpi")).is_empty()
  })
}

test "a refused relink changes nothing" {
  with_economist(ann => {
    add_cpi(ann)
    _ = revise(ann, "new", "2020=102")
    paths = ["/series/cpi/values", "/series/cpi/vintages", "/splices/cpi", "/flags"]
    before = paths.map(path => ann.get(path).body)

    expect relink(scenes.add_account("bo", "reader"), "cpi").status() == 403
    expect relink(ann, each("old", "nothing")).status() == 404
    expect relink(ann, "cpi", `"factor":2,"overlap":{"from":"2020","to":"2020"}`).status() == 400
    expect ann.post("/splices/cpi/relink", `{"reason":""}`).status() == 400
    expect refusal(relink(ann, "cpi", `"factor":0`)) == "422 no_positive_factor"
    expect refusal(relink(ann, "cpi", `"overlap":{"from":"2020-01","to":"2020-01"}`))
      == "422 overlap_missing"
    expect paths.map(path => ann.get(path).body) == before
  })
}

test "the database itself refuses to change or delete a relink" {
  with_economist(ann => {
    add_cpi(ann)
    _ = relink(ann, "cpi")
    expect scenes.rule_broken_by("update relink set factor = '2'") == "relink_never_changes"
    expect scenes.rule_broken_by("delete from relink") == "relink_is_kept"
  })
}

test "a relink at the same time as a revision uses it, or is flagged as stale" {
  with_economist(ann => {
    add_cpi(ann)
    vintages_given = simulate(only: [], () => tasks.map_index(2, i => {
      reply = if i == 0 { revise(ann, "new", "2020=102") } else { relink(ann, "cpi") }
      reply.int_at("vintage")
    }))

    factor = ann.get("/splices/cpi").text_at("factor")
    open = described_open(ann)
    expect (vintages_given, factor, open) is ([3, 4], "0.816", ["relinked on cpi (by 1.02)"])
      | ([4, 3], "0.8", ["stale_factor on cpi (by 1.02)"])
  })
}

test "whatever fails, a relink is done whole or not at all" {
  set_time_limit(5m)
  with_economist(ann => {
    add_cpi(ann)
    _ = revise(ann, "new", "2020=102")
    reply = simulate(() => relink(ann, "cpi"))
    now = row_counts()
    expect now == "4 1 1 2 1" or (now == "3 1 0 1 1" and reply.end is not :status(200))
  })
}
