import keys
import tasks
import server/scenarios { TestClient }
import server/test_db
import ./scenes {
  add_prices, add_series, observe, refusal, splice, test_keys, values_of, with_economist,
}
import ./shown_flags { described }

with scenarios, Keys, keys.KeyChecks = test_keys()

test "a joined series is on the successor's scale, and shows what's behind each value" {
  with_economist(ann => {
    add_series(ann, "old", "2018=100 2019=140 2020=160")
    add_series(ann, "new", "2019=98 2020=102 2021=110")
    expect splice(ann, "old", "new", "cpi").text_at("splice.factor") == "2/3"
    expect values_of(ann, "cpi") == "2018=66.666667 2019=98 2020=102 2021=110"
    expect values_of(ann, "old") == "2018=100 2019=140 2020=160"

    shown = ann.get("/series/cpi/values?to=2019")
    expect shown.text_at("series.unit") == "unit of new" and shown.int_at("values.size") == 2
    expect shown.text_at("values.0.exact") == "200/3"
    expect shown.json_at("values.0.origin")
      == `{"type":"observation","series":"old","value":"100","conversions":[{"splice":"cpi","factor":"2/3"}]}`
    expect shown.json_at("values.1.origin")
      == `{"type":"observation","series":"new","value":"98","conversions":[]}`
    expect ann.get("/splices/cpi").json_at("overlap")
      == `{"periods":["2019","2020"],"old_total":"300","successor_total":"200"}`
  })
}

test "later observations show through, and the factor stays as it was" {
  with_economist(ann => {
    add_series(ann, "old", "2018=80 2019=90 2020=200")
    add_series(ann, "new", "2020=100")
    _ = splice(ann, "old", "new", "cpi")
    _ = observe(ann, "new", "2019=47 2021=105")
    expect values_of(ann, "cpi") == "2018=40 2019=47 2020=100 2021=105"
    expect refusal(observe(ann, "cpi", "2022=1")) == "409 not_original"
  })
}

test "a joined series can be extended at either end" {
  with_economist(ann => {
    add_series(ann, "a", "2017=1 2018=2")
    add_series(ann, "b", "2018=10 2019=20")
    add_series(ann, "c", "2019=2 2020=3")
    add_series(ann, "d", "2022=9000")
    _ = splice(ann, "b", "c", "bc")
    _ = splice(ann, "a", "bc", "abc", `"overlap":{"from":"2018","to":"2018"}`)
    expect splice(ann, "abc", "d", "abcd", `"factor":1000`).json_at("splice.overlap") == "null"
    expect values_of(ann, "abcd") == "2017=500 2018=1000 2019=2000 2020=3000 2022=9000"
    expect ann.get("/series/abcd/values").json_at("values.0.origin.conversions")
      == `[{"splice":"abc","factor":"0.5"},{"splice":"abcd","factor":"1000"}]`
  })
}

test "an overlap's total can be a fraction, or longer than any observation" {
  with_economist(ann => {
    long = "9".repeat(40)
    add_series(ann, "a", "2018=1 2019=1 2020=3")
    add_series(ann, "b", "2020=1")
    add_series(ann, "c", "2018={long} 2019={long}")
    _ = splice(ann, "a", "b", "ab")
    expect splice(ann, "ab", "c", "abc").status() == 201

    shown = ann.get("/splices/abc")
    expect shown.text_at("overlap.old_total") == "2/3"
    expect shown.text_at("overlap.successor_total") == "1{"9".repeat(39)}8"
  })
}

test "a refused splice changes nothing" {
  with_economist(ann => {
    add_series(ann, "old", "2019=90 2020=125")
    add_series(ann, "new", "2020=100 2021=103")
    add_series(ann, "late", "2021=100")
    add_series(ann, "monthly", "2020-01=100", "monthly")

    expect refusal(splice(ann, "old", "monthly", "cpi")) == "422 frequencies_differ"
    expect refusal(splice(ann, "old", "monthly", "cpi", `"factor":2`)) == "422 frequencies_differ"
    expect refusal(splice(ann, "old", "late", "cpi")) == "422 overlap_missing"
    for overlap in [`{"from":"2020","to":"2021"}`, `{"from":"2020-01","to":"2020-01"}`] {
      expect refusal(splice(ann, "old", "new", "cpi", "\"overlap\":{overlap}"))
        == "422 overlap_missing"
    }

    expect refusal(splice(ann, "old", "new", "cpi", `"factor":0`)) == "422 no_positive_factor"
    expect refusal(splice(ann, "old", "nothing", "cpi")) == "422 unknown_series"
    expect refusal(splice(ann, "old", "new", "late")) == "409 code_taken"
    expect splice(ann, "old", "old", "cpi").status() == 400
    both = `"factor":2,"overlap":{"from":"2020","to":"2020"}`
    expect splice(ann, "old", "new", "cpi", both).status() == 400

    expect splice(ann, "old", "new", "cpi").status() == 201
  })
}

test "a series is spliced only once, even by two requests at the same time" {
  with_economist(ann => {
    for code in ["old", "new0", "new1"] { add_series(ann, code, "2020=100") }
    statuses = tasks.map_index(2, i => splice(ann, "old", "new{i}", "cpi{i}").status())
    expect statuses.sorted() == [201, 409]
  })
}

test "of splices and a relink at the same time, each reply has just its own flags" {
  with_economist(ann => {
    scenes.add_cpi(ann)
    for i in 0..2 {
      add_series(ann, "old{i}", "2020=125")
      add_series(ann, "new{i}", "2020=100")
      scenes.define(ann, "f{i}", "old{i} > 120")
    }

    replies = simulate(only: [], () => tasks.map_index(3, i => {
      if i == 2 { return scenes.relink(ann, "cpi", `"factor":0.4`) }
      splice(ann, "old{i}", "new{i}", "joined{i}")
    }))

    expect replies.map(reply => described(reply)) == [
      ["threshold on f0: old0 > 120 (120 by 0.8 to 96)"],
      ["threshold on f1: old1 > 120 (120 by 0.8 to 96)"],
      ["relinked on cpi (by 0.5)", "doubtful_factor on cpi (by 2)"],
    ]
  })
}

test "a splice that's sent again under its key gets the first reply, and is refused without one" {
  with_economist(ann => {
    add_prices(ann)
    scenes.define(ann, "f", "old > 120")
    retrying = ann.with_header("idempotency-key", "k")
    (first, second) = (splice(retrying, "old", "new", "cpi"), splice(retrying, "old", "new", "cpi"))
    expect (first.status(), second.status()) == (201, 201) and second.body == first.body
    expect described(ann.get("/flags"), "items") == ["threshold on f: old > 120 (120 by 0.8 to 96)"]
    expect refusal(splice(ann, "old", "new", "cpi")) == "409 already_spliced"
  })
}

test "the database itself refuses to change or undo a splice" {
  with_economist(ann => {
    for code in ["old", "new"] { add_series(ann, code, "2020=100") }
    _ = splice(ann, "old", "new", "cpi")
    expect scenes.rule_broken_by("update splice set factor = '2'") == "splice_never_changes"
    expect scenes.rule_broken_by("delete from splice") == "splice_is_kept"
    expect scenes.rule_broken_by("update series set joined_into = null") == "series_is_spliced_once"
  })
}

fn add_dependents(client: TestClient) {
  add_series(client, "old", "2020=125")
  add_series(client, "new", "2020=100")
  scenes.define(client, "high", "old > 120")
  _ = scenes.draft(client, [scenes.row_of("new")])
}

// Everything that a splice writes, in a line.
fn traces() -> Text? {
  test_db.rows("""
    select concat_ws(', ',
      (select count(*) from splice) || ' spliced',
      (select count(*) from series where (kind = 'joined' or joined_into is not null)) || ' linked',
      (select count(*) from flag) || ' flagged',
      (select expression from series where code = 'high'),
      (select series from draft_row))
    """)[0][0]
}

const before_splice: Str = "0 spliced, 0 linked, 0 flagged, old > 120, new"
const after_splice: Str = "1 spliced, 3 linked, 1 flagged, cpi > 120, cpi"

test "a preview shows what a splice would do, and does none of it" {
  with_economist(ann => {
    add_dependents(ann)
    preview = ann.post("/splices/preview", scenes.splice_body("old", "new", "cpi"))
    expect preview.status() == 200 and traces() == before_splice

    done = splice(ann, "old", "new", "cpi")
    expect traces() == after_splice
    for part in ["splice.factor", "splice.overlap", "redirected", "flags.0.suggested"] {
      expect preview.json_at(part) == done.json_at(part)
    }
  })
}

test "whatever fails, a splice is done whole or not at all" {
  set_time_limit(5m)
  with_economist(ann => {
    add_dependents(ann)
    reply = simulate(() => splice(ann, "old", "new", "cpi"))
    now = traces()
    expect now == after_splice or (now == before_splice and reply.end is not :status(201))
  })
}
