import keys
import sql
import tasks
import server/scenarios
import ./earlier_builds { after_upgrade }
import ./scenes {
  add_cpi, add_series, observe, relink, revise, row_counts, rule_broken_by, test_keys, values_of,
  with_economist,
}

with scenarios, Keys, keys.KeyChecks = test_keys()

test "a vintage leaves out later figures, and is read by today's formulas and splices" {
  with_economist(ann => {
    add_series(ann, "old", "2019=121 2020=125")
    add_series(ann, "new", "2020=100")
    expect observe(ann, "new", "2019=97 2020=100 2021=104").int_at("vintage") == 3
    _ = scenes.splice(ann, "old", "new", "cpi", `"factor":0.8`)
    scenes.define(ann, "double", "cpi * 2")

    expect values_of(ann, "double", "vintage=0") == ""
    expect values_of(ann, "double", "vintage=1") == "2019=193.6 2020=200"
    expect values_of(ann, "cpi", "vintage=2&to=2019") == "2019=96.8"
    for query in ["vintage=3", "vintage=4", ""] {
      expect values_of(ann, "cpi", query) == "2019=97 2020=100 2021=104"
    }

    for vintage in ["-1", "1.5", "last"] {
      expect ann.get("/series/cpi/values?vintage={vintage}").status() == 400
    }
  })
}

test "a request that adds nothing gets no vintage" {
  with_economist(ann => {
    add_series(ann, "cpi", "2020=100")
    expect not observe(ann, "cpi", "2020=100").contains("vintage")
    expect observe(ann, "cpi", "2021=104 2020=99").status() == 409
    expect observe(ann, "cpi", "2021=104").int_at("vintage") == 2
  })
}

test "a series lists its own vintages, oldest first and in pages" {
  with_economist(ann => {
    add_series(ann, "new", "2021=104 2020=100")
    add_series(ann, "other", "2020=1")
    _ = scenes.revise(ann, "new", "2022=108 2020=100 2021=105", "The spring release.")

    first = ann.get("/series/new/vintages?limit=1")
    expect first.int_at("items.size") == 1 and first.int_at("items.0.vintage") == 1
    expect not first.contains("reason")
    expect first.json_at("items.0.changes")
      == `[{"period":"2020","to":"100"},{"period":"2021","to":"104"}]`

    second = ann.get("/series/new/vintages?after={first.text_at("next")}")
    expect second.int_at("items.size") == 1 and second.int_at("items.0.vintage") == 3
    expect second.text_at("items.0.reason") == "The spring release."
    expect second.text_at("items.0.made_by") == "2"
    expect second.text_at("items.0.made_at").starts_with("2027-03-01T")
    expect second.json_at("items.0.changes")
      == `[{"period":"2021","from":"104","to":"105"},{"period":"2022","to":"108"}]`

    expect ann.get("/series/new/vintages").int_at("items.size") == 2
    scenes.define(ann, "double", "new * 2")
    expect ann.get("/series/double/vintages").int_at("items.size") == 0
    expect ann.get("/series/nothing/vintages").status() == 404
  })
}

test "of loads at the same time, each gets its own vintage, which is complete once it's given" {
  with_economist(ann => {
    add_series(ann, "cpi", "")
    seen = simulate(only: [], () => tasks.map_index(3, i => {
      vintage = observe(ann, "cpi", "{2020 + i}=100").int_at("vintage")
      (vintage, values_of(ann, "cpi", "vintage={vintage}"))
    }))

    expect seen.map(each => each.0).sorted() == [1, 2, 3]
    for (vintage, values) in seen {
      expect values.words().count() == vintage
      expect values_of(ann, "cpi", "vintage={vintage}") == values
    }
  })
}

test "a retry under a key gets the first reply, and no second vintage" {
  with_economist(ann => {
    add_cpi(ann)
    (revising, relinking) =
      (ann.with_header("idempotency-key", "a"), ann.with_header("idempotency-key", "b"))
    first = (revise(revising, "new", "2020=102").body, relink(relinking, "cpi").body)
    expect (revise(revising, "new", "2020=102").body, relink(relinking, "cpi").body) == first
    expect row_counts() == "4 1 1 2 1"
  })
}

const earlier_rows: Sql = """
  insert into series (code, title, unit, frequency, kind)
  values ('cpi', 'Prices', 'index', 'annual', 'original');
  insert into observation values ('cpi', '2020', 100)
  """

test "observations that an earlier build stored are vintage 0" {
  after_upgrade(:before_vintages, [earlier_rows], admin => {
    expect observe(admin, "cpi", "2020=100 2021=104").int_at("vintage") == 1
    expect values_of(admin, "cpi", "vintage=0") == "2020=100"

    listed = admin.get("/series/cpi/vintages")
    expect listed.int_at("items.size") == 1
    expect listed.json_at("items.0.changes") == `[{"period":"2021","to":"104"}]`
  })
}

test "the database itself refuses to change or delete a vintage" {
  with_economist(ann => {
    add_series(ann, "cpi", "2020=100")
    expect rule_broken_by("update vintage set made_by = '1'") == "vintage_never_changes"
    expect rule_broken_by("delete from vintage") == "vintage_is_kept"
  })
}
