import keys
import tasks
import server/scenarios { TestClient }
import server/test_db
import ./scenes {
  add_prices, add_series, define, draft, draft_body, figures_at, post_formula, row_of,
  rule_broken_by, splice, test_keys, values_of, with_economist,
}
import ./shown_flags { described }

with scenarios, Keys, keys.KeyChecks = test_keys()

fn expressions() -> List<List<Text?>> {
  test_db.rows("select expression from series where kind = 'formula' order by code")
}

test "a splice redirects the formulas and drafts that read either series, and no others" {
  with_economist(ann => {
    add_prices(ann, "2018=100")
    add_series(ann, "old_wages", "2020=5")
    define(ann, "a", "old / lag(old, 1)")
    define(ann, "b", "new * old_wages")
    define(ann, "c", "a * 100")
    id = draft(ann, [row_of("new"), row_of("old_wages"), row_of("old")])

    done = splice(ann, "old", "new", "cpi")
    expect done.int_at("redirected.formulas.size") == 2
    expect done.json_at("redirected.draft_rows")
      == `[{"draft":1,"row":1,"before":"new"},{"draft":1,"row":3,"before":"old"}]`
    expect expressions() == [["cpi / lag(cpi, 1)"], ["cpi * old_wages"], ["a * 100"]]
    expect ann.get("/drafts/{id}").body
      == draft_body([row_of("cpi"), row_of("old_wages"), row_of("cpi")])

    expect values_of(ann, "c") == "2019=121 2020=103.305785 2021=104"
    expect figures_at(ann.get("/drafts/{id}/table"), "rows.0.values")
      == "2018=80 2019=96.8 2020=100 2021=104"

    add_series(ann, "newer", "2021=52")
    expect splice(ann, "cpi", "newer", "cpi2").status() == 201
    expect expressions() == [["cpi2 / lag(cpi2, 1)"], ["cpi2 * old_wages"], ["a * 100"]]
  })
}

test "a quarterly table reaches back across a splice that needs no review" {
  with_economist(ann => {
    add_series(ann, "a", "2019-Q4=120 2020-Q1=125", "quarterly")
    add_series(ann, "b", "2020-Q1=100 2020-Q2=102", "quarterly")
    define(ann, "g", "a / lag(a, 1)")
    id = draft(ann, [row_of("b"), row_of("g")], from: "2019-Q4", to: "2020-Q2")

    done = splice(ann, "a", "b", "j")
    expect done.text_at("splice.factor") == "0.8" and described(done).is_empty()
    published = ann.get("/publications/{ann.post("/drafts/{id}/publish", "").int_at("id")}")
    expect figures_at(published, "rows.0.values") == "2019-Q4=96 2020-Q1=100 2020-Q2=102"
    expect figures_at(published, "rows.1.values") == "2020-Q1=1.041667 2020-Q2=1.02"
  })
}

test "a formula or a draft that's added during a splice is either redirected or refused" {
  with_economist(ann => {
    add_prices(ann)
    statuses = simulate(only: [], () => tasks.map_index(3, i => match i {
      0 => post_formula(ann, "f", "old * 2").status()
      1 => splice(ann, "old", "new", "cpi").status()
      else => ann.post("/drafts", draft_body([row_of("new")])).status()
    }))

    expect statuses[1] == 201 and statuses.all(status => status is 201 | 409)
    expect expressions() == if statuses[0] == 201 { [["cpi * 2"]] } else { [] }
    expect test_db.rows("select series from draft_row")
      == if statuses[2] == 201 { [["cpi"]] } else { [] }
  })
}

test "the database itself refuses to leave anything on a spliced series" {
  with_economist(ann => {
    add_prices(ann)
    define(ann, "f", "old")
    _ = draft(ann, [row_of("old")])
    _ = splice(ann, "old", "new", "cpi")
    expect rule_broken_by("update draft_row set series = 'old'") == "draft_reads_current_series"
    expect rule_broken_by("update series_input set input = 'new' where series = 'f'")
      == "input_is_current"
  })
}
