import keys
import tasks
import server/scenarios { TestClient }
import ./examples { Sketch }
import ./scenes {
  add_prices, add_series, define, edit_formula, post_formula, refusal, splice, test_keys, values_of,
  with_economist,
}

with scenarios, Keys, keys.KeyChecks = test_keys()

test "a formula has a value wherever its inputs do, unless it divides by zero" {
  with_economist(ann => {
    add_series(ann, "visits", "2018=30 2019=40 2020=0 2021=10 2023=20")
    define(ann, "growth", "(visits / lag(visits, 1) - 1) * 100")
    define(ann, "earlier", "lag(growth, 2) > 0")
    expect values_of(ann, "growth") == "2019=33.333333 2020=-100"
    expect values_of(ann, "earlier") == "2021=1 2022=0"
    expect values_of(ann, "earlier", "from=2021&to=2021") == "2021=1"
  })
}

test "a formula's workings lead back to observations" {
  with_economist(ann => {
    add_series(ann, "old", "2019=100 2020=125")
    add_series(ann, "new", "2020=100")
    _ = splice(ann, "old", "new", "cpi")
    define(ann, "rise", "cpi - lag(cpi, 1)")
    define(ann, "double", "rise * 2")

    shown = ann.get("/series/double/values")
    expect shown.json_at("values.0.origin")
      == `{"type":"formula","expression":"rise * 2","inputs":[{"series":"rise","period":"2020"}]}`
    expect scenes.figures_at(shown, "workings") == "2020=20 2020=100 2019=80"
    expect shown.json_at("workings.2.origin")
      == `{"type":"observation","series":"old","value":"100","conversions":[{"splice":"cpi","factor":"0.8"}]}`
  })
}

test "a formula has to read current series of one frequency" {
  with_economist(ann => {
    for code in ["old", "new", "wages"] { add_series(ann, code, "2020=1") }
    add_series(ann, "monthly", "", "monthly")
    _ = splice(ann, "old", "new", "cpi")

    expect post_formula(ann, "f", "cpi + ").text_at("error")
      == "expected a series or a number, at character 7"
    expect refusal(post_formula(ann, "f", "1 + 2")) == "400 bad_formula"
    expect refusal(post_formula(ann, "f", "f + 1")) == "422 unknown_series"
    expect refusal(post_formula(ann, "f", "cpi + monthly")) == "422 frequencies_differ"
    expect post_formula(ann, "f", "old").text_at("error") == "old has been spliced into cpi"

    define(ann, "f", "cpi")
    expect refusal(edit_formula(ann, "f", "new")) == "409 already_spliced"
    expect refusal(edit_formula(ann, "f", "monthly")) == "422 frequencies_differ"
    expect edit_formula(ann, "wages", "cpi").status() == 404
    expect refusal(splice(ann, "f", "wages", "joined")) == "422 formula_in_splice"
    expect refusal(splice(ann, "wages", "f", "joined")) == "422 formula_in_splice"
  })
}

test "an edit changes a formula in its drafts, but not where it has been published" {
  with_economist(ann => {
    add_prices(ann)
    double = `{"code":"f","title":"Double","unit":"index","expression":"old * 2"}`
    expect ann.post("/formulas", double).status() == 201
    draft = "/drafts/{scenes.draft(ann, [scenes.row_of("f")], from: "2019", to: "2020")}"
    publication = "/publications/{ann.post("{draft}/publish", "").int_at("id")}"

    triple = `{"title":"Triple","unit":"points","expression":"old * 3"}`
    expect ann.put("/formulas/f", triple).status() == 200
    for (path, title, unit, figures) in [
      ("{draft}/table", "Triple", "points", "2019=363 2020=375"),
      (publication, "Double", "index", "2019=242 2020=250"),
    ] {
      shown = ann.get(path)
      expect shown.text_at("rows.0.series.title") == title
      expect shown.text_at("rows.0.series.unit") == unit
      expect scenes.figures_at(shown, "rows.0.values") == figures
    }

    expect ann.get("/flags").int_at("items.size") == 0
    expect ann.get("/series/f/vintages").int_at("items.size") == 0
  })
}

test "edits can't make a cycle, even two at once" {
  with_economist(ann => {
    add_series(ann, "cpi", "2020=5")
    for code in ["f0", "f1"] { define(ann, code, "cpi") }
    expect refusal(edit_formula(ann, "f0", "lag(f0, 1)")) == "422 circular_formula"

    statuses = tasks.map_index(2, i => edit_formula(ann, "f{i}", "f{1 - i} + 1").status())
    expect statuses.sorted() == [200, 422]
    expect [values_of(ann, "f0"), values_of(ann, "f1")].sorted() == ["2020=5", "2020=6"]
  })
}

test "a formula whose numbers would grow without end is refused when it's read" {
  with_economist(ann => {
    add_series(ann, "square0", "2020=1.1")
    for n in 1..=25 { define(ann, "square{n}", "square{n - 1} * square{n - 1}") }
    expect values_of(ann, "square3") == "2020=2.143589"
    expect refusal(ann.get("/series/square25/values")) == "422 too_large"
  })
}

test "a flagged formula can be corrected, though its splice gave it a much longer code to read" {
  with_economist(ann => {
    add_series(ann, "cpi", "2020-01=125", "monthly")
    add_series(ann, "cpi_new", "2020-01=100", "monthly")
    five_years = List.filled_by(60, back => "lag(cpi, {back + 1})").join(" + ")
    define(ann, "dear", "({five_years}) / 60 > 120")
    done = splice(ann, "cpi", "cpi_new", "consumer_prices_all_items")
    expect done.text_at("flags.0.suggested") == "96"

    corrected = ann.get("/series/dear").text_at("expression").replace("> 120", "> 96")
    expect edit_formula(ann, "dear", corrected).status() == 200
    expect ann.get("/series/dear").text_at("expression") == corrected
  })
}

test "a formula that's past the limit is refused, however it's made up" {
  with_economist(ann => {
    add_series(ann, "prices", "2020=1")
    define(ann, "f", "-prices" + " + prices".repeat(999))
    long = each("-prices" + " + prices".repeat(999) + " + 1", "prices" + "+1".repeat(500_000))
    expect post_formula(ann, "g", long).status() == 400
    expect edit_formula(ann, "f", long).text_at("error")
      == "expression: must have at most 2000 characters, counting each name as one and no spaces"
  })
}

// Writes it without spaces, and then makes it as long as a formula may be.
fn at_greatest_length(sketch: Sketch) -> Text {
  var text = "{Expression.binary(:times, parse("older"), sketch.expression())}".replace(" ", "")
  while Source.of("{text}*1") is not none { text += "*1" }
  text
}

type CodeLength = Int where 1 <= it <= 64

test "a formula can be sent back as it's shown, before a splice and after it" (
  sketch: Sketch,
  code_length: CodeLength,
) {
  longest = at_greatest_length(sketch)
  expect longest.size >= 1999

  with_economist(ann => {
    for code in ["older", "successor", "other"] { add_series(ann, code, "2020=1") }
    define(ann, "f", longest)
    expect_sent_back(ann, "f")
    expect splice(ann, "older", "successor", "j".repeat(code_length)).status() == 201
    expect_sent_back(ann, "f")
  })
}

fn expect_sent_back(client: TestClient, code: Str) {
  shown = client.get("/series/{code}").text_at("expression")
  reply = edit_formula(client, code, shown)
  expect reply.status() == 200 and reply.text_at("expression") == shown
}
