import json
import keys
import tasks
import server/scenarios { Reply, TestClient }
import ./examples { Step, number }
import ./scenes {
  add_prices, add_series, add_three_bases, alerting, define, draft, refusal, review, row_of, splice,
  test_keys, with_economist,
}
import ./shown_flags { ShownFlag, described, flags_in }

with scenarios, Keys, keys.KeyChecks = test_keys()

const doubt_of_one: Text = "doubtful_factor on cpi (by 0.8)"

fn publish(client: TestClient, id: Int) -> Reply { client.post("/drafts/{id}/publish", "") }

// The id of a formula's `rescaled` flag, in a splice's reply.
fn rescaled_flag(done: Reply, formula: Str) -> Int? {
  flags_in(done).first_where(flag => flag.kind == "rescaled" and flag.formula == formula)?.id
}

test "a splice flags just the thresholds and formulas whose scale it changed, however far away" {
  with_economist(ann => {
    add_prices(ann)
    add_series(ann, "wages", "2020=500")
    define(ann, "high", "old > 120")
    define(ann, "high_now", "new > 102")
    define(ann, "inflation", "(old / lag(old, 1) - 1) * 100")
    define(ann, "real_wages", "wages / old * 100")
    define(ann, "poor", "real_wages < 400")
    define(ann, "gap", "old - wages")
    _ = draft(ann, [
      alerting("new", "102"),
      alerting("inflation", "3"),
      alerting("old", "0"),
      alerting("gap", "7"),
      `{"label":"Pay","series":"real_wages","alert_above":800,"alert_below":200}`,
      alerting("old", "120"),
    ])

    done = splice(ann, "old", "new", "cpi")
    expect done.json_at("rescaled_formulas") == `["gap","real_wages"]`
    expect described(done).sorted() == [
      "mixed_scales on gap: old - wages",
      "rescaled on draft 1: row 3, old (by 0.8)",
      "rescaled on draft 1: row 6, old (by 0.8)",
      "rescaled on gap: old - wages",
      "rescaled on real_wages: wages / old * 100 (by 1.25)",
      "threshold on draft 1: alert_above of row 4, gap (7)",
      "threshold on draft 1: alert_above of row 5, Pay (800 by 1.25 to 1000)",
      "threshold on draft 1: alert_above of row 6, old (120 by 0.8 to 96)",
      "threshold on draft 1: alert_below of row 5, Pay (200 by 1.25 to 250)",
      "threshold on high: old > 120 (120 by 0.8 to 96)",
      "threshold on poor: real_wages < 400 (400 by 1.25 to 500)",
    ]
    expect ann.get("/flags?splice=cpi").json_at("items") == done.json_at("flags")
    expect ann.get("/flags?splice=other").int_at("items.size") == 0
  })
}

test "a factor of one flags no threshold" {
  with_economist(ann => {
    add_prices(ann)
    define(ann, "high", "old > 120")
    expect described(splice(ann, "old", "new", "cpi", `"factor":1`))
      == ["doubtful_factor on cpi (by 0.8)"]
  })
}

// ## Rescaled formulas

test "a formula that converts units is held back once its series is in other units" {
  with_economist(ann => {
    add_series(ann, "persons", "2019=121000 2020=125000")
    add_series(ann, "thousands", "2020=125 2021=130")
    define(ann, "visitors", "persons / 1000")
    id = draft(ann, [row_of("visitors")])

    done = splice(ann, "persons", "thousands", "arrivals")
    expect done.text_at("splice.factor") == "0.001"
    expect described(done) == ["rescaled on visitors: persons / 1000 (by 0.001)"]
    expect refusal(publish(ann, id)) == "409 open_flags"
    expect ann.get("/drafts/{id}/flags").json_at("open_flags") == done.json_at("flags")

    shown = ann.get("/series/visitors/values")
    expect shown.json_at("open_flags") == done.json_at("flags")
    expect shown.text_at("series.expression") == "arrivals / 1000"
    expect shown.text_at("series.unit") == "percent"  // as `define` gave it

    expect scenes.edit_formula(ann, "visitors", "arrivals").status() == 200
    expect refusal(publish(ann, id)) == "409 open_flags"
    expect review(ann, done.int_at("flags.0.id")).status() == 204
    published = ann.get("/publications/{publish(ann, id).int_at("id")}")
    expect scenes.figures_at(published, "rows.0.values") == "2019=121 2020=125 2021=130"
  })
}

fn add_rescalable(client: TestClient) {
  add_prices(client)
  add_series(client, "wages", "2019=500 2020=550")
  define(client, "rebased", "old / 125 * 100")
  define(client, "twice", "rebased * 2")
  define(client, "real", "wages / old * 100")
}

const rescaled_flags: List<Text> = [
  "rescaled on real: wages / old * 100 (by 1.25)",
  "rescaled on rebased: old / 125 * 100 (by 0.8)",
  "rescaled on twice: rebased * 2 (by 0.8)",
]

test "a formula that rebases an index is held back once the index has another base" {
  with_economist(ann => {
    add_rescalable(ann)
    (rebased, twice) = (draft(ann, [row_of("rebased")]), draft(ann, [row_of("twice")]))

    done = splice(ann, "old", "new", "cpi")
    expect described(done).sorted() == rescaled_flags
    expect ann.get("/flags?open=true").json_at("items") == done.json_at("flags")
    expect refusal(publish(ann, rebased)) == "409 open_flags"

    expect review(ann, rescaled_flag(done, "twice") else panic("it was listed")).status() == 204
    expect refusal(publish(ann, twice)) == "409 open_flags"
    expect described(ann.get("/drafts/{twice}/flags"), "open_flags")
      == ["rescaled on rebased: old / 125 * 100 (by 0.8)"]
  })
}

test "a formula that keeps its scale isn't flagged as rescaled" {
  with_economist(ann => {
    add_prices(ann)
    define(ann, "growth", "old / lag(old, 1)")
    define(ann, "double", "new * 2")
    define(ann, "dear", "old > 122")
    expect described(splice(ann, "old", "new", "cpi"))
      == ["threshold on dear: old > 122 (122 by 0.8 to 97.6)"]
  })
}

test "a formula that moves by no plain multiple is flagged with none, beside its threshold" {
  with_economist(ann => {
    add_prices(ann)
    define(ann, "excess", "old - 100")
    expect described(splice(ann, "old", "new", "cpi"))
      == ["threshold on excess: old - 100 (100 by 0.8 to 80)", "rescaled on excess: old - 100"]
  })
}

test "a preview shows the rescaled flags and saves none, and a factor of one raises none" {
  with_economist(ann => {
    add_rescalable(ann)
    preview = ann.post("/splices/preview", scenes.splice_body("old", "new", "cpi"))
    expect described(preview).sorted() == rescaled_flags
    expect ann.get("/flags").int_at("items.size") == 0
    expect described(splice(ann, "old", "new", "cpi", `"factor":1`)) == [doubt_of_one]
  })
}

test "each splice that moves a formula needs its own review" {
  with_economist(ann => {
    add_three_bases(ann)
    define(ann, "rebased", "old / 125 * 100")
    id = draft(ann, [row_of("rebased")])
    first = splice(ann, "old", "new", "cpi")
    second = splice(ann, "cpi", "newer", "cpi2")
    expect described(second) == ["rescaled on rebased: cpi / 125 * 100 (by 0.5)"]

    for done in each([first, second], [second, first]) {
      expect refusal(publish(ann, id)) == "409 open_flags"
      expect review(ann, done.int_at("flags.0.id")).status() == 204
    }

    expect publish(ann, id).status() == 201
  })
}

test "a formula that's published during a splice is on its old scale, or is refused" {
  with_economist(ann => {
    add_prices(ann)
    define(ann, "rebased", "old / 125 * 100")
    id = draft(ann, [row_of("rebased")])
    head_start = each(0ms, 5ms, 1s)
    replies = simulate(only: [], () => tasks.map_index(2, i => {
      if i == 0 { return splice(ann, "old", "new", "cpi") }
      _ = Timer.sleep(head_start)
      publish(ann, id)
    }))

    expect replies[0].status() == 201
    if replies[1].status() == 201 {
      published = ann.get("/publications/{replies[1].int_at("id")}")
      expect scenes.figures_at(published, "rows.0.values") == "2019=96.8 2020=100"
    } else {
      expect refusal(replies[1]) == "409 open_flags"
    }
  })
}

// ## Formulas that read both sides

test "a formula that compares the two series is held back, whatever the factor" {
  with_economist(ann => {
    add_series(ann, "old", "2019=100 2020=110")
    add_series(ann, "new", "2019=80 2020=84")
    define(ann, "g_old", "old / lag(old, 1)")
    define(ann, "g_new", "new / lag(new, 1)")
    define(ann, "gap", "g_old - g_new")
    define(ann, "points", "gap * 100")
    id = draft(ann, [row_of("points")])
    expect scenes.values_of(ann, "points") == "2020=5"

    stated = each("", `"factor":1`)
    body = scenes.splice_body("old", "new", "cpi", stated)
    var expected: List<Text> = [
      "both_sides on gap: g_old - g_new",
      "both_sides on points: gap * 100",
    ]
    if not stated.is_empty() { expected.push("doubtful_factor on cpi (by 82/105)") }

    expect described(ann.post("/splices/preview", body)) == expected
    expect ann.get("/flags").int_at("items.size") == 0

    done = ann.post("/splices", body)
    expect described(done) == expected
    expect ann.get("/flags?open=true").json_at("items") == done.json_at("flags")
    expect ann.get("/series/points/values").json_at("open_flags") == done.json_at("flags")
    if not stated.is_empty() {
      expect review(ann, done.int_at("flags.2.id")).status() == 204
    }

    for at in each([0, 1], [1, 0]) {
      expect refusal(publish(ann, id)) == "409 open_flags"
      expect review(ann, done.int_at("flags.{at}.id")).status() == 204
    }

    expect publish(ann, id).status() == 201
  })
}

test "a formula that reads both sides is flagged for that, besides its scale" {
  with_economist(ann => {
    add_prices(ann)
    define(ann, "ratio", "old / new")
    expect described(splice(ann, "old", "new", "cpi"))
      == ["rescaled on ratio: old / new (by 0.8)", "both_sides on ratio: old / new"]
  })
}

// ## Rows that show the old series

fn labeled(label: Str, code: Str) -> Text {
  json.object().put("label", label).put("series", code).finish()
}

fn both_bases() -> List<Text> {
  [labeled("CPI (2010=100)", "old"), labeled("CPI (2020=100)", "new")]
}

test "a row that showed the old series is held back, even once its label has been edited" {
  with_economist(ann => {
    add_prices(ann)
    id = draft(ann, both_bases())
    expected: List<Text> = ["rescaled on draft {id}: row 1, CPI (2010=100) (by 0.8)"]
    preview = ann.post("/splices/preview", scenes.splice_body("old", "new", "cpi"))
    expect described(preview) == expected and ann.get("/flags").int_at("items.size") == 0

    done = splice(ann, "old", "new", "cpi")
    expect described(done) == expected
    expect ann.get("/drafts/{id}/flags").json_at("open_flags") == done.json_at("flags")
    expect ann.get("/drafts/{id}").text_at("rows.0.label") == "CPI (2010=100)"
    expect refusal(publish(ann, id)) == "409 open_flags"

    edited = scenes.draft_body([labeled("CPI (2020=100)", "cpi")])
    expect ann.put("/drafts/{id}", edited).status() == 204
    expect refusal(publish(ann, id)) == "409 open_flags"
    expect review(ann, done.int_at("flags.0.id")).status() == 204
    expect publish(ann, id).status() == 201
  })
}

test "a factor of one flags no row" {
  with_economist(ann => {
    add_prices(ann)
    id = draft(ann, both_bases())
    expect described(splice(ann, "old", "new", "cpi", `"factor":1`)) == [doubt_of_one]
    expect review(ann, 1).status() == 204
    expect publish(ann, id).status() == 201
  })
}

// ## Relinks from a factor of one

test "a relink away from one flags what a splice would have, even through a later splice" {
  with_economist(ann => {
    add_series(ann, "persons", "2019=121000")
    add_series(ann, "thousands", "2020=125")
    define(ann, "k", "persons / 1000")
    define(ann, "busy", "persons > 100000")
    define(ann, "growth", "persons / lag(persons, 1)")
    _ = draft(ann, [`{"label":"Arrivals","series":"persons","alert_above":100000}`])
    of_k = draft(ann, [row_of("k")])
    expect described(splice(ann, "persons", "thousands", "arrivals", `"factor":1`)).is_empty()

    current = each("arrivals", "visitors")
    if current == "visitors" {
      add_series(ann, "later", "2021=130")
      expect described(splice(ann, "arrivals", "later", "visitors", `"factor":1`)).is_empty()
    }

    done = scenes.relink(ann, "arrivals", `"factor":0.001`)
    expect described(done) == [
      "relinked on arrivals (by 0.001)",
      "threshold on busy: {current} > 100000 (100000 by 0.001)",
      "rescaled on k: {current} / 1000 (by 0.001)",
      "threshold on draft 1: alert_above of row 1, Arrivals (100000 by 0.001)",
      "rescaled on draft 1: row 1, Arrivals (by 0.001)",
    ]
    expect ann.get("/flags?splice=arrivals").json_at("items") == done.json_at("flags")
    expect review(ann, done.int_at("flags.0.id")).status() == 204
    expect refusal(publish(ann, of_k)) == "409 open_flags"

    expect described(scenes.relink(ann, "arrivals", `"factor":0.002`))
      == ["relinked on arrivals (by 2)"]
  })
}

test "a relink away from one also flags what had only read the successor" {
  with_economist(ann => {
    add_series(ann, "persons", "2019=121000")
    add_series(ann, "thousands", "2020=125")
    define(ann, "busy", "thousands > 100")
    define(ann, "gap", "persons - thousands")
    _ = draft(ann, [row_of("thousands")])
    expect described(splice(ann, "persons", "thousands", "arrivals", `"factor":1`))
      == ["both_sides on gap: persons - thousands"]

    expect described(scenes.relink(ann, "arrivals", `"factor":0.001`)) == [
      "relinked on arrivals (by 0.001)",
      "threshold on busy: arrivals > 100 (100 by 0.001)",
      "rescaled on gap: arrivals - arrivals (by 0.001)",
      "rescaled on draft 1: row 1, A row (by 0.001)",
    ]
  })
}

test "only a relink away from one flags a formula, and its reply has just its own flags" {
  with_economist(ann => {
    add_prices(ann)
    add_series(ann, "wages", "2020=500")
    define(ann, "is_ahead", "old > wages")
    mixed = "mixed_scales on is_ahead: cpi > wages"
    _ = splice(ann, "old", "new", "cpi")
    expect described(scenes.relink(ann, "cpi", `"factor":1`))
      == ["relinked on cpi (by 1.25)", doubt_of_one]
    expect described(scenes.relink(ann, "cpi", `"factor":1`)) == [doubt_of_one]
    expect described(scenes.relink(ann, "cpi", `"overlap":{"from":"2020","to":"2020"}`))
      == ["relinked on cpi (by 0.8)", mixed]
  })
}

// ## Generated formulas

type Steps = List<Step> where 1 <= it.size <= 6

// A formula, and a draft that shows just that, as they were before the splice.
data Shown { code: Text, expression: Text, draft: Int, values: List<Number> }

// The successor is 0.8 of the old series in every period, so a splice changes nothing but the
// scale.
fn add_formulas(client: TestClient, steps: Steps) -> List<Shown> {
  add_series(client, "older", "2019=110 2020=120 2021=150")
  add_series(client, "successor", "2019=88 2020=96 2021=120")
  add_series(client, "wages", "2019=90 2020=115 2021=500")

  var added = List<Shown>()
  for at, step in steps {
    (code, written) = ("f{at}", "{step.expression(added.last()?.code else "older")}")
    define(client, code, written)
    id = draft(client, [row_of(code)])
    added.push(Shown { code, expression: written, draft: id, values: values_in(client, id) })
  }

  added
}

fn values_in(client: TestClient, id: Int) -> List<Number> {
  table = json.parse(client.get("/drafts/{id}/table").body)
  table.at("rows").item(0).at("values").items().map(value => number(value.at("exact").text()))
}

// This is the harm, whichever flags there are and however they're found.
test "no formula's figures are changed by a splice and then published unreviewed" (steps: Steps) {
  with_economist(ann => {
    formulas = add_formulas(ann, steps)
    expect splice(ann, "older", "successor", "joined").status() == 201
    for formula in formulas {
      reply = publish(ann, formula.draft)
      if reply.status() == 201 {
        expect values_in(ann, formula.draft) == formula.values
      } else {
        expect refusal(reply) == "409 open_flags"
      }
    }
  })
}

fn rescaled_formulas(done: Reply) -> List<Text> {
  json.parse(done.body).at("rescaled_formulas").decode<List<Text>>()
}

test "each rescaled formula has one flag, which alone holds it back until it's reviewed" (
  steps: Steps,
) {
  with_economist(ann => {
    formulas = add_formulas(ann, steps)
    done = splice(ann, "older", "successor", "joined")

    var flagged = List<Text>()
    for flag in flags_in(done) {
      if flag.kind == "rescaled" {
        flagged.push(flag.formula else panic("it has no draft"))
      } else {
        expect review(ann, flag.id).status() == 204
      }
    }

    expect flagged.sorted() == rescaled_formulas(done).sorted()

    // Each formula comes after those that it reads, so no other flag is left behind it.
    for formula in formulas {
      if rescaled_flag(done, formula.code) is some(flag) {
        expect refusal(publish(ann, formula.draft)) == "409 open_flags"
        expect review(ann, flag).status() == 204
      }

      expect publish(ann, formula.draft).status() == 201
    }
  })
}

test "a formula moves by its flag's multiple, and its growth rate gets no flag" (steps: Steps) {
  with_economist(ann => {
    formulas = add_formulas(ann, steps)
    for formula in formulas {
      define(ann, "growth_{formula.code}", "({formula.code} / lag({formula.code}, 1) - 1) * 100")
    }

    done = splice(ann, "older", "successor", "joined")
    for formula in formulas {
      own = rescaled_flag(done, formula.code) else continue
      var multiple: Number? = none, has_clash = false
      for flag in flags_in(ann.get("/drafts/{formula.draft}/flags"), "open_flags") {
        if flag.kind is "threshold" | "mixed_scales" { has_clash = true }
        if flag.id != own { continue }
        expect flag.place == formula.expression
        multiple = flag.multiply_by.map(text => number(text))
      }

      // A stale threshold behind it can change its values in other ways too.
      if multiple is some(by) and not has_clash {
        expect values_in(ann, formula.draft) == formula.values.map(value => value.times(by))
        expect rescaled_flag(done, "growth_{formula.code}") is none
      }
    }
  })
}

// The series that each formula depends on, by its text and not by what the service has recorded.
fn series_behind(formulas: [Shown]) -> Map<Text, Set<Text>> {
  var behind = Map<Text, Set<Text>>()
  for formula in formulas {
    var found = Set<Text>()
    for input in expression.parse(formula.expression).inputs() {
      found.add_all(behind.get(input) else Set.of([Text(input)]))
    }

    behind[formula.code] = found
  }

  behind
}

test "just the formulas that depend on both series have a flag for it, which holds them back" (
  steps: Steps,
  is_factor_one: Bool,
) {
  with_economist(ann => {
    formulas = add_formulas(ann, steps)
    done =
      splice(ann, "older", "successor", "joined", if is_factor_one { `"factor":1` } else { "" })

    var own_flags = Map<Text, Int>()
    for flag in flags_in(done) {
      if flag.kind == "both_sides" {
        own_flags[flag.formula else panic("it has no draft")] = flag.id
      } else {
        expect review(ann, flag.id).status() == 204
      }
    }

    behind = series_behind(formulas)
    for formula in formulas {
      if behind[formula.code].has("older") and behind[formula.code].has("successor") {
        expect refusal(publish(ann, formula.draft)) == "409 open_flags"
        expect described(ann.get("/drafts/{formula.draft}/flags"), "open_flags")
          == ["both_sides on {formula.code}: {formula.expression}"]
        expect review(ann, own_flags[formula.code]).status() == 204
      }

      expect publish(ann, formula.draft).status() == 201
    }

    expect ann.get("/flags?open=true").int_at("items.size") == 0
  })
}

// ## Generated drafts

type Showing = older | successor | wages | last_formula
data DrawnRow { showing: Showing, has_alert: Bool }
type DrawnRows = List<DrawnRow> where 1 <= it.size <= 4

fn DrawnRow.body(self, label: Str, last_formula: Str) -> Text {
  code = if @showing is :last_formula { last_formula } else { @showing.name }
  row = json.object().put("label", label).put("series", code)
  if @has_alert { row.put("alert_above", 100).finish() } else { row.finish() }
}

fn figures_of_rows(client: TestClient, id: Int) -> List<Text> {
  table = client.get("/drafts/{id}/table")
  List.filled_by(table.int_at("rows.size"), at => scenes.figures_at(table, "rows.{at}.values"))
}

// An alert's flag doesn't ask about the label, so reviewing those isn't enough.
test "no row's figures are changed by a splice and then published unreviewed" (
  steps: Steps,
  rows: DrawnRows,
) {
  with_economist(ann => {
    last_formula = add_formulas(ann, steps)[steps.size - 1].code
    id = draft(ann, List.filled_by(rows.size, at => rows[at].body("Label {at}", last_formula)))
    before = figures_of_rows(ann, id)
    done = splice(ann, "older", "successor", "joined")

    var flagged = List<Text>()
    for flag in flags_in(done) {
      if flag.draft != id { continue }
      if flag.kind == "threshold" {
        expect review(ann, flag.id).status() == 204
      } else {
        flagged.push(flag.place)
      }
    }

    reply = publish(ann, id)
    if reply.status() == 201 {
      expect figures_of_rows(ann, id) == before
    } else {
      expect refusal(reply) == "409 open_flags"
    }

    var on_older = List<Text>()
    for at, row in rows {
      if row.showing is :older { on_older.push("row {at + 1}, Label {at}") }
    }

    expect flagged == on_older
  })
}

// ## Generated relinks

// Whether the joined series has been spliced again, and on which side.
type Since = nothing | replaced | extended_back

// Joins `older` to a series with no figures, with a factor of one. Returns its code afterward.
fn splice_by_one(client: TestClient, since: Since) -> Str {
  for code in ["empty", "other", "next"] { add_series(client, code, "") }
  one = `"factor":1`
  expect described(splice(client, "older", "empty", "joined", one)).is_empty()
  again = match since {
    :nothing => return "joined"
    :replaced => splice(client, "joined", "other", "again", one)
    :extended_back => splice(client, "other", "joined", "again", one)
  }

  expect described(again).is_empty()
  "again"
}

test "a relink away from one raises a splice's flags, and no figure that it moves goes out unreviewed" (
  steps: Steps,
  rows: DrawnRows,
  since: Since,
) {
  set_time_limit(120s)
  with_economist(ann => {
    formulas = add_formulas(ann, steps)
    last_formula = formulas[steps.size - 1].code
    mixed = draft(ann, List.filled_by(rows.size, at => rows[at].body("Label {at}", last_formula)))
    drafts = formulas.map(formula => formula.draft) + [mixed]
    before = drafts.map(id => figures_of_rows(ann, id))

    stated = `"factor":0.8`
    body = scenes.splice_body(splice_by_one(ann, since), "next", "unused", stated)
    by_splice = flags_in(ann.post("/splices/preview", body))
    done = scenes.relink(ann, "joined", stated)
    expect described(done)[1..]
      == by_splice.map(flag => ShownFlag { ..flag, suggested: none }.line())

    // This is the harm. The `relinked` flag names nothing, so reviewing that isn't enough.
    expect review(ann, done.int_at("flags.0.id")).status() == 204
    for at, id in drafts {
      reply = publish(ann, id)
      if reply.status() == 201 {
        expect figures_of_rows(ann, id) == before[at]
      } else {
        expect refusal(reply) == "409 open_flags"
      }
    }
  })
}
