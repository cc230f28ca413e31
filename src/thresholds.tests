// What is suggested: that taking it restores the old answers, and how it's rounded. When a
// suggestion is lost is tested in suggestions.tests.
import json
import keys
import server/scenarios { TestClient }
import ./examples { Step, number }
import ./expression { Expression, Operator }
import ./number as numbers { Number }
import ./scenes { add_series, alerting, splice, test_keys, with_economist }
import ./shown_flags { ShownFlag, flags_in, open_flags }

with scenarios, Keys, keys.KeyChecks = test_keys()

// ## Taking every suggestion after two generated splices

// A third makes suggestions that have to be rounded.
table Factor  | written: Str {
  four_fifths | "0.8"
  third       | "1/3"
  ten         | "10"
}

// Most of these are equal to a value in some period.
table Threshold | written: Str {
  hundred       | "100"
  one           | "1"
  zero          | "0"
  negative      | "-10"
  squared       | "10000"
}

// The joined series is replaced, or is extended backward, or another series is replaced.
type SecondSplice = joined_to_newer | oldest_to_joined | wages_to_new_wages

data Plan { first_factor: Factor, second_factor: Factor, second: SecondSplice }
data Link { step: Step, above: Threshold, below: Threshold }
type Chain = List<Link> where 1 <= it.size <= 4

// Wherever two series overlap, one is exactly a multiple of the other, so a splice changes nothing
// but the scale.
fn Plan.add_series(self, client: TestClient) {
  (first, second) = (number(@first_factor.written), number(@second_factor.written))
  add_series(client, "older", "2019=90 2020=100 2021=150")
  add_series(client, "successor", "2019={Number(90).times(first)} 2021={Number(150).times(first)}")
  add_series(client, "wages", "2019=90 2020=115 2021=100")
  add_series(client, "newer", "2019={Number(90).times(first).times(second)}")
  add_series(client, "new_wages", "2019={Number(90).times(second)}")
  add_series(client, "oldest", "2019=7")
}

fn Plan.make_second_splice(self, client: TestClient) {
  (older, successor) = match @second {
    :joined_to_newer => ("joined", "newer")
    :oldest_to_joined => ("oldest", "joined")
    :wages_to_new_wages => ("wages", "new_wages")
  }

  expect splice(client, older, successor, "second").status() == 201
}

const alerts: List<Text> = ["alert_above", "alert_below"]

// Returns a draft for the old series, and one for each formula.
fn add_drafts(client: TestClient, chain: Chain) -> List<Int> {
  var ids: List<Int> = [scenes.draft(client, [alerting("older", "100", "150")])]
  for at, link in chain {
    // The codes run backward, so that sorting by them doesn't put a formula after its inputs.
    (code, previous) = ("f{9 - at}", if at == 0 { "older" } else { "f{10 - at}" })
    scenes.define(client, code, "{link.step.expression(previous)}")
    ids.push(scenes.draft(client, [alerting(code, link.above.written, link.below.written)]))
  }

  ids
}

// What a draft's one row says. `raised` has an alert's name and a period.
data Answers { series: Text, values: Map<Text, Number>, raised: Set<(Text, Text)> }

fn answers(client: TestClient, id: Int) -> Answers {
  table = json.parse(client.get("/drafts/{id}/table").body)
  row = table.at("rows").item(0)
  var values = Map<Text, Number>(), raised = Set<(Text, Text)>()
  for value in row.at("values").items() {
    values[value.at("period").text()] = number(value.at("exact").text())
  }

  for alert in alerts {
    for period in row.at(alert).at("periods").items() { raised.add((alert, period.text())) }
  }

  Answers { series: row.at("series").at("code").text(), values, raised }
}

// The threshold on the new scale, before it's rounded.
fn ShownFlag.exact(self) -> Number? { number(try @threshold).times(number(try @multiply_by)) }

fn size_of(value: Number) -> Number {
  if value.is_positive() { value } else { value.negated() }
}

// A suggestion is exact to its twelfth place or its twelfth significant digit, whichever is later.
// Only that of a comparison or an alert may be more than half a unit off.
fn expect_close(suggested: Number, exact: Number, is_compared: Bool) {
  var unit = number("0.000000000001")
  while size_of(exact).compare(unit.times(Number(100_000_000_000))) < 0 {
    unit = unit.times(number("0.1"))
  }

  expect suggested.over(unit)?.bottom.to_int() == 1
  off_by = size_of(suggested.minus(exact))
  expect if is_compared { off_by.compare(unit) < 0 } else { off_by.plus(off_by).compare(unit) <= 0 }
}

// A formula can hold any fraction, so it's given the exact one. An alert takes the suggestion.
fn ShownFlag.take_suggestion(self, client: TestClient) {
  suggested = @suggested else return
  exact = @exact() else panic("a suggestion has a threshold and a multiple")
  expect_close(number(suggested), exact, @draft is not none or @place.has('<') or @place.has('>'))

  if @formula is some(code) {
    :binary(operator, left, right) = expression.parse(
      client.get("/series/{code}").text_at("expression")
    ) else panic("it has one operator")
    threshold = expression.parse("{exact}")
    corrected: Expression = if left.references().is_empty() {
      :binary(operator, threshold, right)
    } else {
      :binary(operator, left, threshold)
    }

    expect scenes.edit_formula(client, code, "{corrected}").status() == 200
  }

  if @draft is some(id) {
    draft = client.get("/drafts/{id}")
    thresholds = alerts.map(alert => {
      if @place.starts_with(alert) { suggested } else { draft.text_at("rows.0.{alert}") }
    })

    row = alerting(draft.text_at("rows.0.series"), thresholds[0], thresholds[1])
    expect client.put("/drafts/{id}", scenes.draft_body([row])).status() == 204
  }
}

// `flags` are those that held the draft back. A period that a splice has added had no old answer.
fn expect_restored(before: Answers, now: Answers, flags: [ShownFlag]) {
  // The rest need an economist's judgment.
  if flags.any(
    flag => flag.kind is "threshold" | "mixed_scales"
      and flag.suggested is none
      and flag.formula is not none
  ) {
    return
  }

  var multiple: Number? = Number(1)
  for flag in flags.filter(each => each.kind == "rescaled" and each.formula == now.series) {
    multiple = if flag.multiply_by is some(by) { multiple?.times(number(by)) } else { none }
  }

  for period, was in before.values {
    value = now.values[period]
    if multiple is some(by) and now.series.starts_with("f") { expect value == was.times(by) }

    for alert in alerts {
      own = flags.filter(flag => flag.draft is not none and flag.place.starts_with(alert))
      if own.any(flag => flag.suggested is none) { continue }
      expect now.raised.has((alert, period)) == before.raised.has((alert, period))
    }
  }
}

// Makes the splices, takes each suggestion, and reviews each flag.
fn expect_mended(client: TestClient, drafts: [Int], make_splices: fn()) {
  before = drafts.map(id => answers(client, id))
  make_splices()

  behind = drafts.map(id => flags_in(client.get("/drafts/{id}/flags"), "open_flags"))
  for at, id in drafts {
    expect client.post("/drafts/{id}/publish", "").status()
      == if behind[at].is_empty() { 201 } else { 409 }
    if behind[at].is_empty() { expect_restored(before[at], answers(client, id), []) }
  }

  for flag in open_flags(client) {
    flag.take_suggestion(client)
    expect scenes.review(client, flag.id).status() == 204
  }

  for at, id in drafts {
    expect_restored(before[at], answers(client, id), behind[at])
    expect client.post("/drafts/{id}/publish", "").status() == 201
  }
}

fn expect_two_splices_mended(plan: Plan, chain: Chain, reviews_between: Bool) {
  with_economist(ann => {
    plan.add_series(ann)
    drafts = add_drafts(ann, chain)
    expect_mended(ann, drafts, () => {
      expect splice(ann, "older", "successor", "joined").status() == 201
      if not reviews_between { plan.make_second_splice(ann) }
    })

    if reviews_between {
      expect_mended(ann, drafts, () => plan.make_second_splice(ann))
    }
  })
}

test "suggestions restore the answers of formulas and alerts, over two splices" (
  plan: Plan,
  chain: Chain,
  reviews_between: Bool,
) {
  set_time_limit(120s)
  expect_two_splices_mended(plan, chain, reviews_between)
}

test "a threshold on real wages is suggested in turn for new prices and for new wages" {
  real = Step { operator: :over, input: :wages, operand: :input(:older), is_input_first: true }
  index = Step { operator: :times, input: :previous, operand: :hundred, is_input_first: true }
  is_up = Step { operator: :at_least, input: :previous, operand: :hundred, is_input_first: true }
  chain = [real, index, is_up].map(step => Link { step, above: :one, below: :hundred })
  plan = Plan { first_factor: :four_fifths, second_factor: :ten, second: each(SecondSplice.all) }
  expect_two_splices_mended(plan, chain, each(true, false))
}

// ## Rounding

// Their factor is 1/3.
fn add_thirds(client: TestClient) {
  add_series(client, "old", "2018=100 2019=200 2020=300")
  add_series(client, "new", "2020=100")
}

// Splices the series under a formula that has one threshold. `more` is as for `splice`.
fn suggested_for(client: TestClient, formula: Str, more: Str = "") -> Text? {
  add_thirds(client)
  scenes.define(client, "f", formula)
  expect splice(client, "old", "new", "joined", more).text_at("flags.0.kind") == "threshold"
  flags_in(client.get("/flags"), "items")[0].suggested
}

test "a suggestion is rounded to the side that keeps a tie's answer" {
  (formula, expected) = each(
    ("old > 100", "33.333333333334"),
    ("old <= 100", "33.333333333334"),
    ("old >= 200", "66.666666666666"),
    ("200 > old", "66.666666666666"),
    ("old > -200", "-66.666666666666"),
    ("old > 0.01", "0.00333333333334"),
    ("max(old, 100)", "33.333333333333"),
    ("200 - old", "66.666666666667"),
  )
  with_economist(ann => { expect suggested_for(ann, formula) == expected })
}

test "suggested alerts list the same periods as before" {
  with_economist(ann => {
    add_thirds(ann)
    id = scenes.draft(ann, [alerting("old", "100", "200")])
    raised = answers(ann, id).raised
    expect raised.keys()
      == [("alert_above", "2019"), ("alert_above", "2020"), ("alert_below", "2018")]

    _ = splice(ann, "old", "new", "joined")
    suggested =
      flags_in(ann.get("/drafts/{id}/flags"), "open_flags").filter_map(flag => flag.suggested)
    expect suggested == ["33.333333333334", "66.666666666666"]
    corrected = scenes.draft_body([alerting("joined", suggested[0], suggested[1])])
    expect ann.put("/drafts/{id}", corrected).status() == 204
    expect answers(ann, id).raised == raised
  })
}

test "a small suggestion keeps its digits" {
  with_economist(ann => {
    expect suggested_for(ann, "old > 0.4", `"factor":0.000000000001`) == "0.0000000000004"
  })
}

test "nothing is suggested that has too many digits to be sent back" {
  tiny = "\"factor\":0.{"0".repeat(38)}1"
  (threshold, more, expected) = each<(Text, Text, Text?)>(
    ("0.004", tiny, none),
    ("0.4", tiny, none),
    ("4", tiny, some("0.{"0".repeat(38)}4")),
    ("1{"0".repeat(29)}", "", none),
    ("1{"0".repeat(28)}", "", some("{"3".repeat(28)}.333333333334")),
  )
  with_economist(ann => {
    expect suggested_for(ann, "old > {threshold}", more) == expected
  })
}

// A number from 0.00000001 to 256,000,000. No product of these is too long to be suggested.
type Zeros = Int where -8 <= it <= 6
data Magnitude { digits: u8, zeros: Zeros }

fn Magnitude.value(self) -> Number {
  number("{(Int(@digits) + 1) * 10.pow(max(@zeros, 0))}/{10.pow(max(-@zeros, 0))}")
}

// A formula of each kind that has a threshold, on each side.
fn formulas_with(code: Str, threshold: Number) -> List<Expression> {
  (series, fixed) = (expression.parse(code), expression.parse("{threshold}"))
  Operator.all.filter(operator => operator is not :times | :over).flat_map(operator => [
    Expression.binary(operator, series, fixed),
    :binary(operator, fixed, series),
  ])
}

// This is the harm. The old series is exactly at the threshold in 2019, and the overlap is 2020.
test "any suggestion can be sent back, isn't zero, and keeps the answer for a tie" (
  size: Magnitude,
  is_negative: Bool,
  old_figure: Magnitude,
  new_figure: Magnitude,
) {
  set_time_limit(120s)
  threshold = if is_negative { size.value().negated() } else { size.value() }
  with_economist(ann => {
    add_series(ann, "old", "2019={threshold} 2020={old_figure.value()}")
    add_series(ann, "new", "2020={new_figure.value()}")
    id = scenes.draft(ann, [alerting("old", "{threshold}", "{threshold}")])
    for at, formula in formulas_with("old", threshold) { scenes.define(ann, "f{at}", "{formula}") }

    _ = splice(ann, "old", "new", "joined")
    figure = answers(ann, id).values["2019"]
    flags = flags_in(ann.get("/flags"), "items").filter(flag => flag.kind == "threshold")
    expect flags.size == if old_figure.value() == new_figure.value() { 0 } else { 18 }
    for flag in flags {
      suggested = Number.read(flag.suggested else "") else panic("it can't be sent back")
      expect not suggested.is_zero()
      if flag.draft is not none {
        expect_close(suggested, figure, true)
        flag.take_suggestion(ann)
        continue
      }

      :binary(operator, left, _) = expression.parse(flag.place) else panic("it has one operator")
      is_compared = operator is :above | :below | :at_least | :at_most
      expect_close(suggested, figure, is_compared)
      (first, second) = if "{left}" == "old" { (figure, suggested) } else { (suggested, figure) }
      if is_compared {
        expect operator.apply(first, second) == operator.apply(threshold, threshold)
      }
    }

    expect alerts.all(alert => not answers(ann, id).raised.has((alert, "2019")))
  })
}
