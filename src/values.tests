// Compares what readers are shown with a plain model, after generated splices and formulas. The
// model works out one value at a time from the observations, and knows nothing of ranges.
import json
import keys
import server/scenarios { TestClient }
import ./examples { number }
import ./expression { Expression, Operator }
import ./number as numbers { Number }
import ./scenes { test_keys, with_economist }

with scenarios, Keys, keys.KeyChecks = test_keys()

// It counts back from the newest series, so that chains are common.
type Choice = Int where 0 <= it <= 3
type ShortLag = Int where 0 <= it <= 2
type Year = Int where 2016 <= it <= 2023

type Action =
  | splice(older: Choice, successor: Choice)
  | define(Operator, Choice, ShortLag, Choice, ShortLag)

type Actions = List<Action> where it.size <= 8

data Input { code: Text, lag: Int }

type Made =
  | observed(Map<Int, Number>)
  | spliced(older: Text, successor: Text, factor: Number)
  | computed(Operator, Input, Input)

// `current` lists the series that haven't been spliced.
type Model { made: Map<Text, Made> = Map(), current: List<Text> = [] }

// The joined series that has taken a series' place, or else the series itself.
fn Model.now_called(self, code: Str) -> Text {
  for joined, made in @made {
    if made is :spliced(older, successor, _) and (code == older or code == successor) {
      return @now_called(joined)
    }
  }

  code
}

fn Model.value(self, code: Str, year: Int) -> Number? {
  match @made[code] {
    :observed(figures) => figures.get(year)
    :spliced(older, successor, factor) =>
      @value(successor, year) else (try @value(older, year)).times(factor)
    :computed(operator, left, right) => operator.apply(
      try @value(@now_called(left.code), year - left.lag),
      try @value(@now_called(right.code), year - right.lag),
    )
  }
}

// The original series that a value comes from, and then the splices that converted it.
fn Model.trail(self, code: Str, year: Int) -> List<Text> {
  :spliced(older, successor, _) = @made[code] else return [code]
  if @value(successor, year) is none {
    @trail(older, year) + [code]
  } else {
    @trail(successor, year)
  }
}

fn chosen(codes: [Text], choice: Choice) -> Text { codes[codes.size - 1 - choice % codes.size] }

// Each bit of `gaps` leaves out a year. Every series has 2016, so any two overlap.
fn Model.observe(edit self, client: TestClient, gaps: u8) {
  code = "s{@made.size}"
  var figures = Map<Int, Number>()
  for at in 0..8 {
    if at == 0 or ((gaps >> at) & 1) == 0 {
      figures[2016 + at] = Number(3 + at * at + 7 * @made.size)
    }
  }

  scenes.add_series(client, code, figures.map((year, value) => "{year}={value}").join(" "))
  @made[code] = :observed(figures)
  @current.push(code)
}

fn Model.act(edit self, client: TestClient, action: Action) {
  code = "s{@made.size}"
  match action {
    :splice(first, second) => {
      var candidates = @current.filter(each => @made[each] is not :computed(_, _, _))
      if candidates.size < 2 { return }
      older = chosen(candidates, first)
      candidates.retain(each => each != older)
      successor = chosen(candidates, second)

      factor = @factor(older, successor)
      expect scenes.splice(client, older, successor, code).text_at("splice.factor") == "{factor}"
      @made[code] = :spliced(older, successor, factor)
      @current.retain(each => each != older and each != successor)
    }
    :define(operator, first, first_lag, second, second_lag) => {
      left = Input { code: chosen(@current, first), lag: first_lag }
      right = Input { code: chosen(@current, second), lag: second_lag }
      scenes.define(client, code, "{Expression.binary(operator, left.written(), right.written())}")
      @made[code] = :computed(operator, left, right)
    }
  }

  @current.push(code)
}

fn Input.written(self) -> Expression { expression.parse("lag({@code}, {@lag})") }

fn Model.factor(self, older: Str, successor: Str) -> Number {
  var old_total = Number(0), successor_total = Number(0)
  for year in 2016..=2023 {
    (some(before), some(after)) = (@value(older, year), @value(successor, year)) else continue
    old_total = old_total.plus(before)
    successor_total = successor_total.plus(after)
  }

  successor_total.over(old_total) else panic("every figure is positive")
}

fn cell(node: json.Node) -> Text { "{node.at("series").text()} {node.at("period").text()}" }

// Checks one shown value, and that its origin gives it, as a reader could.
fn Model.expect_explained(self, shown: json.Node, workings: json.Node) {
  (code, origin) = (shown.at("series").text(), shown.at("origin"))
  year = shown.at("period").text().to_int() else panic("it's annual")
  exact = number(shown.at("exact").text())
  expect @value(code, year) == exact and shown.at("value").text() == exact.rounded(6)

  if @made[code] is :computed(operator, left, right) {
    inputs = [left, right].map(input => Input { ..input, code: @now_called(input.code) })
    expect expression.parse(origin.at("expression").text())
      == :binary(operator, inputs[0].written(), inputs[1].written())

    cells = Set.of(inputs.map(input => "{input.code} {year - input.lag}"))
    expect origin.at("inputs").items().map(input => cell(input)) == cells.keys()
    expect cells.all(input => workings.items().filter(working => cell(working) == input).size == 1)
    return
  }

  var trail: List<Text> = [origin.at("series").text()]
  var product = number(origin.at("value").text())
  expect @value(trail[0], year) == product
  for conversion in origin.at("conversions").items() {
    trail.push(conversion.at("splice").text())
    product = product.times(number(conversion.at("factor").text()))
  }

  expect product == exact and trail == @trail(code, year)
}

fn Model.expect_shown(self, client: TestClient, code: Str, query: Str, from: Int, to: Int) {
  reply = json.parse(client.get("/series/{code}/values?{query}").body)
  var cells = List<Text>()
  for year in from..=to {
    if @value(code, year) is not none { cells.push("{code} {year}") }
  }

  expect reply.at("values").items().map(shown => cell(shown)) == cells
  for list in ["values", "workings"] {
    for shown in reply.at(list).items() { @expect_explained(shown, reply.at("workings")) }
  }
}

test "a series, and any range of it, has the model's values and explains them" (
  gaps: [u8; 4],
  actions: Actions,
  from: Year,
  more_years: ShortLag,
) {
  set_time_limit(120s)
  with_economist(ann => {
    var model = Model {}
    for each in gaps { model.observe(ann, each) }
    for action in actions { model.act(ann, action) }

    to = from + more_years
    for code in model.made.keys() {
      model.expect_shown(ann, code, "", 2016, 2023 + 2 * actions.size)
      model.expect_shown(ann, code, "from={from}&to={to}", from, to)
    }
  })
}

test "a range reaches back through the longest of several chains of lags, across a splice" {
  with_economist(ann => {
    var model = Model {}
    for gaps in [u8(0), 0b0001_1110] { model.observe(ann, gaps) }
    model.act(ann, :define(:minus, 0, 0, 1, 2))
    model.act(ann, :define(:plus, 0, 2, 2, 1))
    model.act(ann, :define(:times, 3, 0, 0, 1))
    model.act(ann, :splice(1, 0))

    expect model.value("s4", 2021) is not none
    for year in 2016..=2025 {
      model.expect_shown(ann, "s4", "from={year}&to={year}", year, year)
    }
  })
}

test "a lag finds nothing before the first year, and gives nothing after the last" {
  with_economist(ann => {
    scenes.add_series(ann, "cpi", "1000=1 1001=2 9998=3 9999=4")
    scenes.define(ann, "earlier", "lag(cpi, 1)")
    scenes.define(ann, "far", "lag(earlier, 1200)")
    expect scenes.values_of(ann, "earlier") == "1001=1 1002=2 9999=3"
    expect scenes.values_of(ann, "earlier", "from=1000&to=1001") == "1001=1"
    expect scenes.values_of(ann, "far", "from=2201&to=2201") == "2201=1"
  })
}
