// Compares what readers are shown with a plain model, after generated splices, formulas, revisions,
// withdrawals and relinks. The model works out one value at a time from the observations, and knows
// nothing of ranges.
import json
import keys
import server/scenarios { TestClient }
import ./examples { number }
import ./expression { Expression, Operator }
import ./number as numbers { Number }
import ./scenes { define, relink, revise, splice, test_keys, with_economist, withdraw }
import ./shown_flags { described, flags_in }

with scenarios, Keys, keys.KeyChecks = test_keys()

// It counts back from the newest series, so that chains are common.
type Choice = Int where 0 <= it <= 3
type ShortLag = Int where 0 <= it <= 2
type Year = Int where 2016 <= it <= 2023

// It's often zero, or what it was.
type Amount = Int where 0 <= it <= 3

type Action =
  | splice(older: Choice, successor: Choice)
  | define(Operator, Choice, ShortLag, Choice, ShortLag)
  | revise(Choice, Year, Amount, Year, Amount)
  | withdraw(Choice, Year, Year)
  | relink(Choice, Basis)

type Basis = recorded | chosen(Year) | stated(Amount)

type Actions = List<Action> where it.size <= 8

data Input { code: Text, lag: Int }

// A withdrawal has no value.
data Reported { vintage: Int, value: Number? }

// A splice's first one has vintage 0. `years` is empty if the factor was stated.
data Linked { vintage: Int, factor: Number, years: List<Int> }

type Made =
  | observed(Map<Int, List<Reported>>)
  | spliced(older: Text, successor: Text, links: List<Linked>)
  | computed(Operator, Input, Input)

// `current` lists the series that haven't been spliced. All that's after `vintage` is ignored.
type Model { made: Map<Text, Made> = Map(), current: List<Text> = [], vintage: Int = 0 }

fn Model.reports(self, code: Str, year: Int) -> List<Reported> {
  :observed(figures) = @made[code] else panic("it's an original")
  (figures.get(year) else return []).filter(each => each.vintage <= @vintage)
}

fn Model.link(self, code: Str) -> Linked {
  :spliced(_, _, links) = @made[code] else panic("it's joined")
  links.last_where(each => each.vintage <= @vintage) else panic("it has its first")
}

// The joined series that has taken a series' place, or else the series itself.
fn Model.now_called(self, code: Str) -> Text {
  for joined, made in @made {
    if made is :spliced(older, successor, _) and (code == older or code == successor) {
      return @now_called(joined)
    }
  }

  code
}

fn Model.value(self, code: Str, year: Int) -> Number? {
  match @made[code] {
    :observed(_) => @reports(code, year).last()?.value
    :spliced(older, successor, _) =>
      @value(successor, year) else (try @value(older, year)).times(@link(code).factor)
    :computed(operator, left, right) => operator.apply(
      try @value(@now_called(left.code), year - left.lag),
      try @value(@now_called(right.code), year - right.lag),
    )
  }
}

// The original series that a value comes from, and then the splices that converted it.
fn Model.trail(self, code: Str, year: Int) -> List<Text> {
  :spliced(older, successor, _) = @made[code] else return [code]
  if @value(successor, year) is none {
    @trail(older, year) + [code]
  } else {
    @trail(successor, year)
  }
}

fn chosen(codes: [Text], choice: Choice) -> Text { codes[codes.size - 1 - choice % codes.size] }

// Each bit of `gaps` leaves out a year. Every series starts with 2016, so any two overlap.
fn Model.observe(edit self, client: TestClient, gaps: u8) {
  code = "s{@made.size}"
  var figures = Map<Int, Number?>()
  for at in 0..8 {
    if at == 0 or ((gaps >> at) & 1) == 0 {
      figures[2016 + at] = Number(3 + at * at + 7 * @made.size)
    }
  }

  scenes.add_series(client, code, written(figures))
  @made[code] = :observed(Map())
  @current.push(code)
  _ = @report(code, figures)
}

fn written(figures: Map<Int, Number?>) -> Text {
  figures.filter_map((year, value) => "{year}={try value}").join(" ")
}

// Returns whether any of them was new, different or withdrawn.
fn Model.report(edit self, code: Str, figures: Map<Int, Number?>) -> Bool {
  changed = figures.keys().filter(year => @value(code, year) != figures[year])
  if changed.is_empty() { return false }

  @vintage += 1
  reported = changed.map(year => (year, Reported { vintage: @vintage, value: figures[year] }))
  if edit @made[code] is :observed(stored) {
    for (year, each) in reported { stored.get_or_insert(year, []).push(each) }
  }

  true
}

fn Model.joined_codes(self) -> List<Text> {
  @made.keys().filter(code => @made[code] is :spliced(_, _, _))
}

fn Model.totals(self, older: Str, successor: Str, years: [Int]) -> (Number, Number)? {
  var old_total = Number(0), successor_total = Number(0)
  for year in years {
    old_total = old_total.plus(try @value(older, year))
    successor_total = successor_total.plus(try @value(successor, year))
  }

  (old_total, successor_total)
}

// Which of the years a series has, and their total.
fn Model.share(self, code: Str, years: [Int]) -> (List<Int>, Number) {
  var present = List<Int>(), total = Number(0)
  for year in years {
    total = total.plus(@value(code, year) else continue)
    present.push(year)
  }

  (present, total)
}

// Returns none if it would be refused. No figure is negative.
fn Model.factor(self, older: Str, successor: Str, years: [Int]) -> Number? {
  (old_total, successor_total) = try @totals(older, successor, years)
  if successor_total.is_zero() { none } else { successor_total.over(old_total) }
}

fn Model.shared_years(self, older: Str, successor: Str) -> List<Int> {
  List.filled_by(8, at => 2016 + at).filter(year => @totals(older, successor, [year]) is not none)
}

// The flag for a factor that has just been stated, if it's due one.
fn Model.doubtful_flag(self, code: Str, stated: Number) -> Text? {
  :spliced(older, successor, _) = @made[code] else panic("it's joined")
  multiple = try @factor(older, successor, @shared_years(older, successor))?.over(stated)
  if multiple.compare(number("0.9")) >= 0 and multiple.compare(number("1.1")) <= 0 { return none }
  "doubtful_factor on {code} (by {multiple})"
}

// The flags for the splices that the last vintage left stale. It looks at every splice.
fn Model.stale_flags(self) -> List<Text> {
  before = Model { ..copy self, vintage: @vintage - 1 }
  @joined_codes().filter_map(code => {
    :spliced(older, successor, _) = @made[code] else return none
    Linked { factor, years, .. } = @link(code)
    due = @factor(older, successor, years)
    if [older, successor].all(side => @share(side, years) == before.share(side, years)) {
      return none
    }

    if due == factor { return none }
    multiple = due?.over(factor) else return "stale_factor on {code}"
    "stale_factor on {code} (by {multiple})"
  })
}

fn Model.revise(edit self, client: TestClient, choice: Choice, figures: Map<Int, Number?>) {
  code = chosen(@made.keys().filter(each => @made[each] is :observed(_)), choice)
  unwanted = figures.keys().filter(year => figures[year] is none).map(year => "{year}")
  reply = if unwanted.is_empty() {
    scenes.revise(client, code, written(figures))
  } else {
    scenes.withdraw(client, code, unwanted.join(" "), written(figures))
  }

  var added = 0, revised = 0, withdrawn = 0
  for year, value in figures {
    match (@value(code, year), value) {
      (none, none) => {}
      (none, some(_)) => added += 1
      (some(_), none) => withdrawn += 1
      (some(from), some(to)) => if from != to { revised += 1 }
    }
  }

  expect ["added", "revised", "withdrawn"].map(name => reply.int_at(name))
    == [added, revised, withdrawn]
  if @report(code, figures) {
    expect reply.int_at("vintage") == @vintage
    expect described(reply) == @stale_flags()
  } else {
    expect reply.body == `{"added":0,"revised":0,"withdrawn":0,"flags":[]}`
  }
}

fn Model.relink(edit self, client: TestClient, code: Str, basis: Basis) {
  :spliced(older, successor, _) = copy @made[code] else panic("it's joined")
  last = @link(code)
  var years = last.years, members = ""
  var due = @factor(older, successor, years)
  match basis {
    :recorded => {}
    :chosen(year) => {
      years = [year]
      members = "\"overlap\":\{\"from\":\"{year}\",\"to\":\"{year}\"}"
      due = @factor(older, successor, years)
    }
    :stated(amount) => {
      years = []
      members = "\"factor\":{amount}"
      due = if amount == 0 { none } else { Number(amount) }
    }
  }

  reply = scenes.relink(client, code, members)
  expect reply.status() == if due is none { 422 } else { 200 }
  factor = due else return
  @vintage += 1
  linked = Linked { vintage: @vintage, factor, years }
  if edit @made[code] is :spliced(_, _, links) { links.push(linked) }

  multiple = factor.over(last.factor) else panic("a factor is positive")
  var own = List<Text>()
  if factor != last.factor { own.push("relinked on {code} (by {multiple})") }
  if basis is :stated(_) and @doubtful_flag(code, factor) is some(flag) { own.push(flag) }
  expect reply.int_at("vintage") == @vintage and reply.text_at("splice.factor") == "{factor}"

  // Which formulas a relink away from one flags is left to impact.tests.
  is_from_one = last.factor == Number(1) and factor != last.factor
  on_factors = flags_in(reply).filter_map(flag => {
    formula = flag.formula else return flag.line()
    expect is_from_one and @depends_on(formula, @now_called(code))
    expect flag.splice == code and flag.suggested is none
    none
  })

  expect on_factors == own + @stale_flags()
}

fn Model.depends_on(self, code: Str, current: Str) -> Bool {
  :computed(_, left, right) = @made[code] else return @now_called(code) == current
  @depends_on(left.code, current) or @depends_on(right.code, current)
}

fn Model.act(edit self, client: TestClient, action: Action) {
  code = "s{@made.size}"
  match action {
    :splice(first, second) => {
      var candidates = @current.filter(each => @made[each] is not :computed(_, _, _))
      if candidates.size < 2 { return }
      older = chosen(candidates, first)
      candidates.retain(each => each != older)
      successor = chosen(candidates, second)

      years = @shared_years(older, successor)
      reply = scenes.splice(client, older, successor, code)
      factor = @factor(older, successor, years) else {
        expect scenes.refusal(reply)
          == if years.is_empty() { "422 overlap_missing" } else { "422 no_positive_factor" }
        return
      }

      expect reply.text_at("splice.factor") == "{factor}"
      @made[code] = :spliced(older, successor, [Linked { vintage: 0, factor, years }])
      @current.retain(each => each != older and each != successor)
    }
    :define(operator, first, first_lag, second, second_lag) => {
      left = Input { code: chosen(@current, first), lag: first_lag }
      right = Input { code: chosen(@current, second), lag: second_lag }
      scenes.define(client, code, "{Expression.binary(operator, left.written(), right.written())}")
      @made[code] = :computed(operator, left, right)
    }
    :revise(choice, year, amount, other_year, other_amount) => {
      var figures = Map<Int, Number?>()
      figures[year] = Number(amount)
      figures[other_year] = Number(other_amount)
      return @revise(client, choice, figures)
    }
    :withdraw(choice, year, other_year) => {
      var figures = Map<Int, Number?>()
      for each in [year, other_year] { figures[each] = none }
      return @revise(client, choice, figures)
    }
    :relink(choice, basis) => {
      joined = @joined_codes()
      if not joined.is_empty() { @relink(client, chosen(joined, choice), basis) }
      return
    }
  }

  @current.push(code)
}

fn Input.written(self) -> Expression { expression.parse("lag({@code}, {@lag})") }

fn cell(node: json.Node) -> Text { "{node.at("series").text()} {node.at("period").text()}" }

// Checks one shown value, and that its origin gives it, as a reader could.
fn Model.expect_explained(self, shown: json.Node, workings: json.Node) {
  (code, origin) = (shown.at("series").text(), shown.at("origin"))
  year = shown.at("period").text().to_int() else panic("it's annual")
  exact = number(shown.at("exact").text())
  expect @value(code, year) == exact and shown.at("value").text() == exact.rounded(6)

  if @made[code] is :computed(operator, left, right) {
    inputs = [left, right].map(input => Input { ..input, code: @now_called(input.code) })
    expect expression.parse(origin.at("expression").text())
      == :binary(operator, inputs[0].written(), inputs[1].written())

    cells = Set.of(inputs.map(input => "{input.code} {year - input.lag}"))
    expect origin.at("inputs").items().map(input => cell(input)) == cells.keys()
    expect cells.all(input => workings.items().filter(working => cell(working) == input).size == 1)
    return
  }

  var trail: List<Text> = [origin.at("series").text()]
  var product = number(origin.at("value").text())
  expect @value(trail[0], year) == product

  revision = (origin.at("vintage").opt_int(), origin.at("first_value").opt_text())
  match @reports(trail[0], year) {
    [first, .., last] => {
      first_value = first.value else panic("only a figure is withdrawn")
      expect revision == (some(last.vintage), some("{first_value}"))
    }
    else => expect revision is (none, none)
  }

  for conversion in origin.at("conversions").items() {
    joined = conversion.at("splice").text()
    trail.push(joined)
    expect (conversion.at("vintage").opt_int() else 0) == @link(joined).vintage
    product = product.times(number(conversion.at("factor").text()))
  }

  expect product == exact and trail == @trail(code, year)
}

fn Model.expect_shown(self, client: TestClient, code: Str, query: Str, from: Int, to: Int) {
  reply = json.parse(client.get("/series/{code}/values?{query}").body)
  var cells = List<Text>()
  for year in from..=to {
    if @value(code, year) is not none { cells.push("{code} {year}") }
  }

  expect reply.at("values").items().map(shown => cell(shown)) == cells
  for list in ["values", "workings"] {
    for shown in reply.at(list).items() { @expect_explained(shown, reply.at("workings")) }
  }
}

test "a series, and any range of it, has the model's values and explains them" (
  gaps: [u8; 4],
  actions: Actions,
  from: Year,
  more_years: ShortLag,
) {
  set_time_limit(120s)
  with_economist(ann => {
    var model = Model {}
    for each in gaps { model.observe(ann, each) }
    for action in actions { model.act(ann, action) }

    to = from + more_years
    for code in model.made.keys() {
      model.expect_shown(ann, code, "", 2016, 2023 + 2 * actions.size)
      model.expect_shown(ann, code, "from={from}&to={to}", from, to)
    }
  })
}

test "revisions and relinks raise the model's flags, and leave every earlier vintage as it was" (
  gaps: [u8; 4],
  sides: [(Choice, Choice); 3],
  actions: Actions,
) {
  set_time_limit(120s)
  with_economist(ann => {
    var model = Model {}
    for each in gaps { model.observe(ann, each) }
    for (older, successor) in sides { model.act(ann, :splice(older, successor)) }
    for action in actions { model.act(ann, action) }

    for vintage in 0..=model.vintage {
      then = Model { ..copy model, vintage }
      for code in model.current {
        then.expect_shown(ann, code, "vintage={vintage}", 2016, 2023 + 2 * actions.size)
      }
    }
  })
}

// With two years, most changes meet an overlap or an earlier withdrawal.
type Edit = give(Choice, Amount?, Amount?) | relink(Choice, Basis)
type Edits = List<Edit> where it.size <= 12

test "figures that come and go in a chain of splices leave the model's values and flags" (
  sides: [(Choice, Choice); 3],
  edits: Edits,
) {
  set_time_limit(120s)
  with_economist(ann => {
    var model = Model {}
    for _ in 0..4 { model.observe(ann, 0b1111_1100) }
    for (older, successor) in sides { model.act(ann, :splice(older, successor)) }
    model.act(ann, :withdraw(sides[0].0, 2016, 2016))
    for each in edits {
      match each {
        :give(choice, first, second) => model.revise(ann, choice, Map.of_pairs([
          (2016, first.map(amount => Number(amount))),
          (2017, second.map(amount => Number(amount))),
        ]))
        :relink(choice, basis) => model.act(ann, :relink(choice, basis))
      }
    }

    for vintage in 0..=model.vintage {
      Model { ..copy model, vintage }.expect_shown(ann, "s6", "vintage={vintage}", 2016, 2017)
    }
  })
}

test "a range reaches back through the longest of several chains of lags, across a splice" {
  with_economist(ann => {
    var model = Model {}
    for gaps in [u8(0), 0b0001_1110] { model.observe(ann, gaps) }
    model.act(ann, :define(:minus, 0, 0, 1, 2))
    model.act(ann, :define(:plus, 0, 2, 2, 1))
    model.act(ann, :define(:times, 3, 0, 0, 1))
    model.act(ann, :splice(1, 0))

    expect model.value("s4", 2021) is not none
    for year in 2016..=2025 {
      model.expect_shown(ann, "s4", "from={year}&to={year}", year, year)
    }
  })
}

test "a lag finds nothing before the first year, and gives nothing after the last" {
  with_economist(ann => {
    scenes.add_series(ann, "cpi", "1000=1 1001=2 9998=3 9999=4")
    scenes.define(ann, "earlier", "lag(cpi, 1)")
    scenes.define(ann, "far", "lag(earlier, 1200)")
    expect scenes.values_of(ann, "earlier") == "1001=1 1002=2 9999=3"
    expect scenes.values_of(ann, "earlier", "from=1000&to=1001") == "1001=1"
    expect scenes.values_of(ann, "far", "from=2201&to=2201") == "2201=1"
  })
}

test "a range of values has to fit the series" {
  with_economist(ann => {
    scenes.add_series(ann, "cpi", "2019=1 2020=2 2021=3")
    expect scenes.values_of(ann, "cpi", "from=2020&to=2020") == "2020=2"
    expect ann.get("/series/cpi/values?from=2021&to=2020").status() == 400
    expect scenes.refusal(ann.get("/series/cpi/values?from=2020-01")) == "422 frequencies_differ"
  })
}
