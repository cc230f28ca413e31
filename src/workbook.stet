// Works out the values of series from their definitions, and explains each of them.
import graph
import json { Json }
import ./budget { Budget }
import ./code { Code }
import ./definitions { Defined }
import ./expression { Expression, Inputs, Reference }
import ./fractions { Fraction }
import ./number { Number }
import ./period { Period, Span }
import ./reading { Conversion, Reading, Readings }

const shown_places = 6

// `value` is `exact`, rounded for showing.
pub data Value { series: Code, period: Period, value: Text, exact: Number, origin: Origin }
pub Value is Json

pub type Origin = observation(Observed) | formula(Computed)
pub Origin is Json { tag = :member("type") }

pub data Observed { series: Code, value: Number, conversions: List<Conversion> }
pub data Computed { expression: Text, inputs: List<Cell> }
pub data Cell { series: Code, period: Period }

type Column = read(Readings) | computed(Formula)
type Formula { text: Text, references: List<Reference>, results: Map<Period, Number> }

// A series has to be added after all of those that it reads.
pub type Workbook { columns: Map<Code, Column> = Map(), budget: Budget = Budget() }
  // A reading's source really has that observation, for that period.
  claim every code: Code {
    every period: Period {
      if reading_in(@columns, code, period) is some(found) {
        observation_in(@columns, found.source, period) == found.observed
      }
    }
  }

spec fn reading_in(columns: Map<Code, Column>, code: Code, period: Period) -> Reading? {
  :read(readings) = try columns.get(code) else return none
  readings.get(period)
}

spec fn observation_in(columns: Map<Code, Column>, code: Code, period: Period) -> Number? {
  found = try reading_in(columns, code, period)
  if found.source == code and found.conversions.is_empty() { found.value } else { none }
}

pub spec fn Workbook.has(self, code: Code) -> Bool { @columns.has(code) }

pub spec fn Workbook.reading(self, code: Code, period: Period) -> Reading? {
  reading_in(@columns, code, period)
}

pub spec fn Workbook.observation(self, code: Code, period: Period) -> Number? {
  observation_in(@columns, code, period)
}

// Whether it has all of the earlier one's series, unchanged.
pub spec fn Workbook.extends(self, earlier: Workbook) -> Bool {
  every code: Code {
    if earlier.has(code) { identical(@columns.get(code), earlier.columns.get(code)) }
  }
}

pub spec fn Workbook.has_original(self, code: Code, observations: Map<Period, Number>) -> Bool {
  @has(code) and every period: Period {
    @observation(code, period) == observations.get(period)
      and @amount(Cell { series: code, period }) == observations.get(period)
  }
}

// The successor's reading wins, and the older series' fills in with one more conversion.
pub spec fn Workbook.has_joined(
  self,
  code: Code,
  older: Code,
  successor: Code,
  factor: Number,
) -> Bool {
  @has(code) and @has(older) and @has(successor) and every period: Period {
    match (@reading(older, period), @reading(successor, period)) {
      (_, some(winner)) => @reading(code, period) == winner
      (some(filler), none) => @reading(code, period) is some(filled)
        and filled.source == filler.source
        and filled.observed == filler.observed
        and filled.conversions == filler.conversions + [Conversion { splice: code, factor }]
      (none, none) => @amount(Cell { series: code, period }) is none
    }
  }
}

// In every period, it has just the value that its expression has.
pub spec fn Workbook.has_formula(self, code: Code, formula: Expression) -> Bool {
  @columns.get(code) is some(:computed(column))
    and every input: Reference { column.references.has(input) == formula.mentions(input) }
    and every input: Reference {
      if formula.mentions(input) { @has(input.series) }
    }
    and every period: Period {
      fractions.agree(
        number.fraction_of(@amount(Cell { series: code, period })),
        meaning_in(@columns, formula, period),
      )
    }
}

pub spec fn Workbook.follows(self, each: Defined) -> Bool {
  match each.definition {
    :original => @has(each.code)
    :joined(older, successor, factor) => @has_joined(each.code, older, successor, factor)
    :formula(formula) => @has_formula(each.code, formula)
  }
}

// Whether the two have the same value from the same source, for a series, in the span and for
// `back` periods before it.
pub spec fn Workbook.agrees_with(self, other: Workbook, code: Code, span: Span, back: Int) -> Bool {
  every period: Period {
    if span.has_within(period, back) { @agrees_at(other, Cell { series: code, period }) }
  }
}

spec fn Workbook.agrees_at(self, other: Workbook, cell: Cell) -> Bool {
  fractions.agree(number.fraction_of(@amount(cell)), number.fraction_of(other.amount(cell)))
    and match (@reading(cell.series, cell.period), other.reading(cell.series, cell.period)) {
      (some(ours), some(theirs)) => ours.source == theirs.source
        and ours.observed == theirs.observed
        and ours.conversions == theirs.conversions
      (none, none) => true
      else => false
    }
}

pub proof fn agreement_carries_on(
  part: Workbook,
  whole: Workbook,
  each: Defined,
  span: Span,
  back: Int,
) {
  require part.follows(each), whole.follows(each)
  require every input: Reference {
    if each.definition.reads(input) {
      part.agrees_with(whole, input.series, span, back + input.lag)
    }
  }

  claim each.definition is :original or part.agrees_with(whole, each.code, span, back)

  if each.definition is :joined(older, successor, _) {
    prove each.definition.reads(Reference { series: older, lag: 0 })
    prove each.definition.reads(Reference { series: successor, lag: 0 })
    prove every period: Period {
      if span.has_within(period, back) { part.agrees_at(whole, Cell { series: each.code, period }) }
    } by {
      prove part.agrees_at(whole, Cell { series: older, period })
      prove part.agrees_at(whole, Cell { series: successor, period })
      if (part.reading(each.code, period), whole.reading(each.code, period))
          is (some(ours), some(theirs)) {
        reading.same_origin(ours, theirs)
      }
    }
  }

  if each.definition is :formula(formula) {
    prove every period: Period {
      if span.has_within(period, back) { part.agrees_at(whole, Cell { series: each.code, period }) }
    } by {
      cell = Cell { series: each.code, period }
      prove every input: Reference {
        if formula.mentions(input) and cell_of(input, period) is some(read) {
          part.agrees_at(whole, read)
        }
      }

      expression.equal_inputs(
        formula,
        InputsAt { columns: part.columns, period },
        InputsAt { columns: whole.columns, period },
      )
      (ours, theirs) =
        (meaning_in(part.columns, formula, period), meaning_in(whole.columns, formula, period))
      fractions.agree_in_turn(number.fraction_of(part.amount(cell)), ours, theirs)
      fractions.agree_in_turn(
        number.fraction_of(part.amount(cell)),
        theirs,
        number.fraction_of(whole.amount(cell)),
      )
    }
  }
}

// Whether this is the series' value for that period, with its true origin.
pub spec fn Workbook.shows(self, value: Value) -> Bool {
  @amount(Cell { series: value.series, period: value.period }) == value.exact
    and match value.origin {
      :observation(origin) => @reading(value.series, value.period) is some(found)
        and found.source == origin.series
        and found.conversions == origin.conversions
        and @observation(origin.series, value.period) == origin.value
        and reading.is_explained_by(value.exact, origin.value, origin.conversions)
      :formula(origin) => @columns.get(value.series) is some(:computed(column))
        and origin.expression == column.text
        and origin.inputs.size == column.references.size
        and every at, input in origin.inputs {
          cell_of(column.references[at], value.period) == input
        }
    }
}

// Whether these are the series' values in the span: each is true, and none is left out.
pub spec fn Workbook.lists(self, values: [Value], code: Code, span: Span) -> Bool {
  every value in values {
    value.series == code and span.has(value.period) and @shows(value)
  }
    and every period: Period {
      if span.has(period) and @amount(Cell { series: code, period }) is not none {
        any value in values { value.period == period }
      }
    }
}

pub proof fn formula_is_kept(earlier: Workbook, later: Workbook, code: Code, formula: Expression) {
  require earlier.has_formula(code, formula), later.extends(earlier)
  claim later.has_formula(code, formula)

  prove every period: Period {
    meaning_in(earlier.columns, formula, period) == meaning_in(later.columns, formula, period)
  } by {
    expression.same_inputs(
      formula,
      InputsAt { columns: earlier.columns, period },
      InputsAt { columns: later.columns, period },
    )
  }
}

// What the claims below come to, for a reader of a joined series.
pub proof fn successor_is_shown(
  book: Workbook,
  older: Code,
  successor: Code,
  factor: Number,
  value: Value,
) {
  require book.has_joined(value.series, older, successor, factor), book.shows(value)
  claim if book.reading(successor, value.period) is some(winner) { value.exact == winner.value }
  claim if book.reading(successor, value.period) is none {
    book.reading(older, value.period) is some(filler)
      and value.origin is :observation(origin)
      and origin.value == filler.observed
      and origin.conversions == filler.conversions + [Conversion { splice: value.series, factor }]
  }
}

pub fn Workbook.new() -> Workbook { Workbook {} }

pub fn Workbook.add_original(edit self, code: Code, observations: Map<Period, Number>) {
  require not @columns.has(code)
  claim if succeeds { @extends(old self) and @has_original(code, observations) }

  @budget.spend_on_items(observations.size)
  var readings: Readings = Map()
  for period, value in observations {
    invariant every done: Period {
      readings.has(done) == (observations.has(done) and not _rest.has(done))
    }

    invariant every done, each in readings {
      observations.get(done) == each.value
        and each.observed == each.value
        and each.source == code
        and each.conversions.is_empty()
    }

    readings[period] = Reading(code, value)
  }

  @columns[code] = :read(readings)
}

pub fn Workbook.add_joined(edit self, code: Code, older: Code, successor: Code, factor: Number) {
  require not @columns.has(code)
  claim if succeeds {
    @extends(old self) and @has_joined(code, older, successor, factor)
  }

  conversion = Conversion { splice: code, factor }
  (:read(first), :read(second)) =
    (@columns[older], @columns[successor]) else panic("a formula is never spliced")
  for _, each in first {
    @budget.spend_on_reading(each)
    @budget.spend_on_number(factor)
  }

  for _, each in second { @budget.spend_on_reading(each) }

  joined = reading.join(first, second, conversion)
  @columns[code] = :read(joined)
}

pub fn Workbook.add_formula(edit self, code: Code, formula: Expression) {
  require not @columns.has(code)
  claim if succeeds { @extends(old self) and @has_formula(code, formula) }

  references = formula.references()
  first = references.first() else panic("a formula reads a series")
  if not references.all(input => @columns.has(input.series)) { panic("its inputs come first") }

  // It can only have a value where its first input does.
  var results = Map<Period, Number>()
  candidates = @columns[first.series].periods()
  for at, earlier in candidates {
    invariant every period, value in results {
      fractions.agree(value.fraction(), meaning_in(@columns, formula, period))
    }

    invariant every done in candidates[..at] {
      if done.plus(first.lag) is some(period) {
        results.has(period) or meaning_in(@columns, formula, period) is none
      }
    }

    period = earlier.plus(first.lag) else continue
    results[period] =
      formula.evaluate(edit @budget, InputsAt { columns: @columns, period }) else continue
    @budget.spend_on_items(1)
  }

  spec before = @columns
  prove every period: Period {
    results.has(period) or meaning_in(before, formula, period) is none
  } by {
    if (InputsAt { columns: before, period }).look_up(first) is none {
      expression.needs_its_inputs(formula, InputsAt { columns: before, period }, first)
    }

    if cell_of(first, period) is some(cell) { prove cell.period.plus(first.lag) == period }
  }

  @columns[code] = :computed(Formula { text: "{formula}", references, results })
  prove every period: Period {
    meaning_in(before, formula, period) == meaning_in(@columns, formula, period)
  } by {
    expression.same_inputs(
      formula,
      InputsAt { columns: before, period },
      InputsAt { columns: @columns, period },
    )
  }
}

type InputsAt { columns: read Map<Code, Column>, period: Period }

InputsAt is Inputs {
  fn look_up(self, reference: Reference) -> Number? {
    cell = try cell_of(reference, @period)
    (try @columns.get(cell.series)).amount(cell.period)
  }
}

spec fn meaning_in(columns: Map<Code, Column>, formula: Expression, period: Period) -> Fraction? {
  formula.meaning(InputsAt { columns, period })
}

fn Column.periods(self) -> List<Period> {
  match self {
    :read(readings) => readings.keys()
    :computed(formula) => formula.results.keys()
  }
}

fn cell_of(reference: Reference, period: Period) -> Cell? {
  claim if result is some(cell) {
    cell.series == reference.series
      and cell.period.frequency == period.frequency
      and cell.period.index == period.index - reference.lag
  }

  claim (result is none) == (period.index - reference.lag < 1000 * period.frequency.per_year)

  Cell { series: reference.series, period: try period.plus(-reference.lag) }
}

fn Column.amount(self, period: Period) -> Number? {
  match self {
    :read(readings) => (try readings.get(period)).value
    :computed(formula) => formula.results.get(period)
  }
}

// It can't panic, so that claims can call it. Its callers check that the series has been added.
fn Workbook.amount(self, cell: Cell) -> Number? {
  (try @columns.get(cell.series)).amount(cell.period)
}

pub fn Workbook.amounts(self, code: Code) -> Map<Period, Number> {
  claim every period: Period { result.get(period) == @amount(Cell { series: code, period }) }

  Map.of(@columns[code].periods(), period => {
    (period, @amount(Cell { series: code, period }) else panic("the period has a value"))
  })
}

// The cells that a cell's value was worked out from.
fn Workbook.inputs(self, cell: Cell) -> List<Cell> {
  :computed(formula) = @columns[cell.series] else return []
  formula.references.map(input => cell_of(input, cell.period) else panic("it was read"))
}

fn Workbook.value(edit self, cell: Cell) -> Value? {
  claim identical(@columns, old @columns)
  claim if succeeds { (result is none) == (@amount(cell) is none) }
  claim if succeeds and result is some(value) {
    value.series == cell.series and value.period == cell.period and @shows(value)
  }

  exact = try @columns[cell.series].amount(cell.period)
  @budget.spend_on_showing()
  origin: Origin = match @columns[cell.series] {
    :read(readings) => {
      found = readings[cell.period]
      @budget.spend_on_reading(found)
      :observation(Observed {
        series: found.source,
        value: found.observed,
        conversions: found.conversions,
      })
    }
    :computed(formula) => {
      @budget.spend_on_items(1 + formula.references.size)
      @budget.spend_on_number(exact)
      @budget.spend_on_text(formula.text)
      :formula(Computed { expression: formula.text, inputs: @inputs(cell) })
    }
  }

  Value {
    series: cell.series,
    period: cell.period,
    value: exact.rounded(shown_places),
    exact,
    origin,
  }
}

// Every value that went into these, directly or not. It's a list and not a tree, which could repeat
// a value any number of times.
pub fn Workbook.workings(edit self, values: [Value]) -> List<Value> {
  claim identical(@columns, old @columns)
  claim if succeeds {
    every value in result { @shows(value) }
  }

  starts = values.flat_map(value => @inputs(Cell { series: value.series, period: value.period }))
  graph.reachable(starts, cell => @inputs(cell)).map(cell => @value(cell) else panic("it was read"))
}

pub fn Workbook.values(edit self, code: Code, span: Span) -> List<Value> {
  claim identical(@columns, old @columns)

  claim if succeeds { @lists(result, code, span) }

  // They're in order, and no period is there twice.
  claim if succeeds {
    every at in 1..result.size { result[at - 1].period.index < result[at].period.index }
  }

  var values = List<Value>()
  for index in span.from.index..span.to.index + 1 {
    invariant every value in values { value.period.index < index }

    period = Period { frequency: span.frequency(), index }
    values.push(@value(Cell { series: code, period }) else continue)
  }

  values
}
