// Works out the values of series from their definitions, and explains each of them.
part workbook_meaning

import graph
import json { Json }
import ./budget { Budget }
import ./code { Code }
import ./definitions { Defined }
import ./expression { Expression, Inputs, Reference }
import ./fractions { Fraction }
import ./number { Number }
import ./period { Period, Span }
import ./reading { Conversion, Figure, Reading, Readings }
import ./vintages { Vintage }

const shown_places = 6

// `value` is `exact`, rounded for showing.
pub data Value { series: Code, period: Period, value: Text, exact: Number, origin: Origin }
pub Value is Json

pub type Origin = observation(Observed) | formula(Computed)
pub Origin is Json { tag = :member("type") }

// Only a figure that has been revised has a `vintage` and a `first_value`.
pub data Observed {
  series: Code,
  value: Number,
  vintage: Vintage?,
  first_value: Number?,
  conversions: List<Conversion>,
}

pub data Computed { expression: Text, inputs: List<Cell> }
pub data Cell { series: Code, period: Period }

type Column = read(Readings) | computed(Formula)
type Formula { text: Text, references: List<Reference>, results: Map<Period, Number> }

// A series has to be added after all of those that it reads.
pub type Workbook { columns: Map<Code, Column> = Map(), budget: Budget = Budget() }
  // A reading's source really has that observation, for that period.
  claim every code: Code {
    every period: Period {
      if reading_in(@columns, code, period) is some(found) {
        observation_in(@columns, found.source, period) == found.observed
      }
    }
  }

pub fn Workbook.new() -> Workbook { Workbook {} }

pub fn Workbook.add_original(edit self, code: Code, observations: Map<Period, Figure>) {
  require not @columns.has(code)
  claim if succeeds { @extends(old self) and @has_original(code, observations) }

  @budget.spend_on_items(observations.size)
  var readings: Readings = Map()
  for period, figure in observations {
    invariant every done: Period {
      readings.has(done) == (observations.has(done) and not _rest.has(done))
    }

    invariant every done, each in readings {
      observations.get(done) == each.observed
        and each.observed.value == each.value
        and each.source == code
        and each.conversions.is_empty()
    }

    readings[period] = Reading(code, figure)
  }

  @columns[code] = :read(readings)
}

pub fn Workbook.add_joined(
  edit self,
  code: Code,
  older: Code,
  successor: Code,
  conversion: Conversion,
) {
  require not @columns.has(code)
  claim if succeeds {
    @extends(old self) and @has_joined(code, older, successor, conversion)
  }

  (:read(first), :read(second)) =
    (@columns[older], @columns[successor]) else panic("a formula is never spliced")
  for _, each in first {
    @budget.spend_on_reading(each)
    @budget.spend_on_number(conversion.factor)
  }

  for _, each in second { @budget.spend_on_reading(each) }

  joined = reading.join(first, second, conversion)
  @columns[code] = :read(joined)
}

pub fn Workbook.add_formula(edit self, code: Code, formula: Expression) {
  require not @columns.has(code)
  claim if succeeds { @extends(old self) and @has_formula(code, formula) }

  references = formula.references()
  first = references.first() else panic("a formula reads a series")
  if not references.all(input => @columns.has(input.series)) { panic("its inputs come first") }

  // It can only have a value where its first input does.
  var results = Map<Period, Number>()
  candidates = @columns[first.series].periods()
  for at, earlier in candidates {
    invariant every period, value in results {
      fractions.agree(value.fraction(), meaning_in(@columns, formula, period))
    }

    invariant every done in candidates[..at] {
      if done.plus(first.lag) is some(period) {
        results.has(period) or meaning_in(@columns, formula, period) is none
      }
    }

    period = earlier.plus(first.lag) else continue
    results[period] =
      formula.evaluate(edit @budget, InputsAt { columns: @columns, period }) else continue
    @budget.spend_on_items(1)
  }

  spec before = @columns
  prove every period: Period {
    results.has(period) or meaning_in(before, formula, period) is none
  } by {
    if (InputsAt { columns: before, period }).look_up(first) is none {
      expression.needs_its_inputs(formula, InputsAt { columns: before, period }, first)
    }

    if cell_of(first, period) is some(cell) { prove cell.period.plus(first.lag) == period }
  }

  @columns[code] = :computed(Formula { text: "{formula}", references, results })
  prove every period: Period {
    meaning_in(before, formula, period) == meaning_in(@columns, formula, period)
  } by {
    expression.same_inputs(
      formula,
      InputsAt { columns: before, period },
      InputsAt { columns: @columns, period },
    )
  }
}

type InputsAt { columns: read Map<Code, Column>, period: Period }

InputsAt is Inputs {
  fn look_up(self, reference: Reference) -> Number? {
    // The claims about formulas call this too, so it's held to the meaning of a lag.
    claim every earlier: Period {
      if earlier.frequency == @period.frequency and earlier.index == @period.index - reference.lag {
        result == @columns.get(reference.series)?.amount(earlier)
      }
    }

    claim if cell_of(reference, @period) is none { result is none }

    cell = try cell_of(reference, @period)
    (try @columns.get(cell.series)).amount(cell.period)
  }
}

fn Column.periods(self) -> List<Period> {
  match self {
    :read(readings) => readings.keys()
    :computed(formula) => formula.results.keys()
  }
}

fn cell_of(reference: Reference, period: Period) -> Cell? {
  claim if result is some(cell) {
    cell.series == reference.series
      and cell.period.frequency == period.frequency
      and cell.period.index == period.index - reference.lag
  }

  claim (result is none) == (period.index - reference.lag < 1000 * period.frequency.per_year)

  Cell { series: reference.series, period: try period.plus(-reference.lag) }
}

fn Column.amount(self, period: Period) -> Number? {
  match self {
    :read(readings) => (try readings.get(period)).value
    :computed(formula) => formula.results.get(period)
  }
}

// It can't panic, so that claims can call it. Its callers check that the series has been added.
fn Workbook.amount(self, cell: Cell) -> Number? {
  (try @columns.get(cell.series)).amount(cell.period)
}

pub fn Workbook.amounts(self, code: Code) -> Map<Period, Number> {
  claim every period: Period { result.get(period) == @amount(Cell { series: code, period }) }

  Map.of(@columns[code].periods(), period => {
    (period, @amount(Cell { series: code, period }) else panic("the period has a value"))
  })
}

// The cells that a cell's value was worked out from.
fn Workbook.inputs(self, cell: Cell) -> List<Cell> {
  :computed(formula) = @columns[cell.series] else return []
  formula.references.map(input => cell_of(input, cell.period) else panic("it was read"))
}

fn Workbook.value(edit self, cell: Cell) -> Value? {
  claim identical(@columns, old @columns)
  claim if succeeds { (result is none) == (@amount(cell) is none) }
  claim if succeeds and result is some(value) {
    value.series == cell.series and value.period == cell.period and @shows(value)
  }

  exact = try @columns[cell.series].amount(cell.period)
  @budget.spend_on_showing()
  origin: Origin = match @columns[cell.series] {
    :read(readings) => {
      found = readings[cell.period]
      @budget.spend_on_reading(found)
      :observation(Observed {
        series: found.source,
        value: found.observed.value,
        vintage: found.observed.revised?.vintage,
        first_value: found.observed.revised?.first_value,
        conversions: found.conversions,
      })
    }
    :computed(formula) => {
      @budget.spend_on_items(1 + formula.references.size)
      @budget.spend_on_number(exact)
      @budget.spend_on_text(formula.text)
      :formula(Computed { expression: formula.text, inputs: @inputs(cell) })
    }
  }

  Value {
    series: cell.series,
    period: cell.period,
    value: exact.rounded(shown_places),
    exact,
    origin,
  }
}

// Every value that went into these, directly or not. It's a list and not a tree, which could repeat
// a value any number of times.
pub fn Workbook.workings(edit self, values: [Value]) -> List<Value> {
  claim identical(@columns, old @columns)
  claim if succeeds {
    every value in result { @shows(value) }
  }

  starts = values.flat_map(value => @inputs(Cell { series: value.series, period: value.period }))
  graph.reachable(starts, cell => @inputs(cell)).map(cell => @value(cell) else panic("it was read"))
}

pub fn Workbook.values(edit self, code: Code, span: Span) -> List<Value> {
  claim identical(@columns, old @columns)

  claim if succeeds { @lists(result, code, span) }

  var values = List<Value>()
  for index in span.from.index..span.to.index + 1 {
    invariant every value in values { value.period.index < index }

    period = Period { frequency: span.frequency(), index }
    values.push(@value(Cell { series: code, period }) else continue)
  }

  values
}
