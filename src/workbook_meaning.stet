// What it means for a workbook, and the values that it shows, to be right. None of this is built.
part of workbook

spec fn reading_in(columns: Map<Code, Column>, code: Code, period: Period) -> Reading? {
  :read(readings) = try columns.get(code) else return none
  readings.get(period)
}

spec fn observation_in(columns: Map<Code, Column>, code: Code, period: Period) -> Figure? {
  found = try reading_in(columns, code, period)
  is_own = found.source == code and found.conversions.is_empty()
  if is_own and found.value == found.observed.value { found.observed } else { none }
}

pub spec fn Workbook.has(self, code: Code) -> Bool { @columns.has(code) }

pub spec fn Workbook.reading(self, code: Code, period: Period) -> Reading? {
  reading_in(@columns, code, period)
}

pub spec fn Workbook.observation(self, code: Code, period: Period) -> Figure? {
  observation_in(@columns, code, period)
}

// Whether it has all of the earlier one's series, unchanged.
pub spec fn Workbook.extends(self, earlier: Workbook) -> Bool {
  every code: Code {
    if earlier.has(code) { identical(@columns.get(code), earlier.columns.get(code)) }
  }
}

pub spec fn Workbook.has_original(self, code: Code, observations: Map<Period, Figure>) -> Bool {
  @has(code) and every period: Period {
    @observation(code, period) == observations.get(period)
      and @amount(Cell { series: code, period }) == observations.get(period)?.value
  }
}

// The successor's reading wins, and the older series' fills in with one more conversion.
pub spec fn Workbook.has_joined(
  self,
  code: Code,
  older: Code,
  successor: Code,
  conversion: Conversion,
) -> Bool {
  @has(code) and @has(older) and @has(successor) and every period: Period {
    match (@reading(older, period), @reading(successor, period)) {
      (_, some(winner)) => @reading(code, period) == winner
      (some(filler), none) => @reading(code, period) is some(filled)
        and filled.source == filler.source
        and filled.observed == filler.observed
        and filled.conversions == filler.conversions + [conversion]
      (none, none) => @amount(Cell { series: code, period }) is none
    }
  }
}

spec fn meaning_in(columns: Map<Code, Column>, formula: Expression, period: Period) -> Fraction? {
  formula.meaning(InputsAt { columns, period })
}

// In every period, it has just the value that its expression has.
pub spec fn Workbook.has_formula(self, code: Code, formula: Expression) -> Bool {
  @columns.get(code) is some(:computed(column))
    and every input: Reference { column.references.has(input) == formula.mentions(input) }
    and every input: Reference {
      if formula.mentions(input) { @has(input.series) }
    }
    and every period: Period {
      fractions.agree(
        number.fraction_of(@amount(Cell { series: code, period })),
        meaning_in(@columns, formula, period),
      )
    }
}

pub spec fn Workbook.follows(self, each: Defined) -> Bool {
  match each.definition {
    :original => @has(each.code)
    :joined(older, successor, factor, vintage) =>
      @has_joined(each.code, older, successor, Conversion { splice: each.code, factor, vintage })
    :formula(formula) => @has_formula(each.code, formula)
  }
}

// Whether the two have the same value from the same source, for a series, in the span and for
// `back` periods before it.
pub spec fn Workbook.agrees_with(self, other: Workbook, code: Code, span: Span, back: Int) -> Bool {
  every period: Period {
    if span.has_within(period, back) { @agrees_at(other, Cell { series: code, period }) }
  }
}

spec fn Workbook.agrees_at(self, other: Workbook, cell: Cell) -> Bool {
  fractions.agree(number.fraction_of(@amount(cell)), number.fraction_of(other.amount(cell)))
    and match (@reading(cell.series, cell.period), other.reading(cell.series, cell.period)) {
      (some(ours), some(theirs)) => ours.source == theirs.source
        and ours.observed == theirs.observed
        and ours.conversions == theirs.conversions
      (none, none) => true
      else => false
    }
}

spec fn Observed.tells(self, figure: Figure) -> Bool {
  @value == figure.value and match figure.revised {
    some(revised) => @vintage == revised.vintage and @first_value == revised.first_value
    none => @vintage is none and @first_value is none
  }
}

// Whether this is the series' value for that period, with its true origin.
pub spec fn Workbook.shows(self, value: Value) -> Bool {
  @amount(Cell { series: value.series, period: value.period }) == value.exact
    and match value.origin {
      :observation(origin) => @reading(value.series, value.period) is some(found)
        and found.source == origin.series
        and found.conversions == origin.conversions
        and @observation(origin.series, value.period) is some(figure)
        and origin.tells(figure)
        and reading.is_explained_by(value.exact, origin.value, origin.conversions)
      :formula(origin) => @columns.get(value.series) is some(:computed(column))
        and origin.expression == column.text
        and origin.inputs.size == column.references.size
        and every at, input in origin.inputs {
          cell_of(column.references[at], value.period) == input
        }
    }
}

// Whether these are the series' values in the span: each is true, they're in order,
// and none is there twice or left out.
pub spec fn Workbook.lists(self, values: [Value], code: Code, span: Span) -> Bool {
  every value in values {
    value.series == code and span.has(value.period) and @shows(value)
  }
    and every at in 1..values.size { values[at - 1].period.index < values[at].period.index }
    and every period: Period {
      if span.has(period) and @amount(Cell { series: code, period }) is not none {
        any value in values { value.period == period }
      }
    }
}

// ## What follows

pub proof fn formula_is_kept(earlier: Workbook, later: Workbook, code: Code, formula: Expression) {
  require earlier.has_formula(code, formula), later.extends(earlier)
  claim later.has_formula(code, formula)

  prove every period: Period {
    meaning_in(earlier.columns, formula, period) == meaning_in(later.columns, formula, period)
  } by {
    expression.same_inputs(
      formula,
      InputsAt { columns: earlier.columns, period },
      InputsAt { columns: later.columns, period },
    )
  }
}

// What the workbook's claims come to, for a reader of a joined series.
pub proof fn successor_is_shown(
  book: Workbook,
  older: Code,
  successor: Code,
  conversion: Conversion,
  value: Value,
) {
  require book.has_joined(value.series, older, successor, conversion), book.shows(value)
  claim if book.reading(successor, value.period) is some(winner) { value.exact == winner.value }
  claim if book.reading(successor, value.period) is none {
    book.reading(older, value.period) is some(filler)
      and value.origin is :observation(origin)
      and origin.tells(filler.observed)
      and origin.conversions == filler.conversions + [conversion]
  }
}

// Two workbooks that agree on a series' inputs agree on the series.
pub proof fn agreement_carries_on(
  part: Workbook,
  whole: Workbook,
  each: Defined,
  span: Span,
  back: Int,
) {
  require part.follows(each), whole.follows(each)
  require every input: Reference {
    if each.definition.reads(input) {
      part.agrees_with(whole, input.series, span, back + input.lag)
    }
  }

  claim each.definition is :original or part.agrees_with(whole, each.code, span, back)

  if each.definition is :joined(older, successor, _, _) {
    prove each.definition.reads(Reference { series: older, lag: 0 })
    prove each.definition.reads(Reference { series: successor, lag: 0 })
    prove every period: Period {
      if span.has_within(period, back) { part.agrees_at(whole, Cell { series: each.code, period }) }
    } by {
      if (part.reading(each.code, period), whole.reading(each.code, period))
          is (some(ours), some(theirs)) {
        reading.same_origin(ours, theirs)
      }
    }
  }

  if each.definition is :formula(formula) {
    prove every period: Period {
      if span.has_within(period, back) { part.agrees_at(whole, Cell { series: each.code, period }) }
    } by {
      cell = Cell { series: each.code, period }

      expression.equal_inputs(
        formula,
        InputsAt { columns: part.columns, period },
        InputsAt { columns: whole.columns, period },
      )
      (ours, theirs) =
        (meaning_in(part.columns, formula, period), meaning_in(whole.columns, formula, period))
      fractions.agree_in_turn(number.fraction_of(part.amount(cell)), ours, theirs)
      fractions.agree_in_turn(
        number.fraction_of(part.amount(cell)),
        theirs,
        number.fraction_of(whole.amount(cell)),
      )
    }
  }
}
