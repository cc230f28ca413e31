// Reads the two sides of a splice: the periods that each has, their values and their totals.
import server/db { Tx }
import ./code { Code }
import ./figures
import ./fractions { Fraction }
import ./link { Overlap, Side }
import ./period { Period, Span }
import ./series
import ./splice_records { Splice }
import ./values
import ./vintages { Vintage }

pub fn shared_periods(edit tx: Tx, splice: Splice) -> List<Period> {
  (older, successor) = periods_of_sides(edit tx, splice)
  older.intersection(successor).keys().sorted_by(period => period.index)
}

// The periods that the old series fills, which are the only ones that the factor moves.
pub fn converted_periods(edit tx: Tx, splice: Splice) -> Set<Period> {
  (older, successor) = periods_of_sides(edit tx, splice)
  older.difference(successor)
}

// No value is worked out, so this can't be too large.
fn periods_of_sides(edit tx: Tx, splice: Splice) -> (Set<Period>, Set<Period>) {
  all_time = series.get(edit tx, splice.code).frequency.all_time()
  older = figures.periods_of(edit tx, splice.older, all_time)
  (older, figures.periods_of(edit tx, splice.successor, all_time))
}

pub fn side_in(edit tx: Tx, code: Code, span: Span, as_of: Vintage) -> Side {
  Side {
    frequency: span.frequency(),
    values: values.load(edit tx, [code], span, as_of).amounts(code),
  }
}

// A withdrawal can leave either series with gaps in the recorded overlap. A relink over that would
// be refused, so such totals give no factor.
pub data Totals { sums: Overlap, old_gaps: List<Period>, successor_gaps: List<Period> }

fn Totals.new(older: Side, successor: Side, periods: [Period]) -> Totals {
  claim result.is_whole()
    == periods.all(period => older.values.has(period) and successor.values.has(period))

  Totals {
    sums: link.totals(older, successor, periods),
    old_gaps: periods.filter(period => not older.values.has(period)),
    successor_gaps: periods.filter(period => not successor.values.has(period)),
  }
}

pub fn Totals.is_whole(self) -> Bool { @old_gaps.is_empty() and @successor_gaps.is_empty() }

pub spec fn Totals.gives(self, factor: Fraction) -> Bool { @is_whole() and @sums.gives(factor) }

// Returns none if they're too large to work out, which is no reason to refuse a new figure.
pub fn totals_at(edit tx: Tx, splice: Splice, periods: [Period], as_of: Vintage) -> Totals? {
  span = Span.covering(periods)
  {
    older = side_in(edit tx, splice.older, span, as_of)
    successor = side_in(edit tx, splice.successor, span, as_of)
    Totals(older, successor, periods)
  } catch e {
    if e.client_code() != "too_large" { fail e }
    none
  }
}
