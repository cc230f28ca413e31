// Decides whether two series can be spliced, and finds the factor that puts the older one on its
// successor's scale.
import json { Json }
import ./fractions { Fraction }
import ./number { Number }
import ./period { Frequency, Period, Span }

pub data Side { frequency: Frequency, values: Map<Period, Number> }

// Where the factor comes from. Only a stated one needs no overlap.
pub type Method =
  | whole_overlap
  | chosen_overlap(Span)
  | recorded_overlap(Set<Period>)
  | stated(Number)

pub data Overlap { periods: List<Period>, old_total: Number, successor_total: Number }
pub Overlap is Json

pub data Link { factor: Number, overlap: Overlap? }

pub type Refusal = frequencies_differ | no_overlap | gap_in_overlap(Period) | no_positive_factor

pub fn between(older: Side, successor: Side, method: Method) -> Link {
  claim (older.frequency != successor.frequency) == fails :frequencies_differ

  // An overlap is needed unless the factor is stated.
  claim if succeeds {
    match method {
      :stated(factor) => result.factor == factor and result.overlap is none
      :whole_overlap => result.overlap is some(used) and every period: Period {
        used.periods.has(period) == is_shared(older, successor, period)
      }
      :chosen_overlap(span) => result.overlap is some(used) and used.periods == span.periods()
      :recorded_overlap(periods) => result.overlap is some(used) and used.periods == periods.keys()
    }
  }

  claim if succeeds and result.overlap is some(used) {
    used.periods.size > 0 and every period in used.periods { is_shared(older, successor, period) }
  }

  // No period is counted twice.
  claim if succeeds and result.overlap is some(used) { used.periods.all_distinct(each => each) }

  // The totals are the sums of the two series' values in those periods.
  claim if succeeds and result.overlap is some(used) {
    used.old_total.equals(older.sum(used.periods))
      and used.successor_total.equals(successor.sum(used.periods))
  }

  // The factor takes the one total exactly to the other.
  claim if succeeds and result.overlap is some(used) {
    used.successor_total.is_ratio(
      used.old_total.top.value() * result.factor.top.value(),
      used.old_total.bottom.value() * result.factor.bottom.value(),
    )
  }

  // A splice never wipes out the old figures, or turns a rise into a fall.
  claim if succeeds { result.factor.top.value() > 0 }

  // Each refusal is true.
  claim if fails :no_positive_factor {
    match method {
      :stated(factor) => factor.top.value() <= 0
      :whole_overlap => not totals_agree(older, successor, shared_periods(older, successor))
      :chosen_overlap(span) => not totals_agree(older, successor, span.periods())
      :recorded_overlap(periods) => not totals_agree(older, successor, periods.keys())
    }
  }

  claim if fails :no_overlap {
    match method {
      :whole_overlap => every period: Period { not is_shared(older, successor, period) }
      :recorded_overlap(periods) => periods.is_empty()
      :chosen_overlap(_) | :stated(_) => false
    }
  }

  claim if fails :gap_in_overlap(period) {
    not is_shared(older, successor, period) and match method {
      :chosen_overlap(span) => span.has(period)
      :recorded_overlap(periods) => periods.has(period)
      :whole_overlap | :stated(_) => false
    }
  }

  if older.frequency != successor.frequency { fail Refusal.frequencies_differ }

  link = match method {
    :stated(factor) => Link { factor, overlap: none }
    :whole_overlap => by_totals(older, successor, shared_periods(older, successor))
    :chosen_overlap(span) => by_totals(older, successor, span.periods())
    :recorded_overlap(periods) => by_totals(older, successor, periods.keys())
  }

  if not link.factor.is_positive() { fail Refusal.no_positive_factor }
  link
}

spec fn totals_agree(older: Side, successor: Side, periods: [Period]) -> Bool {
  (first, second) = (older.sum(periods), successor.sum(periods))
  (first.top > 0 and second.top > 0) or (first.top < 0 and second.top < 0)
}

// This is what `total` is checked against, so neither may call the other.
spec fn Side.sum(self, periods: [Period]) -> Fraction {
  last = periods.last() else return fractions.whole(0)
  value = number.fraction_of(@values.get(last)) else fractions.whole(0)
  @sum(periods[..periods.size - 1]).plus(value)
}

fn is_shared(older: Side, successor: Side, period: Period) -> Bool {
  claim result
    == (older.values.get(period) is not none and successor.values.get(period) is not none)

  older.values.has(period) and successor.values.has(period)
}

fn shared_periods(older: Side, successor: Side) -> List<Period> {
  claim every period: Period { result.has(period) == is_shared(older, successor, period) }
  claim result.all_distinct(each => each)

  older.values.keys().filter(period => successor.values.has(period)).sorted_by(each => each.index)
}

// The ratio of the totals, unlike a mean of the periods' ratios, copes with a month of no arrivals.
fn by_totals(older: Side, successor: Side, periods: [Period]) -> Link {
  if periods.is_empty() { fail Refusal.no_overlap }
  if periods.first_where(period => not is_shared(older, successor, period)) is some(gap) {
    fail Refusal.gap_in_overlap(gap)
  }

  overlap = totals(older, successor, periods)
  proof fractions.equal_signs(overlap.old_total.fraction(), older.sum(periods))
  proof fractions.equal_signs(overlap.successor_total.fraction(), successor.sum(periods))
  Link { factor: overlap.factor() else fail Refusal.no_positive_factor, overlap }
}

// Each total is of those of the periods that its series has.
pub fn totals(older: Side, successor: Side, periods: [Period]) -> Overlap {
  claim result.periods == periods
  claim result.old_total.equals(older.sum(periods))
  claim result.successor_total.equals(successor.sum(periods))

  Overlap { periods, old_total: older.total(periods), successor_total: successor.total(periods) }
}

pub spec fn Overlap.has_factor(self) -> Bool {
  (first, second) = (@old_total.top.value(), @successor_total.top.value())
  (first > 0 and second > 0) or (first < 0 and second < 0)
}

// Whether this factor, and no other, takes the old total to the successor's.
pub spec fn Overlap.gives(self, factor: Fraction) -> Bool {
  @old_total.top.value() != 0 and @successor_total.equals(@old_total.fraction().times(factor))
}

pub proof fn gives_one_factor(overlap: Overlap, factor: Fraction, other: Fraction) {
  require overlap.gives(factor)
  claim overlap.gives(other) == factor.equals(other)

  (old_total, total) = (overlap.old_total.fraction(), overlap.successor_total.fraction())
  if factor.equals(other) {
    fractions.equal_products(old_total, factor, old_total, other)
  }

  if overlap.gives(other) { fractions.cancels(old_total, factor, other) }
}

// Returns none if the totals give no positive factor.
pub fn Overlap.factor(self) -> Number? {
  claim (result is not none) == @has_factor()
  claim if result is some(factor) { factor.top.value() > 0 and @gives(factor.fraction()) }

  ratio = try @successor_total.over(@old_total)
  if ratio.is_positive() { ratio } else { none }
}

fn Side.total(self, periods: [Period]) -> Number {
  claim result.equals(@sum(periods))

  var total = Number(0)
  for at, period in periods {
    // The steps below carry this over one more value.
    invariant total.equals(@sum(periods[..at]))

    value = @values.get(period) else continue
    spec (before, added) = (total.fraction(), value.fraction())
    total = total.plus(value)
    proof fractions.equal_sums(before, added, @sum(periods[..at]), added)
    proof fractions.equal_in_turn(
      total.fraction(),
      before.plus(added),
      @sum(periods[..at]).plus(added),
    )
  }

  total
}
