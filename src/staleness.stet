// Flags the splices whose factors don't follow from their figures, because those have changed or
// the factor was stated. It never moves a factor.
import server/db { Tx }
import ./code { Code }
import ./flags { Concern, Flag }
import ./fractions { Fraction }
import ./link { Overlap, Side }
import ./number { Number }
import ./observations
import ./period { Period, Span }
import ./series
import ./splice_records { Splice }
import ./splices
import ./values
import ./vintages { Vintage }

// Checks each splice that was made from this series, directly or not, once a vintage has been
// saved. `changed` has all the periods in which that may have changed the series.
pub fn check(edit tx: Tx, code: Code, take changed: Set<Period>, vintage: Vintage) -> List<Flag> {
  var raised = List<Flag>(), input = copy code
  while series.find(edit tx, input)?.joined_into is some(joined) {
    splice = splice_records.find(edit tx, joined) else panic("a joined series has a splice")
    if splice.overlap is some(overlap) and overlap.periods.any(period => changed.has(period)) {
      if check_splice(edit tx, splice, overlap.periods, vintage) is some(flag) { raised.push(flag) }

      // Where the successor still has the overlap it wins, so the old series' changes go no
      // further.
      if input == splice.older {
        span = Span.covering(overlap.periods)
        changed = changed.difference(observations.periods_of(edit tx, splice.successor, span))
      }
    }

    input = joined
  }

  raised
}

fn check_splice(edit tx: Tx, splice: Splice, periods: [Period], vintage: Vintage) -> Flag? {
  // It compares the totals from just before the vintage with its own, and raises what it finds.
  claim if succeeds {
    any totals_at(_, first, first_periods, earlier) returned was {
      any totals_at(_, second, second_periods, later) returned now {
        first == splice
          and second == splice
          and first_periods == periods
          and second_periods == periods
          and earlier == vintage - 1
          and later == vintage
          and any judge(code, factor, from, to) returned found {
            code == splice.code
              and factor == splice.factor
              and from == was
              and to == now
              and if found is some(concern) {
                any flags.raise_on_factor(_, raised) returned _ { raised == concern }
              } else {
                flags.raise_on_factor never called
              }
          }
      }
    }
  }

  before = totals_at(edit tx, splice, periods, vintage - 1)
  after = totals_at(edit tx, splice, periods, vintage)
  flags.raise_on_factor(edit tx, try judge(splice.code, splice.factor, before, after))
}

// A withdrawal can leave either series with gaps in the recorded overlap. A relink over that would
// be refused, so such totals give no factor.
data Totals { sums: Overlap, old_gaps: List<Period>, successor_gaps: List<Period> }

fn Totals.new(older: Side, successor: Side, periods: [Period]) -> Totals {
  claim result.is_whole()
    == periods.all(period => older.values.has(period) and successor.values.has(period))

  Totals {
    sums: link.totals(older, successor, periods),
    old_gaps: periods.filter(period => not older.values.has(period)),
    successor_gaps: periods.filter(period => not successor.values.has(period)),
  }
}

fn Totals.is_whole(self) -> Bool { @old_gaps.is_empty() and @successor_gaps.is_empty() }

spec fn Totals.gives(self, factor: Fraction) -> Bool { @is_whole() and @sums.gives(factor) }

// Returns none if they're too large to work out, which is no reason to refuse a new figure.
fn totals_at(edit tx: Tx, splice: Splice, periods: [Period], as_of: Vintage) -> Totals? {
  span = Span.covering(periods)
  {
    older = splices.side_in(edit tx, splice.older, span, as_of)
    successor = splices.side_in(edit tx, splice.successor, span, as_of)
    Totals(older, successor, periods)
  } catch e {
    if e.client_code() != "too_large" { fail e }
    none
  }
}

// Totals that aren't known count as changed, and as giving no factor.
fn judge(splice: Code, factor: Number, before: Totals?, after: Totals?) -> Concern? {
  require factor.is_positive()

  // It's flagged unless the totals are known to be as they were, or to give the factor.
  claim (result is none) == (after is some(now) and (before == now or now.gives(factor.fraction())))
  claim if result is some(concern) { concern.splice == splice and concern.kind == :stale_factor }

  // The multiple takes the factor to the one that the totals give, if they give any.
  claim if result is some(concern) {
    match concern.multiply_by {
      some(multiple) =>
        after is some(now) and now.gives(factor.fraction().times(multiple.fraction()))
      none => not (after is some(now) and now.is_whole() and now.sums.has_factor())
    }
  }

  // A factor never loses one of its figures unnoticed, whatever the rest of them add up to.
  claim if before is some(was) and was.is_whole() and after is some(now) and not now.is_whole() {
    result is not none
  }

  stale = flags.on_factor(splice, :stale_factor)
  now = after else return stale
  if before == now { return none }
  if not now.is_whole() { return stale }
  due = now.sums.factor() else return stale
  proof link.gives_one_factor(now.sums, due.fraction(), factor.fraction())
  if due.compare(factor) == 0 { return none }

  multiple = due.over(factor) else panic("a factor is positive")
  flags.on_factor(splice, :stale_factor, multiple)
}

// ## Stated factors

// Checks a splice that has just been made or relinked, if its factor was stated. That isn't
// checked again when figures change.
pub fn check_stated(edit tx: Tx, splice: Splice) -> Flag? {
  // It judges the latest totals of all the periods that were found to be shared, and raises what it
  // finds.
  claim if succeeds and splice.overlap is none {
    any shared_periods(_, asked) returned shared {
      asked == splice
        and (shared.is_empty() or any totals_at(_, of, periods, as_of) returned now {
          of == splice
            and periods == shared
            and as_of == vintages.latest
            and any doubt(code, factor, sums) returned found {
              code == splice.code
                and factor == splice.factor
                and sums == now?.sums
                and if found is some(concern) {
                  any flags.raise_on_factor(_, raised) returned _ { raised == concern }
                } else {
                  flags.raise_on_factor never called
                }
            }
        })
    }
  }

  if splice.overlap is not none { return none }

  shared = shared_periods(edit tx, splice)
  if shared.is_empty() { return none }
  sums = totals_at(edit tx, splice, shared, vintages.latest)?.sums
  flags.raise_on_factor(edit tx, try doubt(splice.code, splice.factor, sums))
}

// No value is worked out, so this can't be too large.
fn shared_periods(edit tx: Tx, splice: Splice) -> List<Period> {
  joined = series.get(edit tx, splice.code)
  all_time = joined.frequency.all_time()
  older = observations.periods_of(edit tx, splice.older, all_time)
  shared = older.intersection(observations.periods_of(edit tx, splice.successor, all_time))
  shared.keys().sorted_by(period => period.index)
}

// Whether the successor's total is within a tenth of what the factor makes of the old one.
spec fn is_borne_out(factor: Fraction, sums: Overlap) -> Bool {
  sums.successor_total.fraction().is_within_a_tenth_of(sums.old_total.fraction().times(factor))
}

// `sums` is none if they're too large to work out.
fn doubt(splice: Code, stated: Number, sums: Overlap?) -> Concern? {
  require stated.is_positive()

  // It's flagged unless the totals are known to give no factor, or to bear this one out.
  claim (result is none)
    == (sums is some(known) and (not known.has_factor() or is_borne_out(stated.fraction(), known)))
  claim if result is some(concern) {
    concern.splice == splice and concern.kind == :doubtful_factor
  }

  // The multiple takes the stated factor to the one that the totals give, if they're known.
  claim if result is some(concern) {
    match concern.multiply_by {
      some(multiple) =>
        sums is some(known) and known.gives(stated.fraction().times(multiple.fraction()))
      none => sums is none
    }
  }

  known = sums else return flags.on_factor(splice, :doubtful_factor)
  due = try known.factor()
  multiple = due.over(stated) else panic("a factor is positive")
  tenths = multiple.times(Number(10))
  proof {
    converted = known.old_total.fraction().times(stated.fraction())
    link.gives_one_factor(known, due.fraction(), stated.fraction().times(multiple.fraction()))
    fractions.near_in_tenths(
      known.successor_total.fraction(),
      converted,
      multiple.fraction(),
      tenths.fraction(),
    )
  }

  if tenths.compare(Number(9)) >= 0 and tenths.compare(Number(11)) <= 0 { return none }
  flags.on_factor(splice, :doubtful_factor, multiple)
}
