// Flags the splices whose factors no longer follow from their overlaps, because figures have
// changed. It never moves a factor.
import server/db { Tx }
import ./code { Code }
import ./figures
import ./flags { Concern, Flag }
import ./link
import ./number { Number }
import ./overlaps { Totals }
import ./period { Period, Span }
import ./series
import ./splice_records { Splice }
import ./vintages { Vintage }

// Checks each splice that was made from this series, directly or not, once a vintage has been
// saved. `changed` has all the periods in which that may have changed the series.
pub fn check(edit tx: Tx, code: Code, take changed: Set<Period>, vintage: Vintage) -> List<Flag> {
  var raised = List<Flag>(), input = copy code
  while series.find(edit tx, input)?.joined_into is some(joined) {
    splice = splice_records.find(edit tx, joined) else panic("a joined series has a splice")
    if splice.overlap is some(overlap) and overlap.periods.any(period => changed.has(period)) {
      if check_splice(edit tx, splice, overlap.periods, vintage) is some(flag) { raised.push(flag) }

      // Where the successor still has the overlap it wins, so the old series' changes go no
      // further.
      if input == splice.older {
        span = Span.covering(overlap.periods)
        changed = changed.difference(figures.periods_of(edit tx, splice.successor, span))
      }
    }

    input = joined
  }

  raised
}

fn check_splice(edit tx: Tx, splice: Splice, periods: [Period], vintage: Vintage) -> Flag? {
  // It compares the totals from just before the vintage with its own, and raises what it finds.
  claim if succeeds {
    any overlaps.totals_at(_, first, first_periods, earlier) returned was {
      any overlaps.totals_at(_, second, second_periods, later) returned now {
        first == splice
          and second == splice
          and first_periods == periods
          and second_periods == periods
          and earlier == vintage - 1
          and later == vintage
          and any judge(code, factor, from, to) returned found {
            code == splice.code
              and factor == splice.factor
              and from == was
              and to == now
              and if found is some(concern) {
                any flags.raise_on_factor(_, raised) returned _ { raised == concern }
              } else {
                flags.raise_on_factor never called
              }
          }
      }
    }
  }

  before = overlaps.totals_at(edit tx, splice, periods, vintage - 1)
  after = overlaps.totals_at(edit tx, splice, periods, vintage)
  flags.raise_on_factor(edit tx, try judge(splice.code, splice.factor, before, after))
}

// Totals that aren't known count as changed, and as giving no factor.
fn judge(splice: Code, factor: Number, before: Totals?, after: Totals?) -> Concern? {
  require factor.is_positive()

  // It's flagged unless the totals are known to be as they were, or to give the factor.
  claim (result is none) == (after is some(now) and (before == now or now.gives(factor.fraction())))
  claim if result is some(concern) { concern.splice == splice and concern.kind == :stale_factor }

  // The multiple takes the factor to the one that the totals give, if they give any.
  claim if result is some(concern) {
    match concern.multiply_by {
      some(multiple) =>
        after is some(now) and now.gives(factor.fraction().times(multiple.fraction()))
      none => not (after is some(now) and now.is_whole() and now.sums.has_factor())
    }
  }

  // A factor never loses one of its figures unnoticed, whatever the rest of them add up to.
  claim if before is some(was) and was.is_whole() and after is some(now) and not now.is_whole() {
    result is not none
  }

  stale = flags.on_factor(splice, :stale_factor)
  now = after else return stale
  if before == now { return none }
  if not now.is_whole() { return stale }
  due = now.sums.factor() else return stale
  proof link.gives_one_factor(now.sums, due.fraction(), factor.fraction())
  if due.compare(factor) == 0 { return none }

  multiple = due.over(factor) else panic("a factor is positive")
  flags.on_factor(splice, :stale_factor, multiple)
}
