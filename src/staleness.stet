// Flags the splices whose factors no longer follow from their figures. It never moves a factor.
import server/db { Tx }
import ./code { Code }
import ./flags { Concern, Flag }
import ./link { Overlap, Side }
import ./number { Number }
import ./period { Period, Span }
import ./series
import ./splices { Splice }
import ./values
import ./vintages { Vintage }

// Checks each splice that was made from this series, directly or not, once a vintage has been
// saved. `changed` has all the periods in which that may have changed the series.
pub fn check(edit tx: Tx, code: Code, take changed: Set<Period>, vintage: Vintage) -> List<Flag> {
  var raised = List<Flag>(), input = copy code
  while series.find(edit tx, input)?.joined_into is some(joined) {
    splice = splices.find(edit tx, joined) else panic("a joined series has a splice")
    if splice.overlap is some(overlap) and overlap.periods.any(period => changed.has(period)) {
      if check_splice(edit tx, splice, overlap.periods, vintage) is some(flag) { raised.push(flag) }

      // The successor wins in the overlap, so the old series' changes there go no further.
      if input == splice.older { changed = changed.difference(Set.of(overlap.periods)) }
    }

    input = joined
  }

  raised
}

fn check_splice(edit tx: Tx, splice: Splice, periods: [Period], vintage: Vintage) -> Flag? {
  before = totals_at(edit tx, splice, periods, vintage - 1)
  after = totals_at(edit tx, splice, periods, vintage)
  flags.raise_on_factor(edit tx, try judge(splice.code, splice.factor, before, after))
}

// Returns none if they're too large to work out, which is no reason to refuse a new figure.
fn totals_at(edit tx: Tx, splice: Splice, periods: [Period], as_of: Vintage) -> Overlap? {
  span = Span.covering(periods)
  {
    older = splices.side_in(edit tx, splice.older, span, as_of)
    successor = splices.side_in(edit tx, splice.successor, span, as_of)
    link.totals(older, successor, periods)
  } catch e {
    if e.client_code() != "too_large" { fail e }
    none
  }
}

// Totals that aren't known count as changed, and as giving no factor.
fn judge(splice: Code, factor: Number, before: Overlap?, after: Overlap?) -> Concern? {
  due = after?.factor()
  if due == factor or (after is not none and after == before) { return none }
  Concern { splice, kind: :stale_factor, place: splice, multiply_by: due?.over(factor) }
}
