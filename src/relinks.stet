// Gives a splice a new factor. The last one is kept, for the vintages before it.
import error
import json { Json }
import server/db { Tx }
import server/http
import server/row_ids
import server/verbs { Verbs }
import ./access { Economist }
import ./code { Code }
import ./definitions
import ./doubts
import ./flags { Flag }
import ./impact { Impact, Rescaling }
import ./link { Method }
import ./number { Number }
import ./overlaps
import ./period { Span }
import ./series
import ./splice_records { Splice }
import ./splices
import ./staleness
import ./suggestions
import ./vintages { Reason, Vintage }

pub fn add_routes(edit router: http.Router<Text>) {
  router.change("POST /splices/:code/relink", add_relink)
}

data Relink is Json { reason: Reason, overlap: Span? = none, factor: Number? = none }

fn Relink.method(self, last: Splice) -> Method {
  if splices.chosen_method(@overlap, @factor) is some(chosen) { return chosen }
  recorded = last.overlap
    else fail error.new(422, "the factor was stated, so it has no overlap", code: "overlap_missing")
  :recorded_overlap(Set.of(recorded.periods))
}

// A repeated request is shown the first reply, as a record of what the relink did.
data Outcome is Json { splice: Splice, vintage: Vintage, flags: List<Flag> }

Outcome is row_ids.Searchable {
  skip splice
  skip flags
}

fn add_relink(economist: Economist, edit tx: Tx, code: Code, given: Relink) -> Outcome {
  // What's saved is what `link.between` decided, and the flags are for that factor.
  claim before splice_records.save_relink(_, _, saved, _) {
    any link.between(_, _, _) returned decided { saved == decided }
  }

  claim if succeeds {
    any splice_records.find(_, asked) returned some(found) {
      asked == code and any splice_records.save_relink(_, relinked, saved, _) returned _ {
        relinked == found
          and any flag_change(_, flagged, factor) returned _ {
            flagged == found and factor == saved.factor
          }
          and any doubts.check(_, checked) returned _ {
            checked == Splice { ..found, factor: saved.factor, overlap: saved.overlap }
          }
      }
    }
  }

  last = error.found(splice_records.find(edit tx, code))
  method = given.method(last)
  older = series.get(edit tx, last.older)
  successor = series.get(edit tx, last.successor)
  linked = splices.work_out(edit tx, older, successor, method)

  vintage = vintages.add(economist, edit tx, code, given.reason, 1)
  splice_records.save_relink(edit tx, last, linked, vintage)
  splice = Splice { ..last, factor: linked.factor, overlap: linked.overlap }
  flags.review_factor(economist, edit tx, code, given.reason)

  start = flags.mark(edit tx)
  flag_change(edit tx, last, splice.factor)
  doubts.check(edit tx, splice)
  if splice.factor != last.factor {
    _ = staleness.check(edit tx, code, overlaps.converted_periods(edit tx, last), vintage)
  }

  Outcome { splice, vintage, flags: flags.raised_since(edit tx, start) }
}

fn flag_change(edit tx: Tx, last: Splice, factor: Number) {
  // A factor never moves without a flag, whose multiple takes the last factor to the new one.
  claim if succeeds and not factor.equals(last.factor.fraction()) {
    any flags.raise_on_factor(_, raised) returned _ {
      raised.splice == last.code
        and raised.kind == :relinked
        and raised.multiply_by is some(multiple)
        and factor.equals(last.factor.fraction().times(multiple.fraction()))
    }
  }

  claim if factor == last.factor { flags.raise_on_factor never called }

  // A move away from one, and no other, also raises the flags of scale.
  claim if succeeds and last.factor == Number(1) and factor != last.factor {
    any flag_rescaling(_, splice, moved_by) returned _ {
      splice == last.code and moved_by == factor
    }
  }

  claim if last.factor != Number(1) or factor == last.factor { flag_rescaling never called }

  if factor == last.factor { return }

  multiply_by = factor.over(last.factor) else panic("a factor is positive")
  _ = flags.raise_on_factor(edit tx, flags.on_factor(last.code, :relinked, multiply_by))
  if last.factor == Number(1) { flag_rescaling(edit tx, last.code, factor) }
  suggestions.withdraw_behind_relinks(edit tx)
}

// A factor of one flagged no scale. Since the redirects, what read the old series can't be told
// from what read the successor, so all of it counts, and the open `relinked` flag leaves it no
// suggestion.
fn flag_rescaling(edit tx: Tx, splice: Code, factor: Number) {
  // The factor is followed from the series that now stands for the splice, and each concern is
  // raised.
  claim if succeeds {
    any definitions.current_codes(_, asked) returned codes {
      asked == [splice] and any definitions.with_dependents(_, given) returned dependents {
        given == codes and any impact.of_scale(_, change, listed) returned found {
          change.splice == splice
            and codes == [change.origin]
            and change.factor == factor
            and listed == dependents
            and any impact.raise(_, _, raised, _) returned _ { raised == found.concerns }
        }
      }
    }
  }

  [current] = definitions.current_codes(edit tx, [splice]) else panic("a series is spliced once")
  dependents = definitions.with_dependents(edit tx, [current])
  change = Rescaling { splice, origin: current, factor }
  Impact { scales, concerns, .. } = impact.of_scale(edit tx, change, dependents)
  impact.raise(edit tx, change, concerns, scales)
}
