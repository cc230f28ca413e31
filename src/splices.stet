// Joins an old series to its successor, as a new series. The two keep their own observations.
import error
import json { Json }
import server/db { Tx }
import server/http { Created }
import server/row_ids
import server/verbs { Verbs }
import ./access { Economist, Reader }
import ./code { Code }
import ./definitions
import ./doubts
import ./errors
import ./flags { Flag }
import ./impact { Impact, Rescaling }
import ./link { Link, Method, Side }
import ./number { Number }
import ./overlaps
import ./period { Span }
import ./redirects { Redirects }
import ./series { Series, Title }
import ./splice_records { Splice }
import ./suggestions
import ./vintages

pub fn add_routes(edit router: http.Router<Text>) {
  router.change("POST /splices", add_splice)
  router.change("POST /splices/preview", preview_splice, key: :ignored)
  router.query("GET /splices/:code", show_splice)
}

data NewSplice {
  code: Code,
  title: Title,
  older: Code,
  successor: Code,
  overlap: Span? = none,
  factor: Number? = none,
}

NewSplice is Json { older as "old" }

// Returns none if the request gave neither.
pub fn chosen_method(overlap: Span?, factor: Number?) -> Method? {
  match (overlap, factor) {
    (none, none) => none
    (some(span), none) => Method.chosen_overlap(span)
    (none, some(stated)) => Method.stated(stated)
    (some(_), some(_)) => fail error.bad_request("give an overlap or a factor, but not both")
  }
}

// A repeated request is shown the first reply, as a record of what the splice did.
data Outcome is Json {
  splice: Splice,
  redirected: Redirects,
  rescaled_formulas: List<Code>,
  flags: List<Flag>,
}

Outcome is row_ids.Searchable {
  skip splice
  skip redirected
  skip rescaled_formulas
  skip flags
}

fn add_splice(economist: Economist, edit tx: Tx, new: NewSplice) -> Created<Outcome> {
  Created(make_splice(economist, edit tx, new))
}

// It's the real splice, rolled back, so the two can't disagree.
fn preview_splice(economist: Economist, edit tx: Tx, new: NewSplice) -> Outcome {
  outcome = make_splice(economist, edit tx, new)
  tx.rollback()
  outcome
}

fn make_splice(economist: Economist, edit tx: Tx, new: NewSplice) -> Outcome {
  // The impact is assessed by the link's own factor, and each of its concerns is raised.
  claim if succeeds {
    any link.between(_, _, _) returned linked {
      any impact.assess(_, assessed, other_side) returned found {
        assessed == Rescaling { splice: new.code, origin: new.older, factor: linked.factor }
          and other_side == new.successor
          and any impact.raise(_, _, raised, moved) returned _ {
            raised == found.concerns and moved == found.scales
          }
      }
    }
  }

  // The splice is checked as it was saved.
  claim if succeeds {
    any splice_records.find(_, asked) returned some(saved) {
      asked == new.code and any doubts.check(_, checked) returned _ { checked == saved }
    }
  }

  // A redirect would hide what had read the old series.
  claim before impact.assess(_, _, _) { not redirects.apply called }

  method = chosen_method(new.overlap, new.factor) else Method.whole_overlap
  if new.older == new.successor { fail error.bad_request("a series can't succeed itself") }
  (older, successor) = (spliceable(edit tx, new.older), spliceable(edit tx, new.successor))

  linked = work_out(edit tx, older, successor, method)
  factor = linked.factor

  series.insert(edit tx, Series { ..successor, code: new.code, title: new.title, kind: :joined })
  definitions.save_inputs(edit tx, new.code, :joined(new.older, new.successor, factor, none))
  splice_records.save_splice(economist, edit tx, new.code, new.older, new.successor, linked)
  tx.execute(
    "update series set joined_into = {new.code} where code in ({new.older}, {new.successor})"
  )

  start = flags.mark(edit tx)
  change = Rescaling { splice: new.code, origin: new.older, factor }
  Impact { scales, rescaled_formulas, concerns } = impact.assess(edit tx, change, new.successor)
  impact.raise(edit tx, change, concerns, scales)
  splice = splice_records.find(edit tx, new.code) else panic("it was just saved")
  doubts.check(edit tx, splice)
  redirected = redirects.apply(edit tx, new.older, new.successor, new.code)
  suggestions.withdraw_behind_relinks(edit tx)
  Outcome { splice, redirected, rescaled_formulas, flags: flags.raised_since(edit tx, start) }
}

fn spliceable(edit tx: Tx, code: Code) -> Series {
  found = series.current(edit tx, code)
  if found.kind == :formula {
    fail error.new(422, "splice a formula's inputs, and not the formula", code: "formula_in_splice")
  }

  found
}

pub fn work_out(edit tx: Tx, older: Series, successor: Series, method: Method) -> Link {
  link.between(
    side(edit tx, older, method),
    side(edit tx, successor, method),
    method,
  ) catch link.Refusal(why) {
    fail refused(why)
  }
}

// Loads only the values that the method looks at.
fn side(edit tx: Tx, input: Series, method: Method) -> Side {
  frequency = input.frequency
  span = match method {
    :whole_overlap => frequency.all_time()
    :chosen_overlap(chosen) if chosen.frequency() == frequency => chosen
    :recorded_overlap(periods) => Span.covering(periods.keys())
    :chosen_overlap(_) | :stated(_) => return Side { frequency, values: Map() }
  }

  overlaps.side_in(edit tx, input.code, span, vintages.latest)
}

fn refused(why: link.Refusal) -> error.Error {
  match why {
    :frequencies_differ =>
      error.new(422, "the two series have different frequencies", code: "frequencies_differ")
    :no_overlap =>
      error.new(422, "the two series have no period in common", code: "overlap_missing")
    :gap_in_overlap(period) => errors.explained(
      422,
      "overlap_missing",
      `the two series don't both have a value for {period}`,
      [("period", "{period}")],
    )
    :no_positive_factor =>
      error.new(422, "the factor would be zero, negative or undefined", code: "no_positive_factor")
  }
}

fn show_splice(_: Reader, edit tx: Tx, code: Code) -> Splice {
  error.found(splice_records.find(edit tx, code))
}
