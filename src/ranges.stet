// Which observations a range of periods needs, and the proof that it needs no others.
import ./code { Code }
import ./definitions { Defined }
import ./expression { Reference }
import ./period { Period, Span }
import ./workbook { Workbook }

// How far back each series is read, through any chain of formulas.
pub fn longest_lags(needed: [Defined]) -> Map<Code, Int> {
  claim if is_in_order(needed) { are_long_enough(result, needed) }

  var lags = Map.of(needed, each => (each.code, 0))
  for at, each in reverse needed {
    invariant every other in needed { lags.get(other.code) is some(lag) and lag >= 0 }
    invariant if is_in_order(needed) {
      every done in needed[at..] { covers_inputs(lags, done) }
    }

    spec before = lags
    references = each.definition.references()
    for count, reference in references {
      invariant every code: Code {
        lag_of(lags, code) >= lag_of(before, code) and lags.has(code) == before.has(code)
      }

      invariant if is_in_order(needed) {
        every done in needed[at..] { lag_of(lags, done.code) == lag_of(before, done.code) }
      }

      invariant if is_in_order(needed) {
        every done in references[..count] {
          lag_of(lags, done.series) >= lag_of(lags, each.code) + done.lag
        }
      }

      Reference { series: input, lag } = reference
      lags[input] = max(lags[input], lags[each.code] + lag)
    }
  }

  lags
}

// Each is listed once, after all of those that it reads.
pub spec fn is_in_order(needed: [Defined]) -> Bool {
  needed.all_distinct(each => each.code) and every at, each in needed {
    every input: Reference {
      if each.definition.reads(input) {
        any earlier in needed[..at] { earlier.code == input.series }
      }
    }
  }
}

pub spec fn lag_of(lags: Map<Code, Int>, code: Code) -> Int { lags.get(code) else 0 }

spec fn covers_inputs(lags: Map<Code, Int>, each: Defined) -> Bool {
  every input: Reference {
    if each.definition.reads(input) {
      lag_of(lags, input.series) >= lag_of(lags, each.code) + input.lag
    }
  }
}

pub spec fn are_long_enough(lags: Map<Code, Int>, needed: [Defined]) -> Bool {
  every each in needed { lag_of(lags, each.code) >= 0 and covers_inputs(lags, each) }
}

// Two workbooks that have the same observations as far back as `lags` says have the same values in
// the span, whatever else they hold. So a range gives the values that the whole series does.
pub proof fn range_is_enough(
  needed: [Defined],
  lags: Map<Code, Int>,
  span: Span,
  part: Workbook,
  whole: Workbook,
) {
  require is_in_order(needed), are_long_enough(lags, needed)
  require every each in needed {
    part.follows(each)
      and whole.follows(each)
      and if each.definition is :original {
        part.agrees_with(whole, each.code, span, lag_of(lags, each.code))
      }
  }

  claim every each in needed {
    part.agrees_with(whole, each.code, span, lag_of(lags, each.code))
  }

  decreases needed.size

  if needed.last() is some(each) {
    range_is_enough(needed[..needed.size - 1], lags, span, part, whole)
    back = lag_of(lags, each.code)

    workbook.agreement_carries_on(part, whole, each, span, back)
  }
}
