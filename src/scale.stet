// Works out how a formula responds when one series is multiplied by a positive factor, and so which
// of its numbers assumed the old scale. It's dimensional analysis: 120 in `cpi > 120` is in the
// old series' units, but 3 in `(cpi / lag(cpi, 1) - 1) * 100 > 3` isn't, as the factor cancels out.
import ./code { Code }
import ./expression { Expression, Operator }
import ./number { Number }

// Formulas that square each other would soon reach any power. Past this one it isn't followed, and
// what's compared with the result is flagged with no suggestion.
type Power = Int where -16 <= it <= 16

// A quantity is multiplied by a power of the factor, or else changes in no way that's as simple.
pub type Scale = power(Power) | irregular

pub const unchanged: Scale = :power(0)

// `place` is the sum, the comparison, the min or the max in which two scales meet.
pub type Finding =
  | threshold(place: Expression, value: Number, against: Scale)
  | mixed_scales(place: Expression)

pub data Assessment { scale: Scale, findings: List<Finding> }

// `scales` has each series that changes.
pub fn assess(formula: Expression, scales: Map<Code, Scale>) -> Assessment {
  var findings = List<Finding>()
  whole = walk(formula, scales, edit findings)
  Assessment { scale: whole.scale, findings }
}

// What a threshold has to be multiplied by to mean what it meant.
pub fn Scale.multiplier(self, factor: Number) -> Number? {
  :power(power) = self else return none
  var product = Number(1)
  for _ in 0..power.abs() { product = product.times(factor) }
  if power < 0 { Number(1).over(product) } else { product }
}

// Zero is the same on every scale.
pub fn Scale.upsets(self, threshold: Number) -> Bool {
  self != unchanged and not threshold.is_zero()
}

// `fixed` is its value, if it reads no series.
data Term { scale: Scale, fixed: Number? = none }

fn walk(part: Expression, scales: Map<Code, Scale>, edit findings: List<Finding>) -> Term {
  match part {
    :constant(value) => Term { scale: unchanged, fixed: value }
    :reference(reference) => Term { scale: scales.get(reference.series) else unchanged }
    :negated(inner) => {
      term = walk(inner, scales, edit findings)
      Term { scale: term.scale, fixed: term.fixed.map(value => value.negated()) }
    }
    :binary(operator, first, second) => {
      left = walk(first, scales, edit findings)
      right = walk(second, scales, edit findings)
      combine(part, operator, left, right, edit findings)
    }
  }
}

fn combine(
  place: Expression,
  operator: Operator,
  left: Term,
  right: Term,
  edit findings: List<Finding>,
) -> Term {
  if left.fixed is some(a) and right.fixed is some(b) {
    return Term { scale: unchanged, fixed: operator.apply(a, b) }
  }

  scale = match operator {
    :times => product(left.scale, right.scale, 1)
    :over => product(left.scale, right.scale, -1)
    :plus | :minus | :lesser | :greater => meet(place, left, right, edit findings)
    :at_least | :at_most | :above | :below => {
      _ = meet(place, left, right, edit findings)
      unchanged  // It's still 1 or 0.
    }
  }

  Term { scale }
}

fn product(left: Scale, right: Scale, sign: Int) -> Scale {
  (:power(a), :power(b)) = (left, right) else return :irregular
  :power(Power.of(a + sign * b) else return :irregular)
}

// Two terms that are added or compared have to be on one scale.
fn meet(place: Expression, left: Term, right: Term, edit findings: List<Finding>) -> Scale {
  if (left.fixed else right.fixed) is some(value) {
    against = if left.fixed is none { left.scale } else { right.scale }
    if not against.upsets(value) { return against }
    findings.push(:threshold(place, value, against))
    return :irregular
  }

  if left.scale == right.scale and left.scale != :irregular { return left.scale }

  // One is enough, or a long sum would have one for each of its terms.
  if not findings.any(finding => finding is :mixed_scales(_)) {
    findings.push(:mixed_scales(place))
  }

  :irregular
}
