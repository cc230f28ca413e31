// Works out how a formula responds when one series is multiplied by a positive factor, and so which
// of its numbers assumed the old scale. It's dimensional analysis: 120 in `cpi > 120` is in the
// old series' units, but 3 in `(cpi / lag(cpi, 1) - 1) * 100 > 3` isn't, as the factor cancels out.
part scale_meaning

import ./code { Code }
import ./expression { Expression, Inputs, Operator, Reference }
import ./fractions { Fraction }
import ./number { Number }
import ./thresholds { Position, Use }

// Formulas that square each other would soon reach any power. Past this one it isn't followed, and
// what's compared with the result is flagged with no suggestion.
type Power = Int where -16 <= it <= 16

// A quantity is multiplied by a power of the factor, or else changes in no way that's as simple.
pub type Scale = power(Power) | irregular

pub const unchanged: Scale = :power(0)

// `place` is the sum, the comparison, the min or the max in which two scales meet.
pub type Finding =
  | threshold(place: Expression, value: Number, against: Scale, used: Use)
  | mixed_scales(place: Expression)

pub data Assessment { scale: Scale, findings: List<Finding> }

// ## The rule

spec fn is_zero(part: Expression) -> Bool { part.fixed_value() is some(value) and value.top == 0 }

// Zero is on every scale, and an irregular quantity shares its scale with nothing else.
spec fn share_a_scale(left: Expression, right: Expression, scales: Map<Code, Scale>) -> Bool {
  is_zero(left)
    or is_zero(right)
    or (scale_of(left, scales) is :power(_) and scale_of(left, scales) == scale_of(right, scales))
}

pub spec fn scale_of(formula: Expression, scales: Map<Code, Scale>) -> Scale {
  claim if formula.fixed_value() is not none { result == unchanged }

  match formula {
    :constant(_) => unchanged
    :reference(reference) => scales.get(reference.series) else unchanged
    :negated(inner) => scale_of(inner, scales)
    :binary(operator, left, right) => match (
      operator,
      scale_of(left, scales),
      scale_of(right, scales),
    ) {
      (:at_least | :at_most | :above | :below, _, _) => unchanged
      (:times, :power(a), :power(b)) if (a + b).abs() <= 16 => :power(a + b)
      (:over, :power(a), :power(b)) if (a - b).abs() <= 16 => :power(a - b)
      (:times | :over, _, _) => :irregular
      (_, first, second) => if is_zero(left) {
        second
      } else if is_zero(right) or first == second {
        first
      } else {
        :irregular
      }
    }
  }
}

// Whether it adds or compares two quantities that are no longer on one scale.
pub spec fn is_clash(place: Expression, scales: Map<Code, Scale>) -> Bool {
  place is :binary(operator, left, right)
    and operator is not :times | :over
    and not share_a_scale(left, right, scales)
}

// The value of the side that reads no series.
pub spec fn threshold_at(place: Expression) -> Fraction? {
  :binary(_, left, right) = place else return none
  left.fixed_value() else right.fixed_value()
}

pub spec fn use_at(place: Expression) -> Use? {
  :binary(operator, left, _) = place else return none
  Use { operator, position: if left.fixed_value() is none { :right } else { :left } }
}

// The scale of the other side.
pub spec fn scale_against(place: Expression, scales: Map<Code, Scale>) -> Scale {
  :binary(_, left, right) = place else return unchanged
  scale_of(if left.fixed_value() is none { left } else { right }, scales)
}

pub spec fn Scale.multiple(self, factor: Fraction) -> Fraction? {
  if self is :power(power) and factor.top > 0 { factor.power(power) } else { none }
}

// Whether the finding is about a real clash in the formula, and has its threshold and scale right.
pub spec fn Finding.is_true_of(self, formula: Expression, scales: Map<Code, Scale>) -> Bool {
  match self {
    :threshold(place, value, against, used) => formula.contains(place)
      and is_clash(place, scales)
      and fractions.agree(value.fraction(), threshold_at(place))
      and against == scale_against(place, scales)
      and used == use_at(place)
    :mixed_scales(place) =>
      formula.contains(place) and is_clash(place, scales) and threshold_at(place) is none
  }
}

// Each threshold needs a finding of its own, and one is enough for all the other clashes.
pub spec fn Finding.reports(self, clash: Expression) -> Bool {
  match self {
    :threshold(place, _, _, _) => identical(place, clash)
    :mixed_scales(_) => threshold_at(clash) is none
  }
}

pub spec fn are_complete(
  findings: [Finding],
  formula: Expression,
  scales: Map<Code, Scale>,
) -> Bool {
  every place: Expression {
    if formula.contains(place) and is_clash(place, scales) {
      any finding in findings { finding.reports(place) }
    }
  }
}

// ## Applying it

// `scales` has each series that changes.
pub fn assess(formula: Expression, scales: Map<Code, Scale>) -> Assessment {
  claim result.scale == scale_of(formula, scales)
  claim are_complete(result.findings, formula, scales)
  claim every finding in result.findings { finding.is_true_of(formula, scales) }

  var findings = List<Finding>()
  whole = walk(formula, scales, edit findings)
  Assessment { scale: whole.scale, findings }
}

// What a threshold has to be multiplied by to mean what it meant.
pub fn Scale.multiplier(self, factor: Number) -> Number? {
  claim if factor.is_positive() {
    fractions.agree(number.fraction_of(result), @multiple(factor.fraction()))
  }

  :power(power) = self else return none
  var product = Number(1)
  for done in 0..power.abs() {
    invariant if factor.is_positive() { product.equals(factor.fraction().power(done)) }

    spec (before, k) = (product.fraction(), factor.fraction())
    product = product.times(factor)
    proof if factor.is_positive() {
      prove k.power(done).times(k) == k.power(done + 1)
      fractions.equal_in_turn(product.fraction(), before.times(k), k.power(done + 1))
    }
  }

  proof if factor.is_positive() and power < 0 {
    (one, k) = (fractions.whole(1), factor.fraction())
    fractions.equal_quotients(one, product.fraction(), one, k.power(-power))
    fractions.agree_in_turn(
      number.fraction_of(Number(1).over(product)),
      one.over(product.fraction()),
      k.power(power),
    )
  }

  if power < 0 { Number(1).over(product) } else { product }
}

// Zero is the same on every scale.
pub fn Scale.upsets(self, threshold: Number) -> Bool {
  self != unchanged and not threshold.is_zero()
}

// `fixed` is its value, if it reads no series.
data Term { scale: Scale, fixed: Number? = none }

spec fn Term.describes(self, part: Expression, scales: Map<Code, Scale>) -> Bool {
  @scale == scale_of(part, scales)
    and fractions.agree(number.fraction_of(@fixed), part.fixed_value())
}

fn walk(part: Expression, scales: Map<Code, Scale>, edit findings: List<Finding>) -> Term {
  claim result.describes(part, scales)
  claim (old findings).is_prefix_of(findings)
  claim are_complete(findings, part, scales)
  claim every finding in findings[(old findings).size..] { finding.is_true_of(part, scales) }

  match part {
    :constant(value) => Term { scale: unchanged, fixed: value }
    :reference(reference) => Term { scale: scales.get(reference.series) else unchanged }
    :negated(inner) => {
      term = walk(inner, scales, edit findings)
      Term { scale: term.scale, fixed: term.fixed.map(value => value.negated()) }
    }
    :binary(operator, first, second) => {
      left = walk(first, scales, edit findings)
      right = walk(second, scales, edit findings)
      proof if (left.fixed, right.fixed, first.fixed_value(), second.fixed_value())
          is (some(a), some(b), some(c), some(d)) {
        expression.equal_operands(operator, a.fraction(), b.fraction(), c, d)
        fractions.agree_in_turn(
          number.fraction_of(operator.apply(a, b)),
          operator.meaning(a.fraction(), b.fraction()),
          operator.meaning(c, d),
        )
      }

      proof if (left.fixed, first.fixed_value()) is (some(a), some(c)) {
        fractions.equal_signs(a.fraction(), c)
      }

      proof if (right.fixed, second.fixed_value()) is (some(b), some(d)) {
        fractions.equal_signs(b.fraction(), d)
      }

      combine(part, operator, left, right, edit findings)
    }
  }
}

fn combine(
  place: Expression,
  operator: Operator,
  left: Term,
  right: Term,
  edit findings: List<Finding>,
) -> Term {
  if left.fixed is some(a) and right.fixed is some(b) {
    return Term { scale: unchanged, fixed: operator.apply(a, b) }
  }

  scale = match operator {
    :times => product(left.scale, right.scale, 1)
    :over => product(left.scale, right.scale, -1)
    :plus | :minus | :lesser | :greater => meet(place, operator, left, right, edit findings)
    :at_least | :at_most | :above | :below => {
      _ = meet(place, operator, left, right, edit findings)
      unchanged  // It's still 1 or 0.
    }
  }

  Term { scale }
}

fn product(left: Scale, right: Scale, sign: Int) -> Scale {
  (:power(a), :power(b)) = (left, right) else return :irregular
  :power(Power.of(a + sign * b) else return :irregular)
}

// Two terms that are added or compared have to be on one scale.
fn meet(
  place: Expression,
  operator: Operator,
  left: Term,
  right: Term,
  edit findings: List<Finding>,
) -> Scale {
  if (left.fixed else right.fixed) is some(value) {
    (position, against) = if left.fixed is none {
      (Position.right, left.scale)
    } else {
      (Position.left, right.scale)
    }

    if not against.upsets(value) { return against }
    findings.push(:threshold(place, value, against, Use { operator, position }))
    return :irregular
  }

  if left.scale == right.scale and left.scale != :irregular { return left.scale }

  // One is enough, or a long sum would have one for each of its terms.
  if not findings.any(finding => finding is :mixed_scales(_)) {
    findings.push(:mixed_scales(place))
  }

  :irregular
}
