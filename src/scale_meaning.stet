// Proves that scale.stet's rule is the right one, by what happens to a formula's values.
part of scale

// A change of scale: each series is multiplied by its power of the factor.
pub spec data ScaleChange { factor: Fraction, powers: SpecMap<Code, Int> } where factor.top > 0

pub spec fn ScaleChange.power(self, code: Code) -> Int { @powers.get(code) else 0 }

pub spec fn ScaleChange.moved(self, value: Fraction?, power: Int) -> Fraction? {
  (try value).times(@factor.power(power))
}

// `scales` may leave a power unknown, but can't have it wrong.
pub spec fn ScaleChange.fits(self, scales: Map<Code, Scale>) -> Bool {
  every code: Code {
    if (scales.get(code) else unchanged) is :power(power) { @power(code) == power }
  }
}

pub spec fn ScaleChange.power_of(self, formula: Expression) -> Int {
  match formula {
    :constant(_) => 0
    :reference(reference) => @power(reference.series)
    :negated(inner) => @power_of(inner)
    :binary(operator, left, right) => match operator {
      :at_least | :at_most | :above | :below => 0
      :times => @power_of(left) + @power_of(right)
      :over => @power_of(left) - @power_of(right)
      :plus | :minus | :lesser | :greater => @power_of(if is_zero(left) { right } else { left })
    }
  }
}

// This is the harm. A formula with no finding changes by nothing but a power of the factor, which
// is the one in its scale. So if its scale is unchanged, so is its value, whatever its inputs are.
pub proof fn no_silent_change<T: Inputs>(
  formula: Expression,
  scales: Map<Code, Scale>,
  change: ScaleChange,
  before: T,
  after: T,
) {
  require are_complete([], formula, scales), change.fits(scales)
  require every input: Reference {
    not formula.mentions(input)
      or fractions.agree(
        number.fraction_of(after.look_up(input)),
        change.moved(number.fraction_of(before.look_up(input)), change.power(input.series)),
      )
  }

  claim fractions.agree(
    formula.meaning(after),
    change.moved(formula.meaning(before), change.power_of(formula)),
  )
  claim if scale_of(formula, scales) is :power(power) { change.power_of(formula) == power }

  if formula is :negated(inner) { no_silent_change(inner, scales, change, before, after) }
  if formula is :binary(operator, left, right) {
    no_silent_change(left, scales, change, before, after)
    no_silent_change(right, scales, change, before, after)
    prove not is_clash(formula, scales)

    // If the left side is fixed at zero, it's on the right side's scale.
    if is_zero(left) { expression.fixed_meaning(left, before) }

    // And the other way round.
    if is_zero(right) { expression.fixed_meaning(right, before) }
    if (left.meaning(before), right.meaning(before), left.meaning(after), right.meaning(after))
        is (some(a), some(b), some(c), some(d)) {
      (p, q, k) = (change.power_of(left), change.power_of(right), change.factor)
      (moved_a, moved_b) = (a.times(k.power(p)), b.times(k.power(q)))
      expected = change.moved(operator.meaning(a, b), change.power_of(formula))
      expression.equal_operands(operator, c, d, moved_a, moved_b)
      if operator is :times {
        product_moves(a, b, k, p, q)
      } else if operator is :over {
        quotient_moves(a, b, k, p, q)
      } else {
        multiple = k.power(if is_zero(left) { q } else { p })
        prove moved_a.equals(a.times(multiple)) and moved_b.equals(b.times(multiple))
        moving_together(operator, a, b, multiple)
        prove fractions.agree(operator.meaning(a.times(multiple), b.times(multiple)), expected)
      }

      fractions.agree_in_turn(operator.meaning(c, d), operator.meaning(moved_a, moved_b), expected)
    }
  }
}

// A threshold that's multiplied as its quantity was gives the old answer to a comparison, and the
// old sum, min or max on the new scale.
pub proof fn moving_together(
  operator: Operator,
  left: Fraction,
  right: Fraction,
  multiple: Fraction,
) {
  require multiple.top > 0, operator is not :times | :over
  claim operator.meaning(left, right) is some(was)
    and operator.meaning(left.times(multiple), right.times(multiple)) is some(now)
    and if operator is :plus | :minus | :lesser | :greater {
      now.equals(was.times(multiple))
    } else {
      now == was
    }

  fractions.order_is_kept(left, right, multiple)
}

proof fn product_moves(a: Fraction, b: Fraction, k: Fraction, p: Int, q: Int) {
  require k.top > 0
  claim a.times(k.power(p)).times(b.times(k.power(q))).equals(a.times(b).times(k.power(p + q)))

  fractions.powers_add(k, p, q)
}

proof fn quotient_moves(a: Fraction, b: Fraction, k: Fraction, p: Int, q: Int) {
  require k.top > 0
  claim match (a.times(k.power(p)).over(b.times(k.power(q))), a.over(b)) {
    (some(now), some(was)) => now.equals(was.times(k.power(p - q)))
    (none, none) => true
    else => false
  }

  fractions.inverse_of_product(b, k.power(q))
  if b.inverse() is some(flipped) { product_moves(a, flipped, k, p, -q) }
}

// A growth rate keeps its scale, and has nothing to flag, if its series moves by a plain multiple.
pub proof fn growth_is_unchanged(now: Reference, earlier: Reference, scales: Map<Code, Scale>) {
  require now.series == earlier.series, scales.get(now.series) is some(:power(_))

  growth = Expression.binary(:over, :reference(now), :reference(earlier))
  claim scale_of(growth, scales) == unchanged and are_complete([], growth, scales)
}

// Nothing is flagged in a formula that reads no series whose scale has moved.
pub proof fn others_are_unchanged(formula: Expression, scales: Map<Code, Scale>) {
  require every input: Reference {
    if formula.mentions(input) { not scales.has(input.series) }
  }

  claim scale_of(formula, scales) == unchanged and are_complete([], formula, scales)

  if formula is :negated(inner) { others_are_unchanged(inner, scales) }
  if formula is :binary(_, left, right) {
    others_are_unchanged(left, scales)
    others_are_unchanged(right, scales)
  }
}

pub spec fn is_judged_alike(
  formula: Expression,
  first: Map<Code, Scale>,
  second: Map<Code, Scale>,
) -> Bool {
  scale_of(formula, first) == scale_of(formula, second) and every place: Expression {
    if formula.contains(place) {
      is_clash(place, first) == is_clash(place, second)
        and scale_against(place, first) == scale_against(place, second)
    }
  }
}

// Only the scales of the series that a formula reads matter to it.
pub proof fn same_scales(formula: Expression, first: Map<Code, Scale>, second: Map<Code, Scale>) {
  require every input: Reference {
    if formula.mentions(input) { first.get(input.series) == second.get(input.series) }
  }

  claim is_judged_alike(formula, first, second)

  if formula is :negated(inner) { same_scales(inner, first, second) }
  if formula is :binary(_, left, right) {
    same_scales(left, first, second)
    same_scales(right, first, second)
  }
}
