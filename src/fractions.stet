// The arithmetic of fractions as it's taught, for claims to measure the code against. None of it is
// built, and it shares nothing with number.stet.

// It needn't be in lowest terms, so compare two with `equals`.
pub spec data Fraction { top: Int, bottom: Int } where bottom > 0

pub spec fn whole(top: Int) -> Fraction { Fraction { top, bottom: 1 } }

pub spec fn Fraction.equals(self, other: Fraction) -> Bool {
  @top * other.bottom == other.top * @bottom
}

pub spec fn Fraction.is_below(self, other: Fraction) -> Bool {
  @top * other.bottom < other.top * @bottom
}

pub spec fn Fraction.negated(self) -> Fraction { Fraction { top: -@top, bottom: @bottom } }

pub spec fn Fraction.plus(self, other: Fraction) -> Fraction {
  Fraction { top: @top * other.bottom + other.top * @bottom, bottom: @bottom * other.bottom }
}

pub spec fn Fraction.minus(self, other: Fraction) -> Fraction { @plus(other.negated()) }

pub spec fn Fraction.times(self, other: Fraction) -> Fraction {
  Fraction { top: @top * other.top, bottom: @bottom * other.bottom }
}

pub spec fn Fraction.inverse(self) -> Fraction? {
  if @top == 0 { return none }
  Fraction { top: if @top < 0 { -@bottom } else { @bottom }, bottom: @top.abs() }
}

pub spec fn Fraction.over(self, other: Fraction) -> Fraction? { @times(try other.inverse()) }

pub spec fn Fraction.power(self, exponent: Int) -> Fraction {
  require @top > 0
  claim result.top > 0

  (top, bottom) = (@top.power(exponent.abs()), @bottom.power(exponent.abs()))
  if exponent < 0 { Fraction { top: bottom, bottom: top } } else { Fraction { top, bottom } }
}

pub spec fn Fraction.is_within_a_tenth_of(self, other: Fraction) -> Bool {
  10 * @minus(other).top.abs() <= (other.top * @bottom).abs()
}

// Whether they're equal, or both missing.
pub spec fn agree(first: Fraction?, second: Fraction?) -> Bool {
  match (first, second) {
    (some(a), some(b)) => a.equals(b)
    (none, none) => true
    else => false
  }
}

// ## It doesn't matter how a fraction is written

pub proof fn equal_in_turn(a: Fraction, b: Fraction, c: Fraction) {
  require a.equals(b), b.equals(c)
  claim a.equals(c)
}

pub proof fn equal_sums(a: Fraction, b: Fraction, c: Fraction, d: Fraction) {
  require a.equals(c), b.equals(d)
  claim a.plus(b).equals(c.plus(d))
}

pub proof fn equal_products(a: Fraction, b: Fraction, c: Fraction, d: Fraction) {
  require a.equals(c), b.equals(d)
  claim a.times(b).equals(c.times(d))
}

pub proof fn cancels(common: Fraction, a: Fraction, b: Fraction) {
  require common.top != 0, common.times(a).equals(common.times(b))
  claim a.equals(b)

  prove common.top * common.bottom * (a.top * b.bottom - b.top * a.bottom) == 0
}

pub proof fn equal_signs(a: Fraction, b: Fraction) {
  require a.equals(b)
  claim (a.top > 0) == (b.top > 0) and (a.top < 0) == (b.top < 0)
}

pub proof fn equal_order(a: Fraction, b: Fraction, c: Fraction, d: Fraction) {
  require a.equals(c), b.equals(d)
  claim a.is_below(b) == c.is_below(d)
}

pub proof fn equal_quotients(a: Fraction, b: Fraction, c: Fraction, d: Fraction) {
  require a.equals(c), b.equals(d)
  claim agree(a.over(b), c.over(d))
}

pub proof fn agree_in_turn(a: Fraction?, b: Fraction?, c: Fraction?) {
  require agree(a, b), agree(b, c)
  claim agree(a, c)
}

// ## Multiplying by a positive factor

pub proof fn order_is_kept(a: Fraction, b: Fraction, factor: Fraction) {
  require factor.top > 0
  claim a.times(factor).is_below(b.times(factor)) == a.is_below(b)
}

pub proof fn near_in_tenths(a: Fraction, b: Fraction, multiple: Fraction, tenths: Fraction) {
  require b.top != 0, a.equals(b.times(multiple)), tenths.equals(multiple.times(whole(10)))
  claim a.is_within_a_tenth_of(b) == not (tenths.is_below(whole(9)) or whole(11).is_below(tenths))

  near_by_multiple(a, b, multiple)
  equal_order(tenths, whole(9), multiple.times(whole(10)), whole(9))
  equal_order(whole(11), tenths, whole(11), multiple.times(whole(10)))
}

proof fn near_by_multiple(a: Fraction, b: Fraction, multiple: Fraction) {
  require b.top != 0, a.equals(b.times(multiple))
  claim a.is_within_a_tenth_of(b)
    == (9 * multiple.bottom <= 10 * multiple.top <= 11 * multiple.bottom)

  (gap, size) = (a.minus(b).top, b.top * a.bottom)
  prove gap.abs() * multiple.bottom == size.abs() * (multiple.top - multiple.bottom).abs()
}

pub proof fn inverse_of_product(a: Fraction, factor: Fraction) {
  require factor.top > 0
  claim a.times(factor).inverse() == a.inverse()?.over(factor)
}

pub proof fn powers_add(factor: Fraction, p: Int, q: Int) {
  require factor.top > 0
  claim factor.power(p).times(factor.power(q)).equals(factor.power(p + q))

  (a, b, sum) = (p.abs(), q.abs(), (p + q).abs())
  (first, second) = if sum == a + b { (a, b) } else { (min(a, b), sum) }
  power_of_sum(factor.top, first, second)
  power_of_sum(factor.bottom, first, second)
}
