// Exact fractions. A link factor is seldom a finite decimal, and rounding it would bend the old
// series' growth rates and tip comparisons. So nothing is rounded until it's shown.
import big { Integer }
import ./fractions { Fraction }

// The most digits that a caller may write in one number.
const max_digits = 40

// It's kept in lowest terms, so equal numbers are `==`.
pub type Number { pub readonly top: Integer, pub readonly bottom: Integer }
  claim @bottom.value() > 0

pub Number is Equal

// Whether this is exactly top / bottom.
pub spec fn Number.is_ratio(self, top: Int, bottom: Int) -> Bool {
  @top.value() * bottom == top * @bottom.value()
}

pub spec fn Number.fraction(self) -> Fraction {
  Fraction { top: @top.value(), bottom: @bottom.value() }
}

pub spec fn Number.equals(self, other: Fraction) -> Bool { @fraction().equals(other) }

pub spec fn fraction_of(number: Number?) -> Fraction? { (try number).fraction() }

pub fn Number.new(whole: Int) -> Number {
  claim result.fraction() == fractions.whole(whole)

  Number { top: Integer.from_int(whole), bottom: Integer.from_int(1) }
}

fn reduced(top: Integer, bottom: Integer) -> Number {
  require not bottom.is_zero()
  claim result.is_ratio(top.value(), bottom.value())

  divisor = Integer.from_sign_and_magnitude(bottom.negative, top.magnitude.gcd(bottom.magnitude))
  Number { top: divided_exactly(top, divisor), bottom: divided_exactly(bottom, divisor) }
}

fn divided_exactly(multiple: Integer, divisor: Integer) -> Integer {
  claim divisor.value() != 0 and result.value() * divisor.value() == multiple.value()

  division = multiple.div_rem_truncated(divisor) else panic("a common divisor isn't zero")
  if not division.remainder.is_zero() { panic("a common divisor leaves no remainder") }
  division.quotient
}

pub fn Number.plus(self, other: Number) -> Number {
  claim result.is_ratio(
    @top.value() * other.bottom.value() + other.top.value() * @bottom.value(),
    @bottom.value() * other.bottom.value(),
  )

  reduced(@top.mul(other.bottom).add(other.top.mul(@bottom)), @bottom.mul(other.bottom))
}

pub fn Number.negated(self) -> Number {
  claim result.fraction() == @fraction().negated()

  Number { top: @top.neg(), bottom: @bottom }
}

pub fn Number.minus(self, other: Number) -> Number {
  claim result.equals(@fraction().minus(other.fraction()))

  @plus(other.negated())
}

pub fn Number.times(self, other: Number) -> Number {
  claim result.is_ratio(@top.value() * other.top.value(), @bottom.value() * other.bottom.value())

  reduced(@top.mul(other.top), @bottom.mul(other.bottom))
}

// A product doesn't depend on which fraction its first number is written as.
pub proof fn product_of_ratio(a: Number, b: Number, product: Number, top: Int, bottom: Int) {
  require a.is_ratio(top, bottom)
  require product.is_ratio(a.top.value() * b.top.value(), a.bottom.value() * b.bottom.value())
  claim product.is_ratio(top * b.top.value(), bottom * b.bottom.value())
}

spec fn has_same_sign(a: Number, b: Number) -> Bool {
  (a.top.value() > 0 and b.top.value() > 0) or (a.top.value() < 0 and b.top.value() < 0)
}

// Returns none if `other` is zero.
pub fn Number.over(self, other: Number) -> Number? {
  claim (result is none) == (other.top.value() == 0)
  claim if result is some(quotient) {
    quotient.is_ratio(@top.value() * other.bottom.value(), @bottom.value() * other.top.value())
  }

  claim if result is some(quotient) { quotient.is_positive() == has_same_sign(self, other) }

  if other.is_zero() { return none }
  reduced(@top.mul(other.bottom), @bottom.mul(other.top))
}

pub fn Number.is_zero(self) -> Bool {
  claim result == (@top.value() == 0)

  @top.is_zero()
}

pub fn Number.is_positive(self) -> Bool {
  claim result == (@top.value() > 0)

  @top.sign() > 0
}

// Returns -1, 0 or 1, as this is less than, equal to or greater than `other`.
pub fn Number.compare(self, other: Number) -> Int {
  claim (result == -1) == @fraction().is_below(other.fraction())
  claim (result == 0) == @equals(other.fraction())
  claim (result == 1) == other.fraction().is_below(@fraction())

  @top.mul(other.bottom).compare(other.top.mul(@bottom))
}

// ## Text

pub Number is Shown, FromText {
  is_number = true
  misfit = "must be a decimal of up to 40 digits, with no exponent"

  // This is exact: a decimal if there is one, and otherwise a fraction, such as 2/3.
  fn text(self) -> Text {
    // A decimal's denominator divides a power of ten, with no more zeros than it has bits.
    places = @bottom.magnitude.bit_length()
    division = power_of_ten(places).div_rem_truncated(@bottom) else panic("it's positive")
    if division.remainder.is_zero() { @rounded(places) } else { "{@top}/{@bottom}" }
  }

  // A caller may only send a decimal. So keep a Number in a column of its own, which is read by
  // `read_saved`, and not inside JSON.
  fn read(text: Str) -> Number? { read_decimal(text, max_digits) }

  fn read_saved(text: Str) -> Number? {
    (top, bottom) = text.cut('/')
    (try read_decimal(top, text.size)).over(try read_decimal(bottom else "1", text.size))
  }
}

fn power_of_ten(zeros: Size) -> Integer { Integer.from_int(10).pow(zeros) }

fn read_decimal(text: Str, most_digits: Size) -> Number? {
  (whole, after_point) = text.cut('.')
  fraction = after_point else ""
  if whole.trim_prefix("-").is_empty() or after_point == "" { return none }

  digits = "{whole.trim_prefix("-")}{fraction}"
  if not digits.bytes.all(byte => byte.is_digit()) { return none }

  magnitude = try big.Nat.parse_decimal(digits, most_digits)
  top = Integer.from_sign_and_magnitude(whole.starts_with("-"), magnitude)
  reduced(top, power_of_ten(fraction.size))
}

// The nearest decimal with at most this many places. A half is rounded away from zero.
pub fn Number.rounded(self, places: Size) -> Text {
  units = @top.mul(power_of_ten(places)).div_rounded(@bottom, :half_up) else panic("it's positive")
  digits = units.magnitude.decimal().pad_start(places + 1, '0')
  point = digits.size - places
  sign = if units.negative { "-" } else { "" }
  if places == 0 { return "{sign}{digits}" }
  "{sign}{digits[..point]}.{digits[point..]}".without_trailing_zeros()
}

// A decimal with this many places, or as many more as keep this many significant digits.
pub fn Number.to_digits(self, digits: Size, rounding: Round) -> Number {
  require digits > 0, not @is_zero()
  claim result.top.value() != 0
  claim if rounding is :ceiling { not result.fraction().is_below(@fraction()) }
  claim if rounding is :floor { not @fraction().is_below(result.fraction()) }

  var shift = power_of_ten(digits)
  least = @bottom.mul(power_of_ten(digits - 1))
  while @top.abs().mul(shift).compare(least) < 0 { shift = shift.mul_int(10) }

  reduced(@top.mul(shift).div_rounded(@bottom, rounding) else panic("it's positive"), shift)
}
