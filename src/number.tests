import ./examples { number }

fn fraction(top: i16, bottom: u8) -> Number { number("{top}/{Int(bottom) + 1}") }

expect number("0.1").plus(number("0.2")) == number("0.3")
expect number("1").over(number("-3")) == number("-1/3")
expect number("1").over(number("0")) is none
expect "{number("120.500")} {number("-0")} {number("4/6")} {number("-1/8")}" == "120.5 0 2/3 -0.125"
expect "{number("1000")}" == "1000"

expect number("2/3").rounded(2) == "0.67"
expect number("-2.5").rounded(0) == "-3"
expect number("-0.004").rounded(2) == "0"
expect number("99.996").rounded(2) == "100"

expect Number.read("9".repeat(40)) is not none

expect Number.read(each("", "-", ".5", "5.", "1.2.3", "--1", "+1", "1.-2", "1e3", "1/3", " 1"))
  is none

expect Number.read("9".repeat(41)) is none

test "a number reads back from its text" (top: i16, bottom: u8) {
  expect number("{fraction(top, bottom)}") == fraction(top, bottom)
}

test "arithmetic agrees with whole numbers" (a: i16, b: i16, bottom: u8) {
  (x, y, whole) = (fraction(a, bottom), fraction(b, bottom), Number(Int(bottom) + 1))
  expect x.plus(y).times(whole) == Number(Int(a) + b)
  expect x.minus(y).times(whole) == Number(Int(a) - b)
  expect x.over(y) == Number(a).over(Number(b))
  expect x.compare(y) == (Int(a) - b).sign()
}

test "rounding gives the nearest decimal, and a half goes away from zero" (top: i16, bottom: u8) {
  (places, divisor) = (each(0, 1, 2, 6), Int(bottom) + 1)
  units = (2 * Int(top).abs() * 10.pow(places) + divisor) / (2 * divisor)
  expect number(fraction(top, bottom).rounded(places))
    == number("{Int(top).sign() * units}/{10.pow(places)}")
}

test "numbers compare by value, whatever their denominators" (a: i16, b: i16, c: u8, d: u8) {
  expect fraction(a, c).compare(fraction(b, d)) == (a * (Int(d) + 1) - b * (Int(c) + 1)).sign()
  expect (fraction(a, c) == fraction(b, d)) == (fraction(a, c).compare(fraction(b, d)) == 0)
}
