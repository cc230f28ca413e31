import ./examples { Sketch, number }

fn tidied(text: Str) -> Text { "{parse(text)}" }

expect tidied("( cpi/lag(cpi,12)-1 )*100.0>=3") == "(cpi / lag(cpi, 12) - 1) * 100 >= 3"
expect tidied("(a - b) - (c - d) / (-(e * f))") == "a - b - (c - d) / -(e * f)"
expect tidied("max((a < b), min(lag, max))") == "max(a < b, min(lag, max))"
expect parse("a - b - c * d") == parse("(a - b) - (c * d)")

expect parse(
  each("", "a +", "(a", "a b", "a < b < c", "1.2.3", "2a", "CPI", "sqrt(a)", "min(a)")
) fails scan.ParseError { .. }

expect parse(
  each("lag(a)", "lag(a, -1)", "lag(a, 1.5)", "lag(a, 1201)", "lag(a + b, 1)")
) fails scan.ParseError { .. }

expect parse("{each("(", "-").repeat(1000)}a") fails scan.ParseError {
  message: "it's nested too deeply",
  ..,
}

expect parse("a / lag(a, 1) + b * a").references().map(each => "{each.series}-{each.lag}")
  == ["a-0", "a-1", "b-0"]

expect length(" lag(cpi_2010, 12)\n> 97.5 ") == 12
expect length("2a2 × A") == 4

fn results(left: Str, right: Str) -> Text {
  Operator.all
    .map(operator => operator.apply(number(left), number(right)))
    .map(value => if value is some(known) { "{known}" } else { "none" })
    .join(" ")
}

// These are in the table's order: >= <= > < + - * / min max
expect results("2", "3") == "0 1 0 1 5 -1 6 2/3 2 3"
expect results("3", "3") == "1 1 0 0 6 0 9 1 3 3"
expect results("2", "0") == "1 0 1 0 2 2 0 none 0 2"

test "an expression reads back from its text" (sketch: Sketch) {
  expect parse("{sketch.expression()}") == sketch.expression()
}

test "any text is either refused, or read as something that reads back" (text: Str) {
  parsed = Expression.read(text) else return
  expect parse("{parsed}") == parsed
}
