import ./examples { figures, number, period, span }

fn annual(text: Str) -> Side { Side { frequency: :annual, values: figures(text) } }

fn factor(older: Str, successor: Str, method: Method = :whole_overlap) -> Text {
  "{between(annual(older), annual(successor), method).factor}"
}

expect factor("2019=90 2020=125", "2020=100 2021=103") == "0.8"
expect factor("2021=200 2019=7 2020=100", "2020=40 2021=60 2022=7") == "1/3"
expect factor("2020=0 2021=5000", "2020=0 2021=5") == "0.001"
expect factor("2020=-4", "2020=-2") == "0.5"

expect factor("2019=90", "2020=100") fails :no_overlap
expect factor("", "") fails :no_overlap
expect factor("2020=0", "2020=5") fails :no_positive_factor
expect factor("2020=5", each("2020=0", "2020=-5")) fails :no_positive_factor

test "a chosen overlap is all that's used, and all of it has to be there" {
  (older, successor) = ("2019=1 2020=125 2021=1 2022=1", "2019=7 2020=100 2022=7")
  expect factor(older, successor, :chosen_overlap(span("2020", "2020"))) == "0.8"
  expect factor(older, successor, :chosen_overlap(span("2020", "2022"))) fails :gap_in_overlap(
    Period { index: 2021, .. }
  )
}

test "a stated factor needs no overlap, but has to be positive" {
  expect factor("2019=9000", "2020=10", :stated(number("0.001"))) == "0.001"
  expect factor("2019=9", "2020=1", :stated(number(each("0", "-1")))) fails :no_positive_factor
}

test "no method joins two frequencies" {
  quarterly = Side { frequency: :quarterly, values: figures("2020-Q1=100") }
  method = each(Method.whole_overlap, :chosen_overlap(span("2020", "2020")), :stated(number("1")))
  expect between(annual("2020=100"), quarterly, method) fails :frequencies_differ
}
