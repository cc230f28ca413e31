import ./budget
import ./examples { Sketch, number }
import ./expression { Inputs, Reference }

fn assess_older(formula: Expression) -> Assessment {
  assess(formula, Map.of_pairs([(Code("older"), Scale.power(1))]))
}

fn found_in(text: Str) -> Text {
  assess_older(expression.parse(text)).findings
    .map(finding => match finding {
      :threshold(_, value, against, _) => "{value} by {against}"
      :mixed_scales(place) => "mixed in {place}"
    })
    .join(", ")
}

expect found_in("older > 120") == "120 by power(1)"
expect found_in("-(100 * 1.2) <= older * other") == "-120 by power(1)"
expect found_in("min(other / older, 5)") == "5 by power(-1)"
expect found_in("older - lag(older, 1) > 2") == "2 by power(1)"
expect found_in("older - 100 > 20") == "100 by power(1), 20 by irregular"
expect found_in("older + other + successor") == "mixed in older + other"
expect found_in("older > successor") == "mixed in older > successor"
expect found_in("{"older * ".repeat(16)}older > 1") == "1 by irregular"

expect found_in("(older / lag(older, 12) - 1) * 100 > 3") == ""

expect found_in(each("successor > 120", "older > 0", "other / older * 100", "(other > 1) * older"))
  == ""

expect Scale.power(-2).multiplier(number("0.5")) == number("4")

data Figures { older_by: Number }

Figures is Inputs {
  fn look_up(self, reference: Reference) -> Number? {
    Reference { series, lag } = reference
    if series == "older" { Number(3 + 4 * lag).times(@older_by) } else { Number(series.size - lag) }
  }
}

fn value_of(formula: Expression, older_by: Number) -> Number? {
  var unspent = budget.Budget()
  formula.evaluate(edit unspent, Figures { older_by })
}

// This is the harm, whatever the rules above say: a formula that has no finding may only change by
// the multiplier that its own dependents are then judged by.
fn expect_no_silent_change(formula: Expression) {
  Assessment { scale, findings } = assess_older(formula)
  if not findings.is_empty() { return }

  for factor in [number("1000"), number("1/7")] {
    multiplier = scale.multiplier(factor) else return
    expect value_of(formula, factor)
      == value_of(formula, Number(1)).map(value => value.times(multiplier))
  }
}

test "no generated formula changes its meaning without a finding" (sketch: Sketch) {
  expect_no_silent_change(sketch.expression())
}

test "no formula of two operators changes its meaning without a finding" {
  leaves = ["older", "lag(older, 1)", "other", "0", "5"].map(text => expression.parse(text))
  (outer, inner) = (each(Operator.all), each(Operator.all))
  for a in leaves {
    for b in leaves {
      for c in leaves {
        expect_no_silent_change(:binary(outer, :binary(inner, a, b), c))
        expect_no_silent_change(:binary(outer, a, :binary(inner, b, c)))
      }
    }
  }
}
