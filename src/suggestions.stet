// Rounds a threshold that has been put on a new scale, to a decimal that an economist can send
// back.
import ./expression { Operator }
import ./number { Number }

const digits = 12

pub type Side = left | right

// How a threshold is used: `x > 100` and an `alert_above` both have it on the right of `:above`.
pub data Use { operator: Operator, side: Side }

// A figure that's exactly at a threshold isn't above it. So that still holds if the threshold goes
// up a little, but not if it goes down.
table rounding(operator: Operator, side: Side) -> Round {
  :above or :at_most  | :right => :ceiling
  :above or :at_most  | :left  => :floor
  :below or :at_least | :right => :floor
  :below or :at_least | :left  => :ceiling
  _                   | _      => :half_up
}

// Returns none if the scale moved by no plain multiple, or if the result is too long to be sent.
pub fn Use.suggest(self, threshold: Number, multiply_by: Number?) -> Number? {
  rounded = threshold.times(try multiply_by).to_digits(digits, rounding(@operator, @side))
  if Number.read("{rounded}") is none { none } else { rounded }
}
