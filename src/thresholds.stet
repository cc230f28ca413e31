// Rounds a threshold that has been put on a new scale, to a decimal that an economist can send
// back.
import ./expression { Operator }
import ./fractions { Fraction }
import ./number { Number }

const digits = 12

pub type Position = left | right

// How a threshold is used: `x > 100` and an `alert_above` both have it on the right of `:above`.
pub data Use { operator: Operator, position: Position }

// A figure that's exactly at a threshold isn't above it. So that still holds if the threshold goes
// up a little, but not if it goes down.
table rounding(operator: Operator, position: Position) -> Round {
  :above or :at_most  | :right => :ceiling
  :above or :at_most  | :left  => :floor
  :below or :at_least | :right => :floor
  :below or :at_least | :left  => :ceiling
  _                   | _      => :half_up
}

// This is the harm. A suggestion isn't zero, and a figure that was exactly at the threshold, and
// has been multiplied as that was, gets the answer that it had.
pub spec fn Use.is_safe(self, threshold: Number, multiply_by: Number?, suggested: Number?) -> Bool {
  new = number.fraction_of(suggested) else return true
  multiple = number.fraction_of(multiply_by) else return false
  was = threshold.fraction()
  figure = was.times(multiple)
  (left, right) = if @position is :left { (new, figure) } else { (figure, new) }
  new.top != 0
    and if @operator is :above | :below | :at_least | :at_most {
      @operator.meaning(left, right) == @operator.meaning(was, was)
    }
}

// Returns none if the scale moved by no plain multiple, or if the result is too long to be sent.
pub fn Use.suggest(self, threshold: Number, multiply_by: Number?) -> Number? {
  claim @is_safe(threshold, multiply_by, result)

  multiple = try multiply_by
  exact = threshold.times(multiple)
  rounded = exact.to_digits(digits, rounding(@operator, @position))
  spec (figure, new) = (threshold.fraction().times(multiple.fraction()), rounded.fraction())
  proof fractions.equal_order(exact.fraction(), new, figure, new)
  if Number.read("{rounded}") is none { none } else { rounded }
}
