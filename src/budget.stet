// Limits the work of one calculation. Exact numbers have no fixed size, and a few formulas that
// square each other would otherwise take any amount of time and memory.
import error
import ./number { Number }
import ./reading { Reading }

// A cost stands for both time and memory. These were set by measuring, so that all of the budget
// comes to a few seconds at most, and fits in a request's memory (test/largest.py). It's enough to
// show over 100,000 observations.
const whole_budget = 140_000_000
const cost_of_item = 300
const cost_of_step = 5
const cost_of_byte = 5

pub type Budget { left: Int = whole_budget }

pub fn Budget.new() -> Budget { Budget {} }

fn Budget.spend(edit self, cost: Int) {
  if cost > @left {
    fail error.new(422, "that's too much to work out at once: use fewer periods", code: "too_large")
  }

  @left -= cost
}

// For values, conversions and inputs that are kept or shown.
pub fn Budget.spend_on_items(edit self, count: Int) { @spend(count * cost_of_item) }

// For what a shown value has besides: its texts, and its place in the reply.
pub fn Budget.spend_on_showing(edit self) { @spend(2 * cost_of_item) }

pub fn Budget.spend_on_step(edit self) { @spend(cost_of_step) }

pub fn Budget.spend_on_text(edit self, text: Str) { @spend(text.size * cost_of_byte) }

// For an operation on a number, or for showing it. Each takes quadratic time.
pub fn Budget.spend_on_number(edit self, number: Number) {
  words = number.top.magnitude.limbs.size + number.bottom.magnitude.limbs.size
  @spend(10 * words * words)
}

pub fn Budget.spend_on_reading(edit self, each: Reading) {
  @spend_on_items(1 + each.conversions.size)
  @spend_on_number(each.value)
  if each.observed.revised is some(revised) { @spend_on_number(revised.first_value) }
  for conversion in each.conversions { @spend_on_number(conversion.factor) }
}
