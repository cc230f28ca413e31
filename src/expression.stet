// The language of formulas, as in `(cpi / lag(cpi, 12) - 1) * 100 > 3`.
import scan { Scanner }
import ./budget { Budget }
import ./code { Code, code_characters }
import ./fractions { Fraction }
import ./number { Number }

// How many periods back a formula looks.
pub type Lag = Int where 0 <= it <= 1200

pub data Reference { series: Code, lag: Lag }

pub type Expression =
  | constant(Number)
  | reference(Reference)
  | negated(Expression)
  | binary(Operator, Expression, Expression)

// A higher rank binds more tightly.
const comparison_rank = 1
const sum_rank = 2
const product_rank = 3
const operand_rank = 4

pub table Operator | symbol: Str | rank: Int {
  at_least         | ">="        | comparison_rank
  at_most          | "<="        | comparison_rank
  above            | ">"         | comparison_rank
  below            | "<"         | comparison_rank
  plus             | "+"         | sum_rank
  minus            | "-"         | sum_rank
  times            | "*"         | product_rank
  over             | "/"         | product_rank
  lesser           | "min"       | operand_rank
  greater          | "max"       | operand_rank
}

pub spec fn Operator.meaning(self, left: Fraction, right: Fraction) -> Fraction? {
  (yes, no) = (fractions.whole(1), fractions.whole(0))
  match self {
    :at_least => if left.is_below(right) { no } else { yes }
    :at_most => if right.is_below(left) { no } else { yes }
    :above => if right.is_below(left) { yes } else { no }
    :below => if left.is_below(right) { yes } else { no }
    :plus => left.plus(right)
    :minus => left.minus(right)
    :times => left.times(right)
    :over => left.over(right)
    :lesser => if right.is_below(left) { right } else { left }
    :greater => if left.is_below(right) { right } else { left }
  }
}

// A comparison gives 1 or 0. Returns none for a division by zero.
pub fn Operator.apply(self, left: Number, right: Number) -> Number? {
  claim fractions.agree(number.fraction_of(result), @meaning(left.fraction(), right.fraction()))

  match self {
    :at_least => truth(left.compare(right) >= 0)
    :at_most => truth(left.compare(right) <= 0)
    :above => truth(left.compare(right) > 0)
    :below => truth(left.compare(right) < 0)
    :plus => left.plus(right)
    :minus => left.minus(right)
    :times => left.times(right)
    :over => left.over(right)
    :lesser => if left.compare(right) <= 0 { left } else { right }
    :greater => if left.compare(right) >= 0 { left } else { right }
  }
}

pub proof fn equal_operands(
  operator: Operator,
  a: Fraction,
  b: Fraction,
  c: Fraction,
  d: Fraction,
) {
  require a.equals(c), b.equals(d)
  claim fractions.agree(operator.meaning(a, b), operator.meaning(c, d))

  // There's a lemma for each kind of operator.
  fractions.equal_order(a, b, c, d)
  fractions.equal_sums(a, b.negated(), c, d.negated())
  fractions.equal_quotients(a, b, c, d)
}

fn truth(holds: Bool) -> Number {
  Number(if holds { 1 } else { 0 })
}

// Where a formula's inputs come from, in the period that's being worked out.
pub trait Inputs { look_up(self, reference: Reference) -> Number? }

pub spec fn Expression.meaning<T: Inputs>(self, inputs: T) -> Fraction? {
  match self {
    :constant(constant) => constant.fraction()
    :reference(reference) => number.fraction_of(inputs.look_up(reference))
    :negated(inner) => (try inner.meaning(inputs)).negated()
    :binary(operator, left, right) =>
      operator.meaning(try left.meaning(inputs), try right.meaning(inputs))
  }
}

// Returns none if an input has no value, or for a division by zero.
pub fn Expression.evaluate<T: Inputs>(self, edit budget: Budget, inputs: T) -> Number? {
  claim if succeeds {
    fractions.agree(number.fraction_of(result), @meaning(inputs))
  }

  budget.spend_on_step()
  value = try match self {
    :constant(constant) => some(constant)
    :reference(reference) => inputs.look_up(reference)
    :negated(inner) => (try inner.evaluate(edit budget, inputs)).negated()
    :binary(operator, left, right) => {
      first = try left.evaluate(edit budget, inputs)
      second = try right.evaluate(edit budget, inputs)
      proof if (left.meaning(inputs), right.meaning(inputs)) is (some(a), some(b)) {
        equal_operands(operator, first.fraction(), second.fraction(), a, b)
        fractions.agree_in_turn(
          number.fraction_of(operator.apply(first, second)),
          operator.meaning(first.fraction(), second.fraction()),
          operator.meaning(a, b),
        )
      }

      operator.apply(first, second)
    }
  }

  // This pays for the operation that the value goes into, before it's done.
  budget.spend_on_number(value)
  value
}

// Each is listed once, in the order that they're written.
pub fn Expression.references(self) -> List<Reference> {
  claim every reference: Reference { result.has(reference) == @mentions(reference) }

  var found = Set<Reference>()
  @add_references(edit found)
  found.keys()
}

pub fn Expression.inputs(self) -> List<Code> {
  claim every code: Code {
    result.has(code)
      == any reference: Reference { @mentions(reference) and reference.series == code }
  }

  Set.of(@references().map(reference => reference.series)).keys()
}

fn Expression.add_references(self, edit found: Set<Reference>) {
  claim every reference: Reference {
    found.has(reference) == ((old found).has(reference) or @mentions(reference))
  }

  match self {
    :constant(_) => {}
    :reference(reference) => _ = found.add(reference)
    :negated(inner) => inner.add_references(edit found)
    :binary(_, left, right) => {
      left.add_references(edit found)
      right.add_references(edit found)
    }
  }
}

pub spec fn Expression.mentions(self, wanted: Reference) -> Bool {
  match self {
    :constant(_) => false
    :reference(reference) => reference == wanted
    :negated(inner) => inner.mentions(wanted)
    :binary(_, left, right) => left.mentions(wanted) or right.mentions(wanted)
  }
}

pub spec fn Expression.contains(self, part: Expression) -> Bool {
  identical(self, part) or match self {
    :constant(_) | :reference(_) => false
    :negated(inner) => inner.contains(part)
    :binary(_, left, right) => left.contains(part) or right.contains(part)
  }
}

// Its value, if it reads no series.
pub spec fn Expression.fixed_value(self) -> Fraction? {
  match self {
    :constant(constant) => constant.fraction()
    :reference(_) => none
    :negated(inner) => (try inner.fixed_value()).negated()
    :binary(operator, left, right) =>
      operator.meaning(try left.fixed_value(), try right.fixed_value())
  }
}

pub proof fn fixed_meaning<T: Inputs>(formula: Expression, inputs: T) {
  claim formula.fixed_value() is none or formula.meaning(inputs) == formula.fixed_value()
}

// A formula depends on nothing but what it mentions.
pub proof fn same_inputs<T: Inputs>(formula: Expression, first: T, second: T) {
  require every input: Reference {
    if formula.mentions(input) { first.look_up(input) == second.look_up(input) }
  }

  claim formula.meaning(first) == formula.meaning(second)
}

pub proof fn equal_inputs<T: Inputs>(formula: Expression, first: T, second: T) {
  require every input: Reference {
    if formula.mentions(input) {
      fractions.agree(
        number.fraction_of(first.look_up(input)),
        number.fraction_of(second.look_up(input)),
      )
    }
  }

  claim fractions.agree(formula.meaning(first), formula.meaning(second))

  if formula is :negated(inner) { equal_inputs(inner, first, second) }
  if formula is :binary(operator, left, right) {
    equal_inputs(left, first, second)
    equal_inputs(right, first, second)
    if (left.meaning(first), right.meaning(first), left.meaning(second), right.meaning(second))
        is (some(a), some(b), some(c), some(d)) {
      equal_operands(operator, a, b, c, d)
    }
  }
}

pub proof fn needs_its_inputs<T: Inputs>(formula: Expression, inputs: T, input: Reference) {
  require formula.mentions(input), inputs.look_up(input) is none
  claim formula.meaning(inputs) is none
}

// ## Redirecting

pub fn Expression.redirected(self, older: Code, successor: Code, joined: Code) -> Expression {
  // Neither series is left behind.
  claim if joined != older and joined != successor {
    not result.reads(older) and not result.reads(successor)
  }

  // Nothing else changes: no number, lag, operator or other series.
  claim differs_only_by(self, result, older, successor, joined)

  match self {
    :reference(reference) if reference.series == older or reference.series == successor =>
      :reference(Reference { series: joined, lag: reference.lag })
    :constant(_) | :reference(_) => self
    :negated(inner) => :negated(inner.redirected(older, successor, joined))
    :binary(operator, left, right) => :binary(
      operator,
      left.redirected(older, successor, joined),
      right.redirected(older, successor, joined),
    )
  }
}

spec fn Expression.reads(self, code: Code) -> Bool {
  match self {
    :constant(_) => false
    :reference(reference) => reference.series == code
    :negated(inner) => inner.reads(code)
    :binary(_, left, right) => left.reads(code) or right.reads(code)
  }
}

// Whether the two are the same, apart from `to` standing in for `a` or `b`.
spec fn differs_only_by(before: Expression, after: Expression, a: Code, b: Code, to: Code) -> Bool {
  match (before, after) {
    (:constant(was), :constant(now)) => was == now
    (:reference(was), :reference(now)) => was.lag == now.lag
      and (was.series == now.series or ((was.series == a or was.series == b) and now.series == to))
    (:negated(was), :negated(now)) => differs_only_by(was, now, a, b, to)
    (:binary(was, was_left, was_right), :binary(now, left, right)) => was == now
      and differs_only_by(was_left, left, a, b, to)
      and differs_only_by(was_right, right, a, b, to)
    else => false
  }
}

// ## Printing

pub Expression is Shown, FromText {
  fn text(self) -> Text {
    match self {
      :constant(value) => "{value}"
      :reference(Reference { series, lag }) => if lag == 0 {
        series
      } else {
        "lag({series}, {lag})"
      }
      :negated(inner) => "-{inner.text_at(operand_rank)}"
      :binary(operator, left, right) if operator.rank == operand_rank =>
        "{operator.symbol}({left}, {right})"
      :binary(operator, left, right) => {
        // Comparisons don't chain, and the others group from the left.
        left_rank = max(operator.rank, sum_rank)
        "{left.text_at(left_rank)} {operator.symbol} {right.text_at(operator.rank + 1)}"
      }
    }
  }

  fn read(text: Str) -> Expression? {
    parse(text) catch _ { none }
  }
}

fn Expression.text_at(self, least_rank: Int) -> Text {
  if self is :binary(operator, _, _) and operator.rank < least_rank { "({self})" } else { "{self}" }
}

// ## Parsing

const number_characters = ascii_set("0123456789.")

// Spaces don't count, and a name counts as one character. So a formula gets no longer by being
// printed or redirected, and its tree has no more parts than this.
pub fn length(text: Str) -> Int {
  var input = scan.new(text), count = 0
  while input.skip_to_token() is some(byte) {
    if byte is 'a'..='z' { input.skip_while(code_characters) } else { _ = input.next() }
    count += 1
  }

  count
}

pub fn parse(text: Str) -> Expression {
  var input = scan.new(text)
  whole = parse_rank(edit input, comparison_rank) catch TooDeep(_) {
    fail input.error("it's nested too deeply")
  }

  input.expect_end()
  whole
}

// Reads operands that are joined by operators of this rank or higher.
fn parse_rank(edit input: Scanner, rank: Int) -> Expression {
  max_depth 200

  if rank == operand_rank {
    if input.eat_token("-") { return :negated(parse_rank(edit input, operand_rank)) }
    return parse_operand(edit input)
  }

  var left = parse_rank(edit input, rank + 1)
  while eat_operator(edit input, rank) is some(operator) {
    left = :binary(operator, left, parse_rank(edit input, rank + 1))
    if rank == comparison_rank { break }
  }

  left
}

fn eat_operator(edit input: Scanner, rank: Int) -> Operator? {
  for operator in Operator.all {
    if operator.rank == rank and input.eat_token(operator.symbol) { return operator }
  }

  none
}

fn parse_operand(edit input: Scanner) -> Expression {
  if input.eat_token("(") { return parse_up_to(edit input, ")") }

  digits = input.eat_word(number_characters)
  if not digits.is_empty() {
    return :constant(Number.read(digits) else fail input.error("expected a decimal number"))
  }

  name = parse_code(edit input)
  if not input.eat_token("(") { return :reference(Reference { series: name, lag: 0 }) }
  if name == "lag" { return :reference(parse_lag(edit input)) }

  function = Operator.all.first_where(operator => operator.symbol == name)
    else fail input.error("the only functions are lag, min and max")
  left = parse_up_to(edit input, ",")
  :binary(function, left, parse_up_to(edit input, ")"))
}

fn parse_up_to(edit input: Scanner, end: Str) -> Expression {
  inner = parse_rank(edit input, comparison_rank)
  input.expect_token(end)
  inner
}

fn parse_code(edit input: Scanner) -> Code {
  Code.of(input.eat_word(code_characters)) else fail input.error("expected a series or a number")
}

fn parse_lag(edit input: Scanner) -> Reference {
  series = parse_code(edit input)
  input.expect_token(",")
  lag = read_lag(input.eat_word(number_characters))
    else fail input.error("expected a number of periods from 0 to 1200")
  input.expect_token(")")
  Reference { series, lag }
}

fn read_lag(digits: Str) -> Lag? { Lag.of(try digits.to_int()) }
