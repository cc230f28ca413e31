// Short ways to write values in a test.
import ./expression { Expression, Operator, Reference }
import ./number as numbers { Number }
import ./period as periods { Period, Span }

pub fn number(text: Str) -> Number { Number.read_saved(text) else panic("that's a number") }

pub fn period(text: Str) -> Period { Period.read(text) else panic("that's a period") }

pub fn span(from: Str, to: Str) -> Span { Span { from: period(from), to: period(to) } }

// `text` is written as in "2020=100 2021=104.5".
pub fn figures(text: Str) -> Map<Period, Number> {
  Map.of(text.words().list(), figure => {
    (when, value) = figure.cut('=')
    (period(when), number(value else ""))
  })
}

// A generated formula. It has few series, so that they often meet.
pub type Sketch =
  | constant(u8)
  | series(Name, is_lagged: Bool)
  | negated(Sketch)
  | binary(Operator, Sketch, Sketch)

pub type Name = older | successor | other

pub fn Sketch.expression(self) -> Expression {
  match self {
    :constant(value) => :constant(Number(value))
    :series(name, is_lagged) =>
      :reference(Reference { series: name.name, lag: if is_lagged { 1 } else { 0 } })
    :negated(inner) => :negated(inner.expression())
    :binary(operator, left, right) => :binary(operator, left.expression(), right.expression())
  }
}

// A generated formula of one operator, for a chain of them.
// `previous` is the formula before this one, so a change of scale can pass down a chain.
pub type Input = older | lagged_older | successor | wages | previous
pub type Operand = input(Input) | zero | hundred
pub data Step { operator: Operator, input: Input, operand: Operand, is_input_first: Bool }

fn Input.written(self, previous: Str) -> Text {
  match self {
    :lagged_older => "lag(older, 1)"
    :previous => previous
    else => @name
  }
}

pub fn Step.expression(self, previous: Str) -> Expression {
  input = expression.parse(@input.written(previous))
  operand = expression.parse(match @operand {
    :input(other) => other.written(previous)
    :zero => "0"
    :hundred => "100"
  })

  (left, right) = if @is_input_first { (input, operand) } else { (operand, input) }
  :binary(@operator, left, right)
}
