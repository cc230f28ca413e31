// Short ways to write values in a test.
import ./expression { Expression, Operator, Reference }
import ./number as numbers { Number }
import ./period as periods { Period, Span }

pub fn number(text: Str) -> Number { Number.read_saved(text) else panic("that's a number") }

pub fn period(text: Str) -> Period { Period.read(text) else panic("that's a period") }

pub fn span(from: Str, to: Str) -> Span { Span { from: period(from), to: period(to) } }

// `text` is written as in "2020=100 2021=104.5".
pub fn figures(text: Str) -> Map<Period, Number> {
  Map.of(text.words().list(), figure => {
    (when, value) = figure.cut('=')
    (period(when), number(value else ""))
  })
}

// A generated formula. It has few series, so that they often meet.
pub type Sketch =
  | constant(u8)
  | series(Name, is_lagged: Bool)
  | negated(Sketch)
  | binary(Operator, Sketch, Sketch)

pub type Name = older | successor | other

pub fn Sketch.expression(self) -> Expression {
  match self {
    :constant(value) => :constant(Number(value))
    :series(name, is_lagged) =>
      :reference(Reference { series: name.name, lag: if is_lagged { 1 } else { 0 } })
    :negated(inner) => :negated(inner.expression())
    :binary(operator, left, right) => :binary(operator, left.expression(), right.expression())
  }
}
