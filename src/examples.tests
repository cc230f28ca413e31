// Short ways to write values in a test.
import ./number as numbers { Number }
import ./period as periods { Period, Span }

pub fn number(text: Str) -> Number { Number.read_saved(text) else panic("that's a number") }

pub fn period(text: Str) -> Period { Period.read(text) else panic("that's a period") }

pub fn span(from: Str, to: Str) -> Span { Span { from: period(from), to: period(to) } }

// `text` is written as in "2020=100 2021=104.5".
pub fn figures(text: Str) -> Map<Period, Number> {
  Map.of(text.words().list(), figure => {
    (when, value) = figure.cut('=')
    (period(when), number(value else ""))
  })
}
