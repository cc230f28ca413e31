// Reading a series' values, with the source and the conversion behind each.
import error
import json { Json }
import server/db { Tx }
import server/http
import server/verbs { Verbs }
import ./access { Reader }
import ./code { Code }
import ./definitions { Defined }
import ./figures
import ./flags { Flag }
import ./period { Period, Span }
import ./ranges
import ./reading { Conversion }
import ./series { Series }
import ./vintages { Vintage }
import ./workbook { Value, Workbook }

pub fn add_routes(edit router: http.Router<Text>) {
  router.query("GET /series/:code/values", show_values)
}

data Range is http.Query {
  from: Period? = none,
  to: Period? = none,
  vintage: Vintage = vintages.latest,
}

data Values is Json {
  series: Series,
  values: List<Value>,
  workings: List<Value>,
  open_flags: List<Flag>,
}

fn Range.span_in(self, shown: Series) -> Span {
  all_time = shown.frequency.all_time()
  (from, to) = (@from else all_time.from, @to else all_time.to)
  shown.check_frequency(from.frequency)
  shown.check_frequency(to.frequency)
  if from.index > to.index { fail error.bad_request("from is later than to") }
  Span { from, to }
}

fn show_values(_: Reader, edit tx: Tx, code: Code, range: Range) -> Values {
  claim if succeeds {
    any load(_, codes, span, as_of) returned book {
      codes == [code]
        and as_of == range.vintage
        and span.from == (range.from else result.series.frequency.all_time().from)
        and span.to == (range.to else result.series.frequency.all_time().to)
        and book.lists(result.values, code, span)
        and every value in result.workings { book.shows(value) }
    }
  }

  shown = error.found(series.find(edit tx, code))
  span = range.span_in(shown)
  var book = load(edit tx, [code], span, range.vintage)
  values = book.values(code, span)
  open_flags = flags.open_behind(edit tx, [code])
  Values { series: shown, values, workings: book.workings(values), open_flags }
}

// Works out these series over a span that has their frequency, as they were at a vintage.
pub fn load(edit tx: Tx, codes: [Code], span: Span, as_of: Vintage) -> Workbook {
  claim if succeeds {
    any definitions.with_inputs(_, asked, vintage) returned needed {
      asked == codes and vintage == as_of and any ranges.longest_lags(given) returned lags {
        given == needed and every each in needed { is_loaded(result, each, span, as_of, lags) }
      }
    }
  }

  needed = definitions.with_inputs(edit tx, codes, as_of)
  lags = ranges.longest_lags(needed)

  var book = Workbook()
  for at, each in needed {
    invariant every done in needed[..at] { is_loaded(book, done, span, as_of, lags) }

    spec earlier = book
    match each.definition {
      :original => {
        reach = span.reaching_back(lags[each.code])
        book.add_original(each.code, figures.of_series(edit tx, each.code, reach, as_of))
      }
      :joined(older, successor, factor, vintage) => book.add_joined(
        each.code,
        older,
        successor,
        Conversion { splice: each.code, factor, vintage },
      )
      :formula(formula) => book.add_formula(each.code, formula)
    }

    prove every done in needed[..at] { is_loaded(book, done, span, as_of, lags) } by {
      if done.definition is :formula(formula) {
        workbook.formula_is_kept(earlier, book, done.code, formula)
      }
    }
  }

  book
}

// `ranges.range_is_enough` shows that these observations are all that the span needs.
spec fn is_loaded(
  book: Workbook,
  each: Defined,
  span: Span,
  as_of: Vintage,
  lags: Map<Code, Int>,
) -> Bool {
  book.follows(each)
    and if each.definition is :original {
      any figures.of_series(_, code, reach, vintage) returned stored {
        code == each.code
          and vintage == as_of
          and book.has_original(code, stored)
          and every period: Period {
            if span.has_within(period, ranges.lag_of(lags, code)) { reach.has(period) }
          }
      }
    }
}
