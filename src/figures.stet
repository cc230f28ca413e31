// Reads an original series' figures as they were at a vintage. A figure is its observation, unless
// a revision has replaced or withdrawn that.
import json { Json }
import sql { Row }
import server/db { Tx }
import ./code { Code }
import ./definitions
import ./number { Number }
import ./period { Period, Span }
import ./reading { Figure }
import ./vintages { Vintage }

pub data Observation { period: Period, value: Number }
pub Observation is Json
pub Observation is Row

// The figures that were the latest at a vintage.
pub fn of_series(edit tx: Tx, code: Code, span: Span, as_of: Vintage) -> Map<Period, Figure> {
  claim if succeeds {
    any known_at(_, asked, reach, vintage) returned known {
      asked == code and reach == span and vintage == as_of and result == known.figures
    }
  }

  known_at(edit tx, code, span, as_of).figures
}

// `withdrawn` has the periods that once had a figure, and have none.
pub data Known { figures: Map<Period, Figure>, withdrawn: Set<Period> }

data LastRevision is Row { period: Period, value: Number?, vintage: Vintage }

pub fn known_at(edit tx: Tx, code: Code, span: Span, as_of: Vintage) -> Known {
  // A period has no figure if its last revision withdrew it.
  claim if succeeds {
    any Tx.all<LastRevision>(_, _) returned rows {
      every last in rows {
        if last.value is none {
          result.withdrawn.has(last.period) and not result.figures.has(last.period)
        }
      }
    }
  }

  var figures = first_reported(edit tx, code, span, as_of), withdrawn = Set<Period>()
  revisions = tx.all<LastRevision>("""
    select distinct on (period) period, value, vintage from revision
    where series = {code} and period between {span.from} and {span.to} and vintage <= {as_of}
    order by period desc, vintage desc
    """)
  spec found = revisions
  for at, LastRevision { period, value, vintage } in take revisions {
    invariant every done in found[..at] {
      if done.value is none { withdrawn.has(done.period) and not figures.has(done.period) }
    }

    match take value {
      some(latest) => {
        edit figure = figures[period]
        first_value = replace(edit figure.value, latest)
        figure.revised = Box.of(reading.Revised { vintage, first_value })
      }
      none => {
        _ = figures.swap_remove(period)
        withdrawn.add(period)
      }
    }
  }

  Known { figures, withdrawn }
}

fn first_reported(edit tx: Tx, code: Code, span: Span, as_of: Vintage) -> Map<Period, Figure> {
  rows = tx.all<Observation>("""
    select period, value from observation
    where series = {code} and period between {span.from} and {span.to} and vintage <= {as_of}
    """)
  Map.of(rows, row => (row.period, Figure { value: row.value }))
}

// The periods in which an original or a joined series now has a value, without working any out.
// That's wherever the series behind it were given a figure more often than they had one withdrawn.
pub fn periods_of(edit tx: Tx, code: Code, span: Span) -> Set<Period> {
  codes = definitions.with_inputs(edit tx, [code]).map(each => each.code)
  Set.of(tx.all<Period>("""
    select period from (
      select series, period, 1 as figures from observation
      union all
      select series, period, num_nonnulls(value) - num_nonnulls(previous) from revision) change
    where series = any({codes}) and period between {span.from} and {span.to}
    group by period having sum(figures) > 0
    """))
}
