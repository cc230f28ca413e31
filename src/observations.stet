// Loads new figures into an original series. Only a revision can change one that's there.
import error
import json { Json }
import server/db { Tx }
import server/http
import server/row_ids
import server/verbs { Verbs }
import ./access { Economist }
import ./code { Code }
import ./errors
import ./figure_changes { FigureChange, Saved }
import ./figures { Observation }
import ./flags { Flag }
import ./number { Number }
import ./period { Period }
import ./reading { Figure }
import ./series
import ./vintages { Vintage }

pub fn add_routes(edit router: http.Router<Text>) {
  router.change("POST /series/:code/observations", add_observations)
}

data Batch is Json { observations: List<Observation> }

data Added is Json { added: Int, vintage: Vintage?, flags: List<Flag> }

// A flag on a factor is never deleted, so a repeated request can always be shown the first reply.
Added is row_ids.Searchable { skip flags }

// A figure that's sent again is accepted, so that a whole file can be loaded again once it has
// grown. One that differs, or whose period has been withdrawn, refuses the whole batch.
fn add_observations(economist: Economist, edit tx: Tx, code: Code, batch: Batch) -> Added {
  // Nothing is saved from a batch that has a withdrawn period.
  claim before figure_changes.save(_, _, _, _, _, _) {
    any figures.known_at(_, asked, span, as_of) returned now {
      asked == code and as_of == vintages.latest and every each in batch.observations {
        span.has(each.period) and not now.withdrawn.has(each.period)
      }
    }
  }

  target = series.original(edit tx, code)
  var known = figures.known_at(edit tx, code, target.frequency.all_time(), vintages.latest)
  if batch.observations.first_where(each => known.withdrawn.has(each.period)) is some(found) {
    fail was_withdrawn(found.period)
  }

  var changes = List<FigureChange>()
  for Observation { period, value } in batch.observations {
    target.check_frequency(period.frequency)
    if known.figures.get(period) is some(earlier) {
      if earlier.value != value { fail changed(period, earlier.value) }
    } else {
      known.figures[period] = Figure { value }
      changes.push(FigureChange { period, previous: none, value })
    }
  }

  Saved { vintage, flags } =
    figure_changes.save(economist, edit tx, code, changes, known.withdrawn, none)
  Added { added: changes.size, vintage, flags }
}

fn changed(period: Period, earlier: Number) -> error.Error {
  errors.explained(
    409,
    "observation_differs",
    `{period} already has the value {value}, and an observation never changes`,
    [("period", "{period}"), ("value", "{earlier}")],
  )
}

fn was_withdrawn(period: Period) -> error.Error {
  errors.explained(
    409,
    "observation_withdrawn",
    `{period} has been withdrawn, and only a revision can give it a figure again`,
    [("period", "{period}")],
  )
}
