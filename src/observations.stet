// The figures that were reported for original series. They're added, and never changed.
import error
import json { Json }
import sql { Row }
import server/db { Tx }
import server/http
import server/verbs { Verbs }
import ./access { Economist }
import ./code { Code }
import ./errors
import ./number { Number }
import ./period { Period, Span }
import ./series
import ./vintages { Vintage }

pub fn add_routes(edit router: http.Router<Text>) {
  router.change("POST /series/:code/observations", add_observations)
}

data Observation is Json, Row { period: Period, value: Number }
data Batch is Json { observations: List<Observation> }
data Added is Json { added: Int, vintage: Vintage? = none }
data StoredObservation is Row { series: Code, period: Period, value: Number, vintage: Vintage }

// A figure that's sent again is accepted, so that a whole file can be loaded again once it has
// grown. One that differs refuses the whole batch.
fn add_observations(economist: Economist, edit tx: Tx, code: Code, batch: Batch) -> Added {
  target = error.found(series.find(edit tx, code))
  if target.kind != :original {
    fail error.conflict("only an original series has observations", code: "not_original")
  }

  var known = of_series(edit tx, code, target.frequency.all_time(), vintages.latest)
  var new = List<Observation>()
  for Observation { period, value } in batch.observations {
    target.check_frequency(period.frequency)
    if known.get(period) is some(earlier) {
      if earlier != value { fail changed(period, earlier) }
    } else {
      known[period] = value
      new.push(Observation { period, value })
    }
  }

  if new.is_empty() { return Added { added: 0 } }

  vintage = vintages.add(economist, edit tx, code)
  stored = new.map(each => {
    StoredObservation { series: code, period: each.period, value: each.value, vintage }
  })

  Added { added: tx.insert_all_into("observation", stored), vintage }
}

fn changed(period: Period, earlier: Number) -> error.Error {
  errors.explained(
    409,
    "observation_differs",
    `{period} already has the value {value}, and an observation never changes`,
    [("period", "{period}"), ("value", "{earlier}")],
  )
}

pub fn of_series(edit tx: Tx, code: Code, span: Span, as_of: Vintage) -> Map<Period, Number> {
  rows = tx.all<Observation>("""
    select period, value from observation
    where series = {code} and period between {span.from} and {span.to} and vintage <= {as_of}
    """)
  Map.of(rows, row => (row.period, row.value))
}
