// The figures that were reported for original series. An observation is added and never changed,
// and each revision of it is kept beside it.
import error
import json { Json }
import sql { Row }
import server/db { Tx }
import server/http
import server/row_ids
import server/verbs { Verbs }
import ./access { Economist }
import ./code { Code }
import ./errors
import ./flags { Flag }
import ./number { Number }
import ./period { Period, Span }
import ./reading { Figure }
import ./series { Series }
import ./staleness
import ./vintages { Reason, Vintage }

pub fn add_routes(edit router: http.Router<Text>) {
  router.change("POST /series/:code/observations", add_observations)
  router.change("POST /series/:code/revisions", add_revisions)
}

data Observation is Json, Row { period: Period, value: Number }
data Batch is Json { observations: List<Observation> }
data Release is Json { reason: Reason, observations: List<Observation> }

// `previous` is none if the figure is new.
data Change { period: Period, previous: Number?, value: Number }

data Added is Json { added: Int, vintage: Vintage?, flags: List<Flag> }
data Revised is Json { added: Int, revised: Int, vintage: Vintage?, flags: List<Flag> }

// A flag on a factor is never deleted, so a repeated request can always be shown the first reply.
Added is row_ids.Searchable { skip flags }
Revised is row_ids.Searchable { skip flags }

// A figure that's sent again is accepted, so that a whole file can be loaded again once it has
// grown. One that differs refuses the whole batch.
fn add_observations(economist: Economist, edit tx: Tx, code: Code, batch: Batch) -> Added {
  target = original(edit tx, code)
  var known = of_series(edit tx, code, target.frequency.all_time(), vintages.latest)
  var changes = List<Change>()
  for Observation { period, value } in batch.observations {
    target.check_frequency(period.frequency)
    if known.get(period) is some(earlier) {
      if earlier.value != value { fail changed(period, earlier.value) }
    } else {
      known[period] = Figure { value }
      changes.push(Change { period, previous: none, value })
    }
  }

  saved = save(economist, edit tx, code, changes, none)
  Added { added: saved.added, vintage: saved.vintage, flags: saved.flags }
}

fn add_revisions(economist: Economist, edit tx: Tx, code: Code, release: Release) -> Revised {
  target = original(edit tx, code)
  var sent = Map<Period, Number>()
  for Observation { period, value } in release.observations {
    target.check_frequency(period.frequency)
    if sent.get_or_insert(period, value) != value {
      fail errors.explained(400, "two_values", `{period} has two values`, [("period", "{period}")])
    }
  }

  known = of_series(edit tx, code, target.frequency.all_time(), vintages.latest)
  changes = sent.filter_map((period, value) => {
    previous = known.get(period)?.value
    if previous == value { none } else { Change { period, previous, value } }
  })

  save(economist, edit tx, code, changes, release.reason)
}

fn original(edit tx: Tx, code: Code) -> Series {
  found = error.found(series.find(edit tx, code))
  if found.kind != :original {
    fail error.conflict("only an original series has observations", code: "not_original")
  }

  found
}

fn changed(period: Period, earlier: Number) -> error.Error {
  errors.explained(
    409,
    "observation_differs",
    `{period} already has the value {value}, and an observation never changes`,
    [("period", "{period}"), ("value", "{earlier}")],
  )
}

data StoredObservation is Row { series: Code, period: Period, value: Number, vintage: Vintage }
data Revision is Row { content: StoredObservation, previous: Number }

fn save(
  economist: Economist,
  edit tx: Tx,
  code: Code,
  changes: [Change],
  reason: Reason?,
) -> Revised {
  if changes.is_empty() {
    return Revised { added: 0, revised: 0, vintage: none, flags: [] }
  }

  vintage = vintages.add(economist, edit tx, code, reason, changes.size)
  var new = List<StoredObservation>(), revisions = List<Revision>()
  for change in changes {
    content = StoredObservation {
      series: code,
      period: change.period,
      value: change.value,
      vintage,
    }

    match change.previous {
      none => new.push(content)
      some(previous) => revisions.push(Revision { content, previous })
    }
  }

  added = tx.insert_all_into("observation", new)
  revised = tx.insert_all_into("revision", revisions)
  periods = Set.of(changes.map(change => change.period))
  Revised { added, revised, vintage, flags: staleness.check(edit tx, code, periods, vintage) }
}

data LastRevision is Row { period: Period, value: Number, vintage: Vintage }

// The figures that were the latest at a vintage.
pub fn of_series(edit tx: Tx, code: Code, span: Span, as_of: Vintage) -> Map<Period, Figure> {
  var figures = first_reported(edit tx, code, span, as_of)
  revisions = tx.all<LastRevision>("""
    select distinct on (period) period, value, vintage from revision
    where series = {code} and period between {span.from} and {span.to} and vintage <= {as_of}
    order by period desc, vintage desc
    """)
  for LastRevision { period, value, vintage } in take revisions {
    edit figure = figures[period]
    first_value = replace(edit figure.value, value)
    figure.revised = Box.of(reading.Revised { vintage, first_value })
  }

  figures
}

fn first_reported(edit tx: Tx, code: Code, span: Span, as_of: Vintage) -> Map<Period, Figure> {
  rows = tx.all<Observation>("""
    select period, value from observation
    where series = {code} and period between {span.from} and {span.to} and vintage <= {as_of}
    """)
  Map.of(rows, row => (row.period, Figure { value: row.value }))
}
