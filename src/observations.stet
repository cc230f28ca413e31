// The figures that were reported for original series. An observation is added and never changed,
// and each revision or withdrawal of it is kept beside it.
import error
import json { Json }
import sql { Row }
import server/db { Tx }
import server/http
import server/row_ids
import server/verbs { Verbs }
import ./access { Economist }
import ./code { Code }
import ./errors
import ./figures { Observation }
import ./flags { Flag }
import ./number { Number }
import ./period { Period }
import ./reading { Figure }
import ./series { Series }
import ./staleness
import ./vintages { Reason, Vintage }

pub fn add_routes(edit router: http.Router<Text>) {
  router.change("POST /series/:code/observations", add_observations)
  router.change("POST /series/:code/revisions", add_revisions)
}

data Batch is Json { observations: List<Observation> }

data Release { reason: Reason, observations: List<Observation>?, withdraw: List<Period>? }
  where observations is not none or withdraw is not none, "must have observations or withdraw"

Release is Json

// `previous` is none if the period had no figure, and `value` is none if it's withdrawn.
data Change is Row { period: Period, previous: Number?, value: Number? }

data Added is Json { added: Int, vintage: Vintage?, flags: List<Flag> }

data Revised is Json {
  added: Int,
  revised: Int,
  withdrawn: Int,
  vintage: Vintage?,
  flags: List<Flag>,
}

// A flag on a factor is never deleted, so a repeated request can always be shown the first reply.
Added is row_ids.Searchable { skip flags }
Revised is row_ids.Searchable { skip flags }

// A figure that's sent again is accepted, so that a whole file can be loaded again once it has
// grown. One that differs, or whose period has been withdrawn, refuses the whole batch.
fn add_observations(economist: Economist, edit tx: Tx, code: Code, batch: Batch) -> Added {
  // Nothing is saved from a batch that has a withdrawn period.
  claim before save(_, _, _, _, _, _) {
    any figures.known_at(_, asked, span, as_of) returned now {
      asked == code and as_of == vintages.latest and every each in batch.observations {
        span.has(each.period) and not now.withdrawn.has(each.period)
      }
    }
  }

  target = original(edit tx, code)
  var known = figures.known_at(edit tx, code, target.frequency.all_time(), vintages.latest)
  if batch.observations.first_where(each => known.withdrawn.has(each.period)) is some(found) {
    fail was_withdrawn(found.period)
  }

  var changes = List<Change>()
  for Observation { period, value } in batch.observations {
    target.check_frequency(period.frequency)
    if known.figures.get(period) is some(earlier) {
      if earlier.value != value { fail changed(period, earlier.value) }
    } else {
      known.figures[period] = Figure { value }
      changes.push(Change { period, previous: none, value })
    }
  }

  saved = save(economist, edit tx, code, changes, known.withdrawn, none)
  Added { added: saved.added, vintage: saved.vintage, flags: saved.flags }
}

fn add_revisions(economist: Economist, edit tx: Tx, code: Code, release: Release) -> Revised {
  target = original(edit tx, code)
  var sent = Map<Period, Number?>()
  for Observation { period, value } in release.observations else [] {
    add_wanted(edit sent, target, period, value)
  }

  for period in release.withdraw else [] { add_wanted(edit sent, target, period, none) }

  known = figures.known_at(edit tx, code, target.frequency.all_time(), vintages.latest)
  changes = sent.filter_map((period, value) => {
    previous = known.figures.get(period)?.value
    if previous == value { none } else { Change { period, previous, value } }
  })

  save(economist, edit tx, code, changes, known.withdrawn, release.reason)
}

// A period that's to be withdrawn is wanted with no value.
fn add_wanted(edit sent: Map<Period, Number?>, target: Series, period: Period, value: Number?) {
  target.check_frequency(period.frequency)
  if sent.get_or_insert(period, value) != value {
    fail errors.explained(400, "two_values", `{period} has two values`, [("period", "{period}")])
  }
}

fn original(edit tx: Tx, code: Code) -> Series {
  found = error.found(series.find(edit tx, code))
  if found.kind != :original {
    fail error.conflict("only an original series has observations", code: "not_original")
  }

  found
}

fn changed(period: Period, earlier: Number) -> error.Error {
  errors.explained(
    409,
    "observation_differs",
    `{period} already has the value {value}, and an observation never changes`,
    [("period", "{period}"), ("value", "{earlier}")],
  )
}

fn was_withdrawn(period: Period) -> error.Error {
  errors.explained(
    409,
    "observation_withdrawn",
    `{period} has been withdrawn, and only a revision can give it a figure again`,
    [("period", "{period}")],
  )
}

data StoredObservation is Row { series: Code, period: Period, value: Number, vintage: Vintage }
data Revision is Row { series: Code, change: Change, vintage: Vintage }

// A period that's in `withdrawn` still has its observation, so a figure for it is a revision.
fn save(
  economist: Economist,
  edit tx: Tx,
  code: Code,
  changes: [Change],
  withdrawn: Set<Period>,
  reason: Reason?,
) -> Revised {
  if changes.is_empty() {
    return Revised { added: 0, revised: 0, withdrawn: 0, vintage: none, flags: [] }
  }

  vintage = vintages.add(economist, edit tx, code, reason, changes.size)
  var new = List<StoredObservation>(), revisions = List<Revision>()
  for change in changes {
    if change.previous is none
        and not withdrawn.has(change.period)
        and change.value is some(value) {
      new.push(StoredObservation { series: code, period: change.period, value, vintage })
    } else {
      revisions.push(Revision { series: code, change, vintage })
    }
  }

  _ = tx.insert_all_into("observation", new)
  _ = tx.insert_all_into("revision", revisions)
  periods = Set.of(changes.map(change => change.period))
  Revised {
    added: changes.count(change => change.previous is none),
    revised: changes.count(change => change.previous is not none and change.value is not none),
    withdrawn: changes.count(change => change.value is none),
    vintage,
    flags: staleness.check(edit tx, code, periods, vintage),
  }
}
