// Takes a new release of an original series, which may add, revise and withdraw figures.
import json { Json }
import server/db { Tx }
import server/http
import server/row_ids
import server/verbs { Verbs }
import ./access { Economist }
import ./code { Code }
import ./errors
import ./figure_changes { FigureChange, Saved }
import ./figures { Observation }
import ./flags { Flag }
import ./number { Number }
import ./period { Period }
import ./series { Series }
import ./vintages { Reason, Vintage }

pub fn add_routes(edit router: http.Router<Text>) {
  router.change("POST /series/:code/revisions", add_revisions)
}

data Release { reason: Reason, observations: List<Observation>?, withdraw: List<Period>? }
  where observations is not none or withdraw is not none, "must have observations or withdraw"

Release is Json

data RevisionReply is Json {
  added: Int,
  revised: Int,
  withdrawn: Int,
  vintage: Vintage?,
  flags: List<Flag>,
}

// A flag on a factor is never deleted, so a repeated request can always be shown the first reply.
RevisionReply is row_ids.Searchable { skip flags }

fn add_revisions(economist: Economist, edit tx: Tx, code: Code, release: Release) -> RevisionReply {
  target = series.original(edit tx, code)
  var sent = Map<Period, Number?>()
  for Observation { period, value } in release.observations else [] {
    add_wanted(edit sent, target, period, value)
  }

  for period in release.withdraw else [] { add_wanted(edit sent, target, period, none) }

  known = figures.known_at(edit tx, code, target.frequency.all_time(), vintages.latest)
  changes = sent.filter_map((period, value) => {
    previous = known.figures.get(period)?.value
    if previous == value { none } else { FigureChange { period, previous, value } }
  })

  Saved { vintage, flags } =
    figure_changes.save(economist, edit tx, code, changes, known.withdrawn, release.reason)
  RevisionReply {
    added: changes.count(change => change.previous is none),
    revised: changes.count(change => change.previous is not none and change.value is not none),
    withdrawn: changes.count(change => change.value is none),
    vintage,
    flags,
  }
}

// A period that's to be withdrawn is wanted with no value.
fn add_wanted(edit sent: Map<Period, Number?>, target: Series, period: Period, value: Number?) {
  target.check_frequency(period.frequency)
  if sent.get_or_insert(period, value) != value {
    fail errors.explained(400, "two_values", `{period} has two values`, [("period", "{period}")])
  }
}
