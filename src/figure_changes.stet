// Saves a request's changes to an original series' figures, as one vintage. An observation is added
// and never changed, and each revision or withdrawal of it is kept beside it.
import sql { Row }
import server/db { Tx }
import ./access { Economist }
import ./code { Code }
import ./flags { Flag }
import ./number { Number }
import ./period { Period }
import ./staleness
import ./vintages { Reason, Vintage }

// `previous` is none if the period had no figure, and `value` is none if it's withdrawn.
pub data FigureChange { period: Period, previous: Number?, value: Number? }
FigureChange is Row

// There's no vintage if nothing changed. The flags are on the factors that were left stale.
pub data Saved { vintage: Vintage?, flags: List<Flag> }

data StoredObservation is Row { series: Code, period: Period, value: Number, vintage: Vintage }
data StoredRevision is Row { series: Code, change: FigureChange, vintage: Vintage }

// A period that's in `withdrawn` still has its observation, so a figure for it is a revision.
pub fn save(
  economist: Economist,
  edit tx: Tx,
  code: Code,
  changes: [FigureChange],
  withdrawn: Set<Period>,
  reason: Reason?,
) -> Saved {
  if changes.is_empty() { return Saved { vintage: none, flags: [] } }

  vintage = vintages.add(economist, edit tx, code, reason, changes.size)
  var new = List<StoredObservation>(), revisions = List<StoredRevision>()
  for change in changes {
    if change.previous is none
        and not withdrawn.has(change.period)
        and change.value is some(value) {
      new.push(StoredObservation { series: code, period: change.period, value, vintage })
    } else {
      revisions.push(StoredRevision { series: code, change, vintage })
    }
  }

  _ = tx.insert_all_into("observation", new)
  _ = tx.insert_all_into("revision", revisions)
  periods = Set.of(changes.map(change => change.period))
  Saved { vintage, flags: staleness.check(edit tx, code, periods, vintage) }
}
