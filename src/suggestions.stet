// When a suggestion is lost. thresholds.stet works one out from a single splice's factor, so it's
// only right while nothing else has moved the scale. A new flag's suggestion is withheld, and an
// open flag's is withdrawn for good, in three cases:
//
// - Flagged again: two splices have open flags on one formula, or on one series in a draft.
// - Moved: a splice or a relink moves the quantity that the threshold met.
// - Behind a relink: the threshold depends on a splice whose `relinked` flag is open.
//
// A reviewed flag never changes. Earlier builds' flags say less, so the last section adds to these.
import sql { Row }
import server/db { Tx }
import ./code { Code }
import ./definitions
import ./expression { Expression }
import ./flags { Concern, Flag }
import ./scale { Scale }

// Applies the first two cases, just before a change of scale raises these concerns. It starts at
// the series `origin`, and `scales` has each series that it moves.
pub fn before_raising(
  edit tx: Tx,
  origin: Code,
  edit concerns: List<Concern>,
  scales: Map<Code, Scale>,
) {
  claim if succeeds { differ_only_by_withholding(old concerns, concerns) }

  // A joined series' inputs are the codes that it has gone by, which earlier flags still use.
  renamed = Map.of(definitions.with_inputs(edit tx, [origin]), each => (each.code, origin))
  var moved = copy scales
  if scales.get(origin) is some(moves_by) {
    for code, _ in renamed { moved[code] = moves_by }
  }

  // A draft's open flags come under "moved", since its rows are only flagged for moving.
  withdraw_on_formulas(edit tx, concerns.filter_map(concern => concern.formula))
  withdraw_moved(edit tx, moved)
  withhold_flagged_again(edit tx, edit concerns, renamed)
}

pub spec fn differ_only_by_withholding(before: [Concern], after: [Concern]) -> Bool {
  after.size == before.size and every at, concern in before {
    after[at] == concern or after[at] == Concern { ..concern, suggested: none }
  }
}

// A flag that's open, and still has its suggestion.
const is_on_offer: Sql = "reviewed_at is null and suggested is not null"

// ## Flagged again

// A whole formula, or the series that a draft's row showed.
data Subject is Row { formula: Code?, draft: Int?, series: Code? }

fn Subject.as_now(self, renamed: Map<Code, Code>) -> Subject {
  Subject { ..self, series: @series.map(code => renamed.get(code) else code) }
}

// Where an earlier flag is still open, a threshold may be two scales out of date, and either
// splice's multiplier alone would mislead.
fn withhold_flagged_again(edit tx: Tx, edit concerns: List<Concern>, renamed: Map<Code, Code>) {
  claim if succeeds { differ_only_by_withholding(old concerns, concerns) }

  unreviewed = Set.of(open_subjects(edit tx, concerns).map(each => each.as_now(renamed)))
  for at, edit concern in concerns {
    invariant every done in 0..at {
      concerns[done] == (old concerns)[done]
        or concerns[done] == Concern { ..(old concerns)[done], suggested: none }
    }

    subject = Subject { formula: concern.formula, draft: concern.draft, series: concern.series }
    if unreviewed.has(subject) or unreviewed.has(subject.as_earlier_builds_saved_it()) {
      concern.suggested = none
    }
  }
}

fn open_subjects(edit tx: Tx, concerns: [Concern]) -> List<Subject> {
  formulas = concerns.filter_map(concern => concern.formula)
  drafts = concerns.filter_map(concern => concern.draft)
  tx.all<Subject>("""
    select distinct formula, draft, series from flag
    where reviewed_at is null and (formula = any({formulas}) or draft = any({drafts}))
    """)
}

fn withdraw_on_formulas(edit tx: Tx, formulas: [Code]) {
  if formulas.is_empty() { return }
  tx.execute("update flag set suggested = null where {is_on_offer} and formula = any({formulas})")
}

// ## Moved

// It goes by what each flag recorded, since a threshold that was edited out gets no new flag, and
// may be put back. However it has been edited, its quantity came from the flag's own splice.
pub fn withdraw_moved(edit tx: Tx, moved: Map<Code, Scale>, among: sql.Fragment<Flag> = "true") {
  codes = moved.keys()
  tx.execute("""
    update flag set suggested = null
    where {is_on_offer} and {among} and (series = any({codes}) or splice = any({codes}))
    """)
  withdraw_where_place_moved(edit tx, moved, among)
  withdraw_where_row_is_unknown(edit tx, codes, among)
}

data Placed is Row { id: Int, place: Expression }

// On a formula, a flag's `place` is the part of it in which the threshold met its quantity.
fn withdraw_where_place_moved(edit tx: Tx, moved: Map<Code, Scale>, among: sql.Fragment<Flag>) {
  // A place can only have moved if it names a series that has. Splitting it at whatever can't be
  // in a code lets the database pick those out, so that the rest needn't be read and parsed.
  naming_moved = tx.all<Placed>("""
    select id, place from flag
    where {is_on_offer} and {among} and formula is not null
      and regexp_split_to_array(place, '[^a-z0-9_]+') && {moved.keys()}::text[]
    """)
  outdated = naming_moved.filter(flag => not scale.assess(flag.place, moved).findings.is_empty())
  if outdated.is_empty() { return }
  tx.execute("update flag set suggested = null where id = any({outdated.map(flag => flag.id)})")
}

// A relink moves just the periods that the old series fills. So all that it reaches has moved by
// no plain multiple, and not even a growth rate cancels that.
pub fn withdraw_moved_by_relink(edit tx: Tx, reached: [Code], among: sql.Fragment<Flag> = "true") {
  withdraw_moved(edit tx, Map.of(reached, code => (code, Scale.irregular)), among)
}

// ## Behind a relink

// While a `relinked` flag is open, a threshold that depends on its splice may still be on the last
// factor's scale. A splice, a relink, and an edit of a formula or a draft can each put one there,
// so each ends with this. Claims in main.stet stop any other write from making such a change.
pub fn withdraw_behind_relinks(edit tx: Tx) {
  relinked = tx.all<Code>("""
    select distinct splice from flag
    where reviewed_at is null and formula is null and draft is null and kind = 'relinked'
    """)
  if relinked.is_empty() { return }

  reached = definitions.codes_reached_by(edit tx, relinked)
  withdraw_on_formulas(edit tx, reached)
  withdraw_moved_by_relink(edit tx, reached)
}

// ## Flags that earlier builds raised
//
// Their flags on drafts have no `series`, so each counts as being about every row. Those builds
// also left some wrong suggestions on offer, which upgrade.stet withdraws once.

fn Subject.as_earlier_builds_saved_it(self) -> Subject { Subject { ..self, series: none } }

// The row may also have been taken out since. It may then have shown any formula that the flag's
// splice rescaled, and the earliest builds didn't say which those were.
fn withdraw_where_row_is_unknown(edit tx: Tx, moved: [Code], among: sql.Fragment<Flag>) {
  tx.execute("""
    update flag set suggested = null
    where {is_on_offer} and {among} and draft is not null and series is null
      and (draft in (select draft from draft_row where series = any({moved}))
        or splice in (select splice from flag where kind = 'rescaled' and formula = any({moved}))
        or (splice not in (select splice from flag where kind = 'rescaled')
          and exists (select 1 from series where kind = 'formula' and code = any({moved}))))
    """)
}
