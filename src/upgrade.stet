// Takes away the suggestions that earlier builds left on offer after a splice or a relink had made
// them wrong, by applying the rule in suggestions.stet to each of those in turn. A migration can't
// do that, since it takes a formula's scale to tell.
import sql { Row }
import server/db { Tx }
import ./code { Code }
import ./definitions
import ./expression { Expression }
import ./flags { Flag }
import ./number { Number }
import ./scale { Scale }
import ./suggestions

// A formula has no history but these flags, whose `place` is how it was written then. A splice's
// come after those of the formulas that they read.
data Rescaled is Row { splice: Code, formula: Code, place: Expression }

// It does nothing once it has been done.
pub fn check_suggestions(edit tx: Tx) {
  if tx.execute_one<Bool>("delete from suggestion_check returning is_due") is none { return }

  formulas = tx.all<Code>("select code from series where kind = 'formula'")
  rescaled = tx.all<Rescaled>("""
    select splice, formula, place from flag where kind = 'rescaled' and formula is not null order by id
    """)
  apply_splices(edit tx, formulas, rescaled)
  apply_relinks(edit tx, formulas, rescaled)
  suggestions.withdraw_behind_relinks(edit tx)
}

fn raised_by(moment: Moment) -> sql.Fragment<Flag> {
  "splice in (select joined from splice where made_at <= {moment})"
}

data Made is Row { joined: Code, older: Code, factor: Number, made_at: Moment }

fn apply_splices(edit tx: Tx, formulas: [Code], rescaled: [Rescaled]) {
  // The earliest builds didn't flag the formulas that they rescaled. So until a splice has flagged
  // one, any may have moved.
  var unknown = Map.of(formulas, code => (code, Scale.irregular))
  for splice in tx.all<Made>("select * from splice order by made_at") {
    own = rescaled.filter(each => each.splice == splice.joined)
    if not own.is_empty() { unknown.clear() }
    if splice.factor == Number(1) { continue }

    var moved = copy unknown
    for each in definitions.with_inputs(edit tx, [splice.older]) { moved[each.code] = :power(1) }
    for each in own { moved[each.formula] = scale.assess(each.place, moved).scale }
    earlier: sql.Fragment<Flag> = "{raised_by(splice.made_at)} and splice <> {splice.joined}"
    suggestions.withdraw_moved(edit tx, moved, among: earlier)
  }
}

// `until` is when the last of a splice's `relinked` flags was reviewed, or now if one is open.
data Relinked is Row { splice: Code, until: Moment }

// A relink doesn't record what it moved. So a formula counts if it depends on the splice now, or
// did when it was flagged, or if no flag shows how it used to be written.
fn apply_relinks(edit tx: Tx, formulas: [Code], rescaled: [Rescaled]) {
  unknown = Set.of(formulas).difference(Set.of(rescaled.map(each => each.formula)))
  for relinked in tx.all<Relinked>("""
    select splice, max(coalesce(reviewed_at, now())) as until
    from flag where kind = 'relinked' group by splice
    """) {
    var reached = unknown.union(Set.of(definitions.codes_reached_by(edit tx, [relinked.splice])))
    for each in rescaled {
      if reached.has_any(Set.of(each.place.inputs())) { reached.add(each.formula) }
    }

    suggestions.withdraw_moved_by_relink(edit tx, reached.keys(), among: raised_by(relinked.until))
  }
}
