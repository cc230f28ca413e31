// Places in formulas and drafts whose meaning a splice may have changed, and factors that need a
// check. A flag stays open until an economist reviews it, even if what it's about changes
// meanwhile.
import error
import format
import json { Json }
import sql { Row }
import server/db { Page, Tx }
import server/http
import server/owned
import server/row
import server/verbs { Verbs }
import ./access { Economist }
import ./code { Code }
import ./definitions
import ./expression { Expression }
import ./number { Number }
import ./scale { Scale }

pub fn add_routes(edit router: http.Router<Text>) {
  router.read("GET /flags", list_flags)
  router.change("POST /flags/:id/review", review)
}

pub type Kind =
  | threshold
  | mixed_scales
  | rescaled
  | both_sides
  | stale_factor
  | doubtful_factor
  | relinked

pub Kind is Json
pub Kind is Row

// It's about a formula, a draft, or else the splice's own factor. `multiply_by` is what this splice
// did to the quantity that meets the threshold, or to the whole of a `rescaled` formula or row, if
// that's a plain multiple. For a factor, it's what a relink does to that.
pub data Concern {
  splice: Code,
  formula: Code? = none,
  draft: Int? = none,
  series: Code? = none,  // what a draft's row showed, by the code that it had then
  kind: Kind,
  place: Text,
  threshold: Number? = none,
  multiply_by: Number? = none,
  suggested: Number? = none,
}

pub Concern is Json { skip series }
pub Concern is Row

pub data Flag {
  id: Int,
  concern: format.Flat<Concern>,
  reviewed_by: Text?,
  reviewed_at: Moment?,
  note: Text?,
}

pub Flag is Json
pub Flag is Row

// `scales` has each series that the splice moves. The concerns are taken, since a large splice has
// no room for them beside its flags.
pub fn raise(edit tx: Tx, older: Code, take concerns: List<Concern>, scales: Map<Code, Scale>) {
  // Each concern is saved as a flag, with its own suggestion or none.
  claim if succeeds {
    any Tx.insert_all_into<Concern>(_, _, saved) returned _ {
      saved.size == (old concerns).size and every at, concern in old concerns {
        saved[at] == concern or saved[at] == Concern { ..concern, suggested: none }
      }
    }
  }

  formulas = concerns.filter_map(concern => concern.formula)
  drafts = concerns.filter_map(concern => concern.draft)

  // A joined series' inputs are the codes that it has gone by, which earlier flags still use.
  renamed = Map.of(definitions.with_inputs(edit tx, [older]), each => (each.code, older))
  var moved = copy scales
  if scales.get(older) is some(moves_by) {
    for code, _ in renamed { moved[code] = moves_by }
  }

  // Where an earlier flag is still open, a threshold may be two scales out of date, and either
  // splice's multiplier alone would mislead.
  withdraw_suggestions(edit tx, formulas, moved)
  unreviewed = Set.of(open_subjects(edit tx, formulas, drafts).map(each => each.as_now(renamed)))
  for at, edit concern in concerns {
    invariant every done in 0..at {
      concerns[done] == (old concerns)[done]
        or concerns[done] == Concern { ..(old concerns)[done], suggested: none }
    }

    subject = Subject { formula: concern.formula, draft: concern.draft, series: concern.series }
    is_behind = unreviewed.has(subject) or unreviewed.has(Subject { ..subject, series: none })
    if is_behind { concern.suggested = none }
  }

  _ = tx.insert_all_into("flag", concerns)
}

pub fn raise_on_factor(edit tx: Tx, concern: Concern) -> Flag {
  row.required(tx.execute_one<Flag>("""
    insert into flag (splice, kind, place, multiply_by)
    values ({concern.splice}, {concern.kind}, {concern.place}, {concern.multiply_by}) returning *
    """))
}

pub fn of_splice(edit tx: Tx, splice: Code, first_id: Int = 0) -> List<Flag> {
  tx.all<Flag>("select * from flag where splice = {splice} and id >= {first_id} order by id")
}

// With no `series`, it's a whole formula, or every row of a draft. A draft's flag has none if it
// was raised before they were recorded.
data Subject is Row { formula: Code?, draft: Int?, series: Code? }

fn Subject.as_now(self, renamed: Map<Code, Code>) -> Subject {
  Subject { ..self, series: @series.map(code => renamed.get(code) else code) }
}

fn open_subjects(edit tx: Tx, formulas: [Code], drafts: [Int]) -> List<Subject> {
  tx.all<Subject>("""
    select distinct formula, draft, series from flag
    where reviewed_at is null and (formula = any({formulas}) or draft = any({drafts}))
    """)
}

data Placed is Row { id: Int, place: Expression }

// Open flags lose their suggestions if they're on these formulas. So do those whose quantity has
// moved, since a threshold that was edited out gets no new flag, and may be put back. However it
// has been edited, that quantity came from the flag's own splice.
pub fn withdraw_suggestions(
  edit tx: Tx,
  formulas: [Code],
  moved: Map<Code, Scale>,
  among: sql.Fragment<Flag> = "true",
) {
  codes = moved.keys()
  tx.execute("""
    update flag set suggested = null
    where reviewed_at is null and suggested is not null and {among}
      and (formula = any({formulas}) or series = any({codes}) or splice = any({codes}))
    """)

  // A draft's flag with no series is about every row, and about any that has been taken out. That
  // may have shown any formula that the splice rescaled, and the earliest builds didn't say which.
  tx.execute("""
    update flag set suggested = null
    where reviewed_at is null and suggested is not null and {among} and draft is not null and series is null
      and (draft in (select draft from draft_row where series = any({codes}))
        or splice in (select splice from flag where kind = 'rescaled' and formula = any({codes}))
        or (splice not in (select splice from flag where kind = 'rescaled')
          and exists (select 1 from series where kind = 'formula' and code = any({codes}))))
    """)

  naming_moved = tx.all<Placed>("""
    select id, place from flag
    where reviewed_at is null and suggested is not null and {among} and formula is not null
      and regexp_split_to_array(place, '[^a-z0-9_]+') && {codes}::text[]
    """)
  outdated = naming_moved.filter(flag => not scale.assess(flag.place, moved).findings.is_empty())
  tx.execute("update flag set suggested = null where id = any({outdated.map(flag => flag.id)})")
}

// While a `relinked` flag is open, a threshold that depends on its splice may still be on the last
// factor's scale. So call this after raising flags, or changing what a formula or a draft reads.
pub fn withdraw_behind_relinks(edit tx: Tx) {
  relinked = tx.all<Code>("""
    select distinct splice from flag
    where reviewed_at is null and formula is null and draft is null and kind = 'relinked'
    """)
  if relinked.is_empty() { return }

  reached = definitions.codes_reached_by(edit tx, relinked)
  withdraw_suggestions(edit tx, reached, Map.of(reached, code => (code, Scale.irregular)))
}

// The open flags on these series, on any formula or factor that they depend on, and on these
// drafts.
pub fn open_behind(edit tx: Tx, codes: [Code], drafts: [Int] = []) -> List<Flag> {
  claim if succeeds {
    any definitions.with_inputs(_, asked, _) returned behind {
      asked == codes and any open_on(_, reached, ids) returned open {
        open == result and ids == drafts and every each in behind { reached.has(each.code) }
      }
    }
  }

  open_on(edit tx, definitions.with_inputs(edit tx, codes).map(each => each.code), drafts)
}

fn open_on(edit tx: Tx, codes: [Code], drafts: [Int]) -> List<Flag> {
  tx.all<Flag>("""
    select * from flag
    where reviewed_at is null and (formula = any({codes}) or draft = any({drafts})
      or (formula is null and draft is null and splice = any({codes})))
    order by id
    """)
}

data Filter is http.Query { open: Bool? = none, splice: Code? = none }

fn list_flags(_: Economist, filter: Filter, paging: owned.Wanted<100>) -> Page<Flag> {
  var rows: sql.Rows<Flag> = "select * from flag"
  if filter.open is some(open) { rows = rows.where("(reviewed_at is null) = {open}") }
  if filter.splice is some(splice) { rows = rows.where("splice = {splice}") }
  db.page<Flag>(rows, "id", paging.page())
}

type Note = Text where 1 <= it.char_count() <= 2000
data Review is Json { note: Note }

fn review(economist: Economist, edit tx: Tx, id: Int, given: Review) {
  flag = error.found(tx.one<Flag>("select * from flag where id = {id}"))
  if flag.reviewed_at is not none {
    fail error.conflict("that flag has been reviewed already", code: "already_reviewed")
  }

  tx.must_change("""
    update flag set reviewed_by = {economist.caller.id}, reviewed_at = now(), note = {given.note}
    where id = {id}
    """)
}

// Reviews the flags that say that a splice's factor doesn't follow from its figures.
pub fn review_factor(economist: Economist, edit tx: Tx, splice: Code, note: Str) {
  tx.execute("""
    update flag set reviewed_by = {economist.caller.id}, reviewed_at = now(), note = {note}
    where reviewed_at is null and splice = {splice} and kind in ('stale_factor', 'doubtful_factor')
    """)
}
