// Places in formulas and drafts whose meaning a splice may have changed, and factors that need a
// check. A flag stays open until an economist reviews it, even if what it's about changes
// meanwhile. suggestions.stet says when it loses its suggestion.
import error
import format
import json { Json }
import sql { Row }
import server/db { Page, Tx }
import server/http
import server/owned
import server/row
import server/verbs { Verbs }
import ./access { Economist }
import ./code { Code }
import ./definitions
import ./number { Number }

pub fn add_routes(edit router: http.Router<Text>) {
  router.read("GET /flags", list_flags)
  router.change("POST /flags/:id/review", review)
}

pub type Kind =
  | threshold
  | mixed_scales
  | rescaled
  | both_sides
  | stale_factor
  | doubtful_factor
  | relinked

pub Kind is Json
pub Kind is Row

// It's about a formula, a draft, or else the splice's own factor. `multiply_by` is what this splice
// did to the quantity that meets the threshold, or to the whole of a `rescaled` formula or row, if
// that's a plain multiple. For a factor, it's what a relink does to that.
pub data Concern {
  splice: Code,
  formula: Code? = none,
  draft: Int? = none,
  series: Code? = none,  // what a draft's row showed, by the code that it had then
  kind: Kind,
  place: Text,
  threshold: Number? = none,
  multiply_by: Number? = none,
  suggested: Number? = none,
}

pub Concern is Json { skip series }
pub Concern is Row

pub fn on_factor(splice: Code, kind: Kind, multiply_by: Number? = none) -> Concern {
  Concern { splice, kind, place: splice, multiply_by }
}

pub data Flag {
  id: Int,
  concern: format.Flat<Concern>,
  reviewed_by: Text?,
  reviewed_at: Moment?,
  note: Text?,
}

pub Flag is Json
pub Flag is Row

pub fn raise(edit tx: Tx, concerns: [Concern]) {
  claim if succeeds {
    any Tx.insert_all_into<Concern>(_, _, saved) returned _ { saved == concerns }
  }

  _ = tx.insert_all_into("flag", concerns)
}

pub fn raise_on_factor(edit tx: Tx, concern: Concern) -> Flag {
  row.required(tx.execute_one<Flag>("""
    insert into flag (splice, kind, place, multiply_by)
    values ({concern.splice}, {concern.kind}, {concern.place}, {concern.multiply_by}) returning *
    """))
}

// A splice or a relink raises flags in several steps, and a later one can take a suggestion away.
// So each makes a mark first, and reads its flags back at the end.
pub type Mark { last_id: Int }

pub fn mark(edit tx: Tx) -> Mark {
  Mark { last_id: row.required(tx.one<Int>("select coalesce(max(id), 0) from flag")) }
}

// These are all the transaction's own, since it can't see what others have saved since it began.
pub fn raised_since(edit tx: Tx, start: Mark) -> List<Flag> {
  tx.all<Flag>("select * from flag where id > {start.last_id} order by id")
}

// The open flags on these series, on any formula or factor that they depend on, and on these
// drafts.
pub fn open_behind(edit tx: Tx, codes: [Code], drafts: [Int] = []) -> List<Flag> {
  claim if succeeds {
    any definitions.with_inputs(_, asked, _) returned behind {
      asked == codes and any open_on(_, reached, ids) returned open {
        open == result and ids == drafts and every each in behind { reached.has(each.code) }
      }
    }
  }

  open_on(edit tx, definitions.with_inputs(edit tx, codes).map(each => each.code), drafts)
}

fn open_on(edit tx: Tx, codes: [Code], drafts: [Int]) -> List<Flag> {
  tx.all<Flag>("""
    select * from flag
    where reviewed_at is null and (formula = any({codes}) or draft = any({drafts})
      or (formula is null and draft is null and splice = any({codes})))
    order by id
    """)
}

data Filter is http.Query { open: Bool? = none, splice: Code? = none }

fn list_flags(_: Economist, filter: Filter, paging: owned.Wanted<100>) -> Page<Flag> {
  var rows: sql.Rows<Flag> = "select * from flag"
  if filter.open is some(open) { rows = rows.where("(reviewed_at is null) = {open}") }
  if filter.splice is some(splice) { rows = rows.where("splice = {splice}") }
  db.page<Flag>(rows, "id", paging.page())
}

type Note = Text where 1 <= it.char_count() <= 2000
data Review is Json { note: Note }

fn review(economist: Economist, edit tx: Tx, id: Int, given: Review) {
  flag = error.found(tx.one<Flag>("select * from flag where id = {id}"))
  if flag.reviewed_at is not none {
    fail error.conflict("that flag has been reviewed already", code: "already_reviewed")
  }

  tx.must_change("""
    update flag set reviewed_by = {economist.caller.id}, reviewed_at = now(), note = {given.note}
    where id = {id}
    """)
}

// Reviews the flags that say that a splice's factor doesn't follow from its figures.
pub fn review_factor(economist: Economist, edit tx: Tx, splice: Code, note: Str) {
  tx.execute("""
    update flag set reviewed_by = {economist.caller.id}, reviewed_at = now(), note = {note}
    where reviewed_at is null and splice = {splice} and kind in ('stale_factor', 'doubtful_factor')
    """)
}
