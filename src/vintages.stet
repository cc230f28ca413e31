// Numbers the requests that change figures or factors, so that a reader can see what came before.
import error
import json { Json }
import sql { Row }
import server/db { Page, Tx }
import server/http
import server/owned
import server/row
import server/verbs { Verbs }
import ./access { Economist, Reader }
import ./code { Code }
import ./number { Number }
import ./period { Period }
import ./series

pub fn add_routes(edit router: http.Router<Text>) {
  router.query("GET /series/:code/vintages", list_vintages)
}

// Observations from before there were vintages have 0.
pub type Vintage = Int where it >= 0

// Nothing comes after this one.
pub const latest: Vintage = Int.max_value()

pub type Reason = Text where 1 <= it.char_count() <= 2000

// The counter is a row and not a sequence, so that vintages are committed in order. Otherwise a
// slow request could add to a vintage that had already been read.
pub fn add(
  economist: Economist,
  edit tx: Tx,
  code: Code,
  reason: Reason?,
  change_count: Int,
) -> Vintage {
  vintage =
    row.required(tx.execute_one<Vintage>("update last_vintage set id = id + 1 returning id"))
  tx.execute("""
    insert into vintage (id, series, reason, change_count, made_by)
    values ({vintage}, {code}, {reason}, {change_count}, {economist.caller.id})
    """)
  vintage
}

// `previous` is none if the period had no figure, and `value` is none if it's withdrawn. A relink's
// change is of the factor, and has no period.
data ListedChange is Row { period: Period?, previous: Number?, value: Number? }

ListedChange is Json {
  previous as "from"
  value as "to"
}

data Listed is Json {
  vintage: Vintage,
  reason: Reason?,
  made_by: Text,
  made_at: Moment,
  changes: List<ListedChange>,
}

data Stored is Row {
  id: Vintage,
  reason: Reason?,
  change_count: Int,
  made_by: Text,
  made_at: Moment,
}

// One vintage can have over 100,000 changes, and a hundred of those wouldn't fit in a request's
// memory. So a page ends early once it has this many.
const changes_in_full_page = 50_000

fn list_vintages(_: Reader, edit tx: Tx, code: Code, paging: owned.Wanted<100>) -> Page<Listed> {
  _ = error.found(series.find(edit tx, code))
  rows: sql.Rows<Stored> = "select * from vintage where series = {code}"
  var page = tx.page<Stored>(rows, "id", paging.page())

  var change_count = 0
  last = page.items.find_where(each => {
    change_count += each.change_count
    change_count >= changes_in_full_page
  })

  if last is some(at) {
    page = tx.page<Stored>(rows, "id", db.PageRequest { ..paging.page(), limit: at + 1 })
  }

  var changes = changes_in(edit tx, code, page.items.map(each => each.id))
  items = page.items.map(each => {
    Stored { id, reason, made_by, made_at, .. } = each
    own = changes.swap_remove(id) else panic("a vintage has a change")
    Listed { vintage: id, reason, made_by, made_at, changes: own }
  })

  Page { items, next: page.next }
}

data StoredChange is Row { vintage: Vintage, change: ListedChange }

fn changes_in(edit tx: Tx, code: Code, ids: [Vintage]) -> Map<Vintage, List<ListedChange>> {
  rows = tx.all<StoredChange>("""
    select vintage, period, null as previous, value::text from observation
    where series = {code} and vintage = any({ids})
    union all
    select vintage, period, previous::text, value::text from revision
    where series = {code} and vintage = any({ids})
    union all
    select vintage, null, previous, factor from relink where splice = {code} and vintage = any({ids})
    order by period
    """)

  var changes = Map<Vintage, List<ListedChange>>()
  for StoredChange { vintage, change } in take rows {
    changes.get_or_insert(vintage, []).push(change)
  }

  changes
}
