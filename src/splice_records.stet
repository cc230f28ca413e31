// What's saved of a splice: the link that it was made with, and each relink since.
import json { Json }
import sql { Row }
import server/db { Tx }
import ./access { Economist }
import ./code { Code }
import ./link { Link, Overlap }
import ./number { Number }
import ./period { Period }
import ./vintages { Vintage }

// `factor` and `overlap` are the last relink's, if any. `overlap` is none if the factor was stated.
pub data Splice {
  code: Code,
  older: Code,
  successor: Code,
  factor: Number,
  overlap: Overlap?,
  made_by: Text,
  made_at: Moment,
}

pub Splice is Json {
  older as "old"
  writes_null = true
}

// A link has the same columns in both tables.
const link_columns: Sql = "factor, overlap, old_total, successor_total"

fn values_of(linked: Link) -> sql.Fragment<Link> {
  Link { factor, overlap } = linked
  periods = overlap?.periods else List<Period>()
  "{factor}, {periods}::text[], {overlap?.old_total}, {overlap?.successor_total}"
}

pub fn save_splice(
  economist: Economist,
  edit tx: Tx,
  joined: Code,
  older: Code,
  successor: Code,
  linked: Link,
) {
  tx.execute("""
    insert into splice (joined, older, successor, made_by, {link_columns})
    values ({joined}, {older}, {successor}, {economist.caller.id}, {values_of(linked)})
    """)
}

pub fn save_relink(edit tx: Tx, last: Splice, linked: Link, vintage: Vintage) {
  tx.execute("""
    insert into relink (splice, vintage, previous, {link_columns})
    values ({last.code}, {vintage}, {last.factor}, {values_of(linked)})
    """)
}

data StoredLink is Row {
  factor: Number,
  overlap: List<Period>,
  old_total: Number?,
  successor_total: Number?,
}

data Stored is Row {
  older: Code,
  successor: Code,
  first: StoredLink,
  made_by: Text,
  made_at: Moment,
}

// Returns none if the factor was stated.
fn StoredLink.used_overlap(self) -> Overlap? {
  Overlap { periods: @overlap, old_total: try @old_total, successor_total: try @successor_total }
}

pub fn find(edit tx: Tx, code: Code) -> Splice? {
  Stored { older, successor, first, made_by, made_at } =
    try tx.one<Stored>("select * from splice where joined = {code}")
  last = tx.one<StoredLink>(
    "select * from relink where splice = {code} order by vintage desc limit 1"
  ) else first
  Splice {
    code,
    older,
    successor,
    factor: last.factor,
    overlap: last.used_overlap(),
    made_by,
    made_at,
  }
}
