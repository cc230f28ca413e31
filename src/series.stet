// The catalog of series.
import error
import json { Json }
import sql { Row }
import server/db { Page, Tx }
import server/http { Created }
import server/owned
import server/row_ids
import server/verbs { Verbs }
import ./access { Economist, Reader }
import ./code { Code }
import ./errors
import ./expression { Expression }
import ./period { Frequency }

pub type Title = Text where 1 <= it.char_count() <= 200

// An original series holds observations. The values of the other kinds are worked out from those.
pub type Kind = original | joined | formula
pub Kind is Json
pub Kind is Row

pub data Series {
  code: Code,
  title: Title,
  unit: Title,
  frequency: Frequency,
  kind: Kind,
  expression: Expression? = none,  // a formula's
  joined_into: Code? = none,       // the joined series that has taken its place
}

pub Series is Json
pub Series is Row

// A series is never deleted, so a repeated request can always be shown the first reply.
pub Series is row_ids.Searchable {
  skip code
  skip title
  skip unit
  skip expression
  skip joined_into
}

pub fn Series.check_frequency(self, wanted: Frequency) {
  if @frequency == wanted { return }
  fail errors.explained(422, "frequencies_differ", `{series} is {its}, and not {wanted}`, [
    ("series", @code),
    ("its", @frequency.name),
    ("wanted", wanted.name),
  ])
}

pub fn add_routes(edit router: http.Router<Text>) {
  router.change("POST /series", add_original)
  router.read("GET /series", list_series)
  router.query("GET /series/:code", show_series)
}

fn list_series(_: Reader, paging: owned.Wanted<100>) -> Page<Series> {
  rows: sql.Rows<Series> = "select * from series"
  db.page<Series>(rows, "code", paging.page())
}

fn show_series(_: Reader, edit tx: Tx, code: Code) -> Series { error.found(find(edit tx, code)) }

data NewSeries is Json { code: Code, title: Title, unit: Title, frequency: Frequency }

fn add_original(_: Economist, edit tx: Tx, new: NewSeries) -> Created<Series> {
  NewSeries { code, title, unit, frequency } = new
  added = Series { code, title, unit, frequency, kind: :original }
  insert(edit tx, added)
  Created(added)
}

pub fn find(edit tx: Tx, code: Code) -> Series? {
  tx.one<Series>("select * from series where code = {code}")
}

// For a code that was read from the database.
pub fn get(edit tx: Tx, code: Code) -> Series {
  find(edit tx, code) else panic("a series is never deleted")
}

// Finds a series that something new is to read, which can't be one that has been spliced.
pub fn current(edit tx: Tx, code: Code) -> Series {
  found = find(edit tx, code)
    else fail errors.explained(422, "unknown_series", `there's no series {series}`, [
      ("series", code),
    ])
  joined = found.joined_into else return found
  fail errors.explained(409, "already_spliced", `{series} has been spliced into {joined}`, [
    ("series", code),
    ("joined", joined),
  ])
}

// Finds the series in a request's path, whose figures are to change.
pub fn original(edit tx: Tx, code: Code) -> Series {
  found = error.found(find(edit tx, code))
  if found.kind != :original {
    fail error.conflict("only an original series has observations", code: "not_original")
  }

  found
}

pub fn insert(edit tx: Tx, new: Series) {
  if find(edit tx, new.code) is not none {
    fail error.conflict("another series has that code", code: "code_taken")
  }

  _ = tx.insert_all_into("series", [new])
}
