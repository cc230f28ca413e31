// Tables that economists are still working on. They always show the latest values.
import error
import json { Json }
import sql
import server/db { Page, Tx }
import server/http { Created }
import server/owned
import server/row
import server/verbs { Verbs }
import ./access { Economist }
import ./flags { Flag }
import ./layout { Layout, Row, Table }
import ./period { Period, Span }
import ./series { Title }
import ./suggestions
import ./values
import ./vintages

pub fn add_routes(edit router: http.Router<Text>) {
  router.change("POST /drafts", add_draft)
  router.read("GET /drafts", list_drafts)
  router.query("GET /drafts/:id", show_draft)
  router.query("GET /drafts/:id/table", show_table)
  router.query("GET /drafts/:id/flags", show_flags)
  router.change("PUT /drafts/:id", replace_draft)
  router.change("DELETE /drafts/:id", delete_draft)
}

data Added is Json, sql.Row { id: Int }

fn add_draft(_: Economist, edit tx: Tx, new: Layout) -> Created<Added> {
  added = row.required(tx.execute_one<Added>("""
    insert into draft (title, first_period, last_period)
    values ({new.title}, {new.periods.from}, {new.periods.to}) returning id
    """))
  save_rows(edit tx, added.id, new)
  Created(added)
}

fn replace_draft(_: Economist, edit tx: Tx, id: Int, new: Layout) {
  tx.must_change("""
    update draft
    set title = {new.title}, first_period = {new.periods.from}, last_period = {new.periods.to}
    where id = {id}
    """)
  tx.execute("delete from draft_row where draft = {id}")
  save_rows(edit tx, id, new)
  suggestions.withdraw_behind_relinks(edit tx)
}

data StoredRow is sql.Row { draft: Int, position: Int, content: Row }

fn save_rows(edit tx: Tx, draft: Int, new: Layout) {
  var stored = List<StoredRow>()
  for index, content in new.rows {
    series.current(edit tx, content.series).check_frequency(new.periods.frequency())
    stored.push(StoredRow { draft, position: index + 1, content })
  }

  _ = tx.insert_all_into("draft_row", stored)
}

fn delete_draft(_: Economist, edit tx: Tx, id: Int) {
  tx.must_change("delete from draft where id = {id}")
}

data Listed is Json, sql.Row { id: Int, title: Title }

fn list_drafts(_: Economist, paging: owned.Wanted<100>) -> Page<Listed> {
  rows: sql.Rows<Listed> = "select id, title from draft"
  db.page<Listed>(rows, "id", paging.page())
}

fn show_draft(_: Economist, edit tx: Tx, id: Int) -> Layout { error.found(find(edit tx, id)) }

fn show_table(_: Economist, edit tx: Tx, id: Int) -> Table {
  fill(edit tx, error.found(find(edit tx, id)))
}

data OpenFlags is Json { open_flags: List<Flag> }

// These are what keep it from being published.
fn show_flags(_: Economist, edit tx: Tx, id: Int) -> OpenFlags {
  draft = error.found(find(edit tx, id))
  OpenFlags { open_flags: flags.open_behind(edit tx, draft.codes(), [id]) }
}

data Heading is sql.Row { title: Title, first_period: Period, last_period: Period }

pub fn find(edit tx: Tx, id: Int) -> Layout? {
  heading = try tx.one<Heading>("select * from draft where id = {id}")
  Layout {
    title: heading.title,
    periods: Span { from: heading.first_period, to: heading.last_period },
    rows: tx.all<Row>("select * from draft_row where draft = {id} order by position"),
  }
}

pub fn fill(edit tx: Tx, draft: Layout) -> Table {
  claim if succeeds {
    result.rows.size == draft.rows.size and any values.load(_, codes, span, as_of) returned book {
      span == draft.periods
        and as_of == vintages.latest
        and every each in draft.rows { codes.has(each.series) }
        and every value in result.workings { book.shows(value) }
        and every at, filled in result.rows {
          book.lists(filled.values, draft.rows[at].series, span)
            and filled.has_alerts_of(draft.rows[at])
        }
    }
  }

  var book = values.load(edit tx, draft.codes(), draft.periods, vintages.latest)
  rows = draft.rows.map(each => {
    shown = series.get(edit tx, each.series)
    each.filled(shown, book.values(each.series, draft.periods))
  })

  workings = book.workings(rows.flat_map(each => each.values))
  Table { title: draft.title, periods: draft.periods, rows, workings }
}
