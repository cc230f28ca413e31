// Published tables. Each is a finished document with its own values and workings, so nothing that
// happens later can reach it. Its draft lives on, for the next edition.
import error
import json { Json }
import sql { Row }
import server/db { Page, Tx }
import server/http { Anyone, Created }
import server/owned
import server/row
import server/verbs { Verbs }
import ./access { Economist }
import ./drafts
import ./flags
import ./layout { Table }
import ./series { Title }

pub fn add_routes(edit router: http.Router<Text>) {
  router.change("POST /drafts/:id/publish", publish)
  router.read("GET /publications", list_publications)
  router.read("GET /publications/:id", show_publication)
}

data Added is Json, Row { id: Int }

fn publish(economist: Economist, edit tx: Tx, id: Int) -> Created<Added> {
  // It saves the draft's table, and only if no flag is open on the draft or behind its rows.
  claim before save(_, _, table) {
    any drafts.find(_, asked) returned some(draft) {
      asked == id
        and any flags.open_behind(_, codes, ids) returned open {
          open.is_empty() and ids.has(id) and every each in draft.rows { codes.has(each.series) }
        }
        and any drafts.fill(_, layout) returned filled { layout == draft and filled == table }
    }
  }

  draft = error.found(drafts.find(edit tx, id))
  if not flags.open_behind(edit tx, draft.codes(), [id]).is_empty() {
    fail error.conflict("review the flags on the draft and its formulas first", code: "open_flags")
  }

  table = drafts.fill(edit tx, draft)
  Created(save(economist, edit tx, table))
}

fn save(economist: Economist, edit tx: Tx, table: Table) -> Added {
  document = json.encode(table)
  row.required(tx.execute_one<Added>("""
    insert into publication (title, document, published_by)
    values ({table.title}, {document}, {economist.caller.id}) returning id
    """))
}

data Listed is Json, Row { id: Int, title: Title, published_at: Moment }

fn list_publications(_: Anyone, paging: owned.Wanted<100>) -> Page<Listed> {
  rows: sql.Rows<Listed> = "select id, title, published_at from publication"
  db.page<Listed>(rows, "id", paging.page())
}

// The document is sent as it was stored, so a later build's format can't change it either.
fn show_publication(_: Anyone, id: Int) -> http.Response {
  http.json(200, error.found(db.one<Text>("select document from publication where id = {id}")))
}
