// Helpers for the tests that run the real server beside an empty database.
import json
import keys { FakeKeys }
import sql
import server/db { Schema }
import server/scenarios { Reply, TestClient, as_user }
import server/test_db
import ./database
import ./main as server

pub const admin_token: Str = "the admin's token for tests"

// The test database accepts any client, so its password is empty.
pub fn test_keys() -> FakeKeys {
  FakeKeys.with_keys([("DATABASE_URL", "".bytes), ("ADMIN_TOKEN", admin_token.bytes)])
}

pub fn with_server(scene: fn()) { test_db.run(server.main, database.Migrations.steps, scene) }

// Runs a scene with an economist who is signed in.
pub fn with_economist(scene: fn(TestClient)) {
  with_server(() => scene(add_account("ann", "economist")))
}

pub fn with_token(name: Str, token: Str) -> TestClient {
  as_user(name).with_header("authorization", "Bearer {token}")
}

pub fn admin() -> TestClient { with_token("admin", admin_token) }

pub fn add_account(name: Str, role: Str) -> TestClient {
  body = json.object().put("name", name).put("role", role).finish()
  id = admin().post("/accounts", body).int_at("id")
  with_token(name, admin().post("/accounts/{id}/token", "").text_at("token"))
}

pub fn post_series(client: TestClient, code: Str, frequency: Str = "annual") -> Reply {
  body = json.object().put("code", code).put("title", "Prices").put("unit", "unit of {code}")
  client.post("/series", body.put("frequency", frequency).finish())
}

// The status and the code of a refusal, as in "409 code_taken".
pub fn refusal(reply: Reply) -> Text { "{reply.status()} {reply.text_at("code")}" }

// `figures` is written as in "2020=100 2021=104.5".
pub fn observe(client: TestClient, code: Str, figures: Str) -> Reply {
  client.post("/series/{code}/observations", "\{{observations(figures)}}")
}

pub fn revise(
  client: TestClient,
  code: Str,
  figures: Str,
  reason: Str = "A new release.",
) -> Reply {
  client.post("/series/{code}/revisions", "\{\"reason\":\"{reason}\",{observations(figures)}}")
}

// `periods` is written as in "2020 2021". With no `figures`, the request has no `observations`.
pub fn withdraw(client: TestClient, code: Str, periods: Str, figures: Str = "") -> Reply {
  more = if figures.is_empty() { "" } else { ",{observations(figures)}" }
  listed = json.encode(periods.words().map(period => "{period}"))
  client.post(
    "/series/{code}/revisions",
    "\{\"reason\":\"A mistake.\",\"withdraw\":{listed}{more}}",
  )
}

fn observations(figures: Str) -> Text {
  items = figures.words().map(figure => {
    (period, value) = figure.cut('=')
    "\{\"period\":\"{period}\",\"value\":{value else "null"}}"
  })

  "\"observations\":[{items.join(",")}]"
}

pub fn add_series(client: TestClient, code: Str, figures: Str, frequency: Str = "annual") {
  expect post_series(client, code, frequency).status() == 201
  expect observe(client, code, figures).status() == 200
}

// `more` is any other members of the request, as JSON.
pub fn splice(client: TestClient, older: Str, successor: Str, code: Str, more: Str = "") -> Reply {
  client.post("/splices", splice_body(older, successor, code, more))
}

pub fn splice_body(older: Str, successor: Str, code: Str, more: Str = "") -> Text {
  body = json.object().put("old", older).put("successor", successor).put("code", code)
  whole = body.put("title", "Joined").finish()
  if more.is_empty() { whole } else { "{whole.trim_suffix("}")},{more}}" }
}

pub fn relink(client: TestClient, code: Str, more: Str = "") -> Reply {
  members = if more.is_empty() { "" } else { ",{more}" }
  client.post("/splices/{code}/relink", "\{\"reason\":\"A better link.\"{members}}")
}

fn formula_body(expression: Str) -> json.Writer {
  json.object().put("title", "A formula").put("unit", "percent").put("expression", expression)
}

pub fn post_formula(client: TestClient, code: Str, expression: Str) -> Reply {
  client.post("/formulas", formula_body(expression).put("code", code).finish())
}

pub fn define(client: TestClient, code: Str, expression: Str) {
  expect post_formula(client, code, expression).status() == 201
}

pub fn edit_formula(client: TestClient, code: Str, expression: Str) -> Reply {
  client.put("/formulas/{code}", formula_body(expression).finish())
}

pub fn row_of(code: Str) -> Text {
  json.object().put("label", "A row").put("series", code).finish()
}

// A row that's labeled with its code.
pub fn alerting(code: Str, above: Str, below: Str? = none) -> Text {
  row = json.object().put("label", code).put("series", code).put("alert_above", above)
  if below is some(threshold) { row.put("alert_below", threshold).finish() } else { row.finish() }
}

// Each row is JSON.
pub fn draft_body(rows: [Text], from: Str = "2018", to: Str = "2022") -> Text {
  periods = json.object().put("from", from).put("to", to).finish()
  "\{\"title\":\"Bulletin\",\"periods\":{periods},\"rows\":[{rows.join(",")}]}"
}

pub fn draft(client: TestClient, rows: [Text], from: Str = "2018", to: Str = "2022") -> Int {
  client.post("/drafts", draft_body(rows, from, to)).int_at("id")
}

pub fn review(client: TestClient, flag: Int) -> Reply {
  client.post("/flags/{flag}/review", `{"note":"Checked."}`)
}

// The usual start: `old` and `new`, as vintages 1 and 2. Their factor is 0.8, unless the figures in
// `more_old` add to their overlap.
pub fn add_prices(client: TestClient, more_old: Str = "") {
  add_series(client, "old", "2019=121 2020=125 {more_old}")
  add_series(client, "new", "2020=100 2021=104")
}

// The same, spliced as `cpi`.
pub fn add_cpi(client: TestClient, more_old: Str = "") {
  add_prices(client, more_old)
  expect splice(client, "old", "new", "cpi").status() == 201
}

// Adds `newer` too. Once the first two are spliced, the factor from their series to it is 0.5.
pub fn add_three_bases(client: TestClient) {
  add_prices(client)
  add_series(client, "newer", "2021=52")
}

// Adds the formula `growth`, and a draft that shows it for 2021 alone. Returns the draft's path.
pub fn add_growth_draft(client: TestClient) -> Text {
  define(client, "growth", "cpi / lag(cpi, 1)")
  "/drafts/{draft(client, [row_of("growth")], from: "2021", to: "2021")}"
}

// A series' values, written as `observe` takes them.
pub fn values_of(client: TestClient, code: Str, query: Str = "") -> Text {
  figures_at(client.get("/series/{code}/values?{query}"), "values")
}

pub fn figures_at(reply: Reply, path: Str) -> Text {
  List
    .filled_by(reply.int_at("{path}.size"), at => {
      "{reply.text_at("{path}.{at}.period")}={reply.text_at("{path}.{at}.value")}"
    })
    .join(" ")
}

pub fn stored_observations() -> List<List<Text?>> {
  test_db.rows("select period, value from observation order by period")
}

// How many vintages, revisions, relinks and flags there are, and how many flags are open.
pub fn row_counts() -> Text? {
  test_db.rows("""
    select concat_ws(' ',
      (select count(*) from vintage), (select count(*) from revision), (select count(*) from relink),
      (select count(*) from flag), (select count(*) from flag where reviewed_at is null))
    """)[0][0]
}

// Sends a statement that no route would, which has to succeed.
pub fn run_sql(statement: sql.Statement) {
  with db.Pool = db.new_pool(), db.Db = test_db.of_scene() {
    db.transaction(tx => tx.execute(statement))
  }
}

// Returns the rule by which the database refused the statement, if it did.
pub fn rule_broken_by(statement: sql.Statement) -> Text? {
  run_sql(statement) catch e { return "{e.log_tag()}" }
  none
}
