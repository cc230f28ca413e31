// Suggestions on the flags that earlier builds raised.
import json
import keys
import sql
import server/db { Schema }
import server/scenarios { TestClient }
import server/test_db
import ./database
import ./main as server
import ./scenes { add_series, splice, test_keys }

with scenarios, Keys, keys.KeyChecks = test_keys()

// Starts the server on a database from before flags had a series, which it migrates.
fn after_upgrade(inserts: [Sql], scene: fn(TestClient)) {
  before_flag_series = database.Migrations.steps[..20]
  test_db.run(server.main, before_flag_series, inserts: inserts, () => scene(scenes.admin()))
}

// Each open flag on a threshold, as in "120 by 0.8: 96".
fn thresholds(client: TestClient) -> List<Text> {
  json.parse(client.get("/flags?open=true").body).at("items").items().filter_map(flag => {
    line = "{try flag.at("threshold").opt_text()} by {flag.at("multiply_by").text()}"
    if flag.at("suggested").opt_text() is some(value) { "{line}: {value}" } else { line }
  })
}

const a_to_b: Sql = """
  insert into series (code, title, unit, frequency, kind, joined_into) values
    ('j', 'Prices', 'index', 'annual', 'joined', null),
    ('a', 'Prices', 'index', 'annual', 'original', 'j'),
    ('b', 'Prices', 'index', 'annual', 'original', 'j');
  insert into observation values ('a', '2019', 121), ('a', '2020', 125), ('b', '2020', 100);
  insert into series_input values ('j', 'a'), ('j', 'b');
  insert into splice values ('j', 'a', 'b', '0.8', array['2020'], '125', '100', '1', now() - interval '1 day')
  """

// `f` was `a * 2`.
const flagged_alert: Sql = """
  insert into series (code, title, unit, frequency, kind, expression)
  values ('f', 'Double', 'index', 'annual', 'formula', 'j * 2');
  insert into series_input values ('f', 'j');
  insert into draft (title, first_period, last_period) values ('Bulletin', '2019', '2020');
  insert into draft_row values (1, 1, 'Double', 'f', 240);
  insert into flag (splice, formula, draft, kind, place, threshold, multiply_by, suggested) values
    ('j', 'f', null, 'rescaled', 'a * 2', null, '0.8', null),
    ('j', null, 1, 'threshold', 'alert_above of row 1, Double', '240', '0.8', '192')
  """

test "a splice withdraws an earlier build's suggestion for an alert that has been edited out" {
  after_upgrade([a_to_b, flagged_alert], admin => {
    for code in ["c", "w", "x"] { add_series(admin, code, "2020=50") }
    scenes.define(admin, "unrelated", "w * 2")
    _ = splice(admin, "w", "x", "y", `"factor":3`)
    expect thresholds(admin) == ["240 by 0.8: 192"]

    rows = [scenes.row_of(each("f", "y"))]
    expect admin.put("/drafts/1", scenes.draft_body(rows)).status() == 204
    expect splice(admin, "j", "c", "k").status() == 201
    expect thresholds(admin) == ["240 by 0.8"]
  })
}

test "an earlier build's flag on a draft loses its suggestion once any row is behind a relink" {
  after_upgrade([a_to_b, flagged_alert], admin => {
    for code in ["w", "x"] { add_series(admin, code, "") }
    _ = splice(admin, "w", "x", "y", `"factor":3`)
    _ = scenes.relink(admin, "y", `"factor":4`)
    expect thresholds(admin) == ["240 by 0.8: 192"]

    rows = [scenes.row_of("f"), scenes.row_of("y")]
    expect admin.put("/drafts/1", scenes.draft_body(rows)).status() == 204
    expect thresholds(admin) == ["240 by 0.8"]
  })
}
