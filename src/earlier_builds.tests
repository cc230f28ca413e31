// Helpers for the tests that start from a database that an earlier build wrote.
import sql
import server/db { Schema }
import server/scenarios { TestClient }
import server/test_db
import ./database
import ./main as server
import ./scenes

// Each is named for the first of today's migrations that it lacked.
pub table EarlierBuild     | migration_count: Size {
  before_admin_token_check | 19
  before_flag_series       | 20
  before_vintages          | 22
  before_doubtful_factors  | 34
}

// Starts the server on that build's tables, with these rows in them, and runs a scene as the admin.
pub fn after_upgrade(build: EarlierBuild, inserts: [Sql], scene: fn(TestClient)) {
  steps = database.Migrations.steps[..build.migration_count]
  test_db.run(server.main, steps, inserts: inserts, () => scene(scenes.admin()))
}

// ## Rows as they saved them

// What a build from before flags had a series saved: a draft of `cpi` and `food`, and an open flag.
pub const flagged_draft: Sql = """
  insert into series (code, title, unit, frequency, kind)
  select code, 'Prices', 'index', 'annual', case code when 'cpi' then 'joined' else 'original' end
  from unnest(array['old', 'new', 'cpi', 'food']) code;
  insert into series_input values ('cpi', 'old'), ('cpi', 'new');
  update series set joined_into = 'cpi' where code in ('old', 'new');
  insert into splice (joined, older, successor, factor, overlap, made_by)
  values ('cpi', 'old', 'new', '0.8', array[]::text[], '1');
  insert into draft (title, first_period, last_period) values ('Bulletin', '2018', '2022');
  insert into draft_row values (1, 1, 'All', 'cpi', 120), (1, 2, 'Food', 'food', 120);
  insert into flag (splice, draft, kind, place, threshold, multiply_by, suggested)
  values ('cpi', 1, 'threshold', 'alert_above of row 1, All', '120', '0.8', '96')
  """

// `a` was spliced to `b` as `j` a day ago, with the factor 0.8.
pub const a_to_b: Sql = """
  insert into series (code, title, unit, frequency, kind, joined_into) values
    ('j', 'Prices', 'index', 'annual', 'joined', null),
    ('a', 'Prices', 'index', 'annual', 'original', 'j'),
    ('b', 'Prices', 'index', 'annual', 'original', 'j');
  insert into series_input values ('j', 'a'), ('j', 'b');
  insert into splice values ('j', 'a', 'b', '0.8', array['2020'], '125', '100', '1', now() - interval '1 day')
  """

// That splice flagged `f`, which was `a * 2`, and an alert on it.
pub const flagged_alert: Sql = """
  insert into series (code, title, unit, frequency, kind, expression)
  values ('f', 'Double', 'index', 'annual', 'formula', 'j * 2');
  insert into series_input values ('f', 'j');
  insert into draft (title, first_period, last_period) values ('Bulletin', '2019', '2020');
  insert into draft_row values (1, 1, 'Double', 'f', 240);
  insert into flag (splice, formula, draft, kind, place, threshold, multiply_by, suggested) values
    ('j', 'f', null, 'rescaled', 'a * 2', null, '0.8', null),
    ('j', null, 1, 'threshold', 'alert_above of row 1, Double', '240', '0.8', '192')
  """
