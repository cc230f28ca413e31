// Helpers for the tests that start from a database that an earlier build wrote.
import sql
import server/db { Schema }
import server/scenarios { TestClient }
import server/test_db
import ./database
import ./main as server
import ./scenes

// Each is named for the first of today's migrations that it lacked.
pub table EarlierBuild     | migration_count: Size {
  before_admin_token_check | 19
  before_flag_series       | 20
  before_vintages          | 22
  before_doubtful_factors  | 34
}

// Starts the server on that build's tables, with these rows in them, and runs a scene as the admin.
pub fn after_upgrade(build: EarlierBuild, inserts: [Sql], scene: fn(TestClient)) {
  steps = database.Migrations.steps[..build.migration_count]
  test_db.run(server.main, steps, inserts: inserts, () => scene(scenes.admin()))
}
