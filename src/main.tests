// Runs the real server for the tests in scenes/, on a simulated network and clock. Their other
// helpers are in scene.tests.
import sql
import server/db { Schema }
import server/test_db

// The server starts beside an empty database.
pub fn with_server(steps: fn()) { test_db.run(main, database.Migrations.steps, steps) }

// The database starts with these migrations and rows, and the server runs the other migrations.
pub fn with_upgraded_server(migrations: [db.Step], rows: Sql, steps: fn()) {
  test_db.run(main, migrations, inserts: [rows], steps)
}
