// Runs the real server beside a database of its own, on a simulated network and clock. A file of
// scenes says `with main` to get the providers below.
import keys { FakeKeys }
import sql
import server/db { Schema }
import server/scenarios
import server/test_db

with scenarios

pub const admin_token: Str = "the admin's token for tests"

// The test database accepts any client, so its password is empty.
with Keys, KeyChecks =
  FakeKeys.with_keys([("DATABASE_URL", "".bytes), ("ADMIN_TOKEN", admin_token.bytes)])

pub fn with_server(scene: fn()) { test_db.run(main, database.Migrations.steps, scene) }

// Starts on the first release's tables, which hold `rows`.
pub fn with_upgraded_server(rows: [Sql], scene: fn()) {
  test_db.run(main, database.Migrations.steps[..10], inserts: rows, scene)
}
