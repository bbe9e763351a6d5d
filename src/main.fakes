// Starts the real server beside a database, on a simulated network and clock. A file of scenes says
// `with main`.
import keys { FakeKeys }
import sql
import server/db { Schema }
import server/scenarios
import server/test_db

with scenarios

pub const admin_token: Str = "the admin's token for tests"

// The test database accepts any client, so its password is empty.
with Keys, KeyChecks =
  FakeKeys.with_keys([("DATABASE_URL", "".bytes), ("ADMIN_TOKEN", admin_token.bytes)])

pub fn with_server(scene: fn()) { test_db.run(main, database.Migrations.steps, scene) }

// The server upgrades a database that has had its first `migrations` steps, and then `inserts`.
pub fn with_old_database(migrations: Size, inserts: [Sql], scene: fn()) {
  test_db.run(main, database.Migrations.steps[..migrations], inserts: inserts, scene)
}
