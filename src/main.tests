// Runs the real server beside a real database, on a simulated network and clock. The tests that use
// it are called scenes. src/scenes has a file of them for each subject, which begins with the
// helpers that call that subject's routes.
import keys { FakeKeys }
import sql
import server/db { Schema }
import server/scenarios { anonymous, becomes_true, start }
import server/test_db

// The test database accepts any client, so its password is empty.
pub fn database_keys() -> FakeKeys { FakeKeys.with_keys([("DATABASE_URL", "".bytes)]) }

const admin_settings: [Str; 2] = ["ADMIN_NAME=admin", "ADMIN_PASSWORD=the password of admin"]

// Runs the scene beside a server that has started on an empty database.
pub fn with_server(settings: [Str] = admin_settings, scene: fn()) {
  test_db.run(main, database.Migrations.steps, settings: settings, scene)
}

// Runs the scene beside an earlier build's database, which has run these migrations and has these
// rows. The server hasn't started yet.
pub fn with_old_database(steps: [db.Step], rows: [Sql], scene: fn()) {
  test_db.run(main, steps, autostart: false, settings: admin_settings, inserts: rows, scene)
}

// Starts the server, or restarts it, and waits until it answers.
pub fn start_server(settings: [Text] = []) {
  start(settings)
  expect becomes_true(30s, () => anonymous().get("/healthz").end is :status(200))
}
