// These tests run the real server beside an empty database, on a simulated network and clock.
import json
import keys { FakeKeys }
import server/db { Schema }
import server/scenarios { Reply, TestClient, anonymous, as_user }
import server/test_db

with scenarios

// The test database accepts any client, so its password is empty.
with Keys, KeyChecks = FakeKeys.with_keys([("DATABASE_URL", "".bytes)])

fn with_server(scene: fn()) {
  admin_settings: [Str; 2] = ["ADMIN_NAME=admin", "ADMIN_PASSWORD=the password of admin"]
  test_db.run(main, database.Migrations.steps, settings: admin_settings, scene)
}

// ## Auditors

fn password_of(name: Str) -> Text { "the password of {name}" }

fn try_log_in(name: Str, password: Str) -> Reply {
  anonymous().post("/login", json.object().text("name", name).text("password", password).finish())
}

test "signing in takes the right password" {
  with_server(() => {
    expect try_log_in("admin", password_of("admin")).text_at("token").size > 0
    expect try_log_in("admin", password_of("ann")).status() == 401
    expect try_log_in("ann", password_of("ann")).status() == 401
  })
}
