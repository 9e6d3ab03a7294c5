// These tests run the real server beside an empty database, on a simulated network and clock.
import json
import keys { FakeKeys }
import server/db { Schema }
import server/scenarios { Reply, TestClient, anonymous, as_user }
import server/test_db

with scenarios

// The test database accepts any client, so its password is empty.
with Keys, KeyChecks = FakeKeys.with_keys([("DATABASE_URL", "".bytes)])

fn with_server(scene: fn()) {
  admin_settings: [Str; 2] = ["ADMIN_NAME=admin", "ADMIN_PASSWORD=the password of admin"]
  test_db.run(main, database.Migrations.steps, settings: admin_settings, scene)
}

// ## Auditors

fn password_of(name: Str) -> Text { "the password of {name}" }

fn try_log_in(name: Str, password: Str) -> Reply {
  anonymous().post("/login", json.object().text("name", name).text("password", password).finish())
}

test "signing in takes the right password" {
  with_server(() => {
    expect try_log_in("admin", password_of("admin")).text_at("token").size > 0
    expect try_log_in("admin", password_of("ann")).status() == 401
    expect try_log_in("ann", password_of("ann")).status() == 401
  })
}

fn log_in(name: Str) -> TestClient {
  as_user(name).with_login(try_log_in(name, password_of(name)))
}

fn invite(by: TestClient, name: Str) -> Reply {
  by.post("/auditors", json.object().text("name", name).finish())
}

fn join(code: Str, password: Str) -> Reply {
  anonymous().post("/join", json.object().text("code", code).text("password", password).finish())
}

fn new_auditor(name: Str) -> TestClient {
  expect join(invite(log_in("admin"), name).text_at("code"), password_of(name)).status() == 204
  log_in(name)
}

test "only the admin invites, and a code works once" {
  with_server(() => {
    admin = log_in("admin")
    code = invite(admin, "ann").text_at("code")
    expect join("a guess", password_of("ann")).status() == 403
    expect join(code, password_of("ann")).status() == 204
    expect join(code, "the password of a thief").status() == 403
    expect invite(admin, "ann").status() == 409

    expect invite(log_in("ann"), "bo").status() == 403
    expect invite(anonymous(), "bo").status() == 401
  })
}

test "an invitation that was lost can be replaced" {
  with_server(() => {
    admin = log_in("admin")
    lost = invite(admin, "ann").text_at("code")
    code = invite(admin, "ann").text_at("code")
    expect join(lost, password_of("ann")).status() == 403
    expect join(code, password_of("ann")).status() == 204
  })
}

test "signing out, a new password and being disabled each end a session" {
  with_server(() => {
    ann = new_auditor("ann")
    expect ann.post("/logout", "").status() == 204
    expect ann.post("/logout", "").status() == 401

    (laptop, phone) = (log_in("ann"), log_in("ann"))
    change = `{"password": "the password of ann", "new_password": "a better one for ann"}`
    renewed = as_user("ann").with_login(laptop.post("/password", change))
    expect phone.post("/logout", "").status() == 401

    expect renewed.post("/auditors/admin/disable", "").status() == 403
    expect log_in("admin").post("/auditors/ann/disable", "").status() == 204
    expect renewed.post("/logout", "").status() == 401
    expect try_log_in("ann", "a better one for ann").status() == 403
  })
}
