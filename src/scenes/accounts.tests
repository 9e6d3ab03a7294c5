// Auditors' accounts: invitations, sessions and admins' ranks.
import json
import keys { KeyChecks }
import random
import server/scenarios {
  Reply, TestClient, anonymous, as_user, day, move_clock, run_command, start, wait,
}
import server/test_db
import /src/main { database_keys, start_server, with_old_database, with_server }
import ./replies { outcome }
import ./teams { Audit, new_audit }
import ./upgrades { before_totals_were_checked, old_ledger }

with scenarios, Keys, KeyChecks = database_keys()

pub fn password_of(name: Str) -> Text { "the password of {name}" }

pub fn try_log_in(name: Str, password: Str) -> Reply {
  anonymous().post("/login", json.object().text("name", name).text("password", password).finish())
}

pub fn log_in(name: Str) -> TestClient {
  as_user(name).with_login(try_log_in(name, password_of(name)))
}

pub fn invite(by: TestClient, name: Str) -> Reply {
  by.post("/auditors", json.object().text("name", name).finish())
}

pub fn join(code: Str, password: Str) -> Reply {
  anonymous().post("/join", json.object().text("code", code).text("password", password).finish())
}

pub fn disable(by: TestClient, name: Str) -> Reply { by.post("/auditors/{name}/disable", "") }

pub fn new_auditor(name: Str) -> TestClient {
  expect join(invite(log_in("admin"), name).text_at("code"), password_of(name)).status() == 204
  log_in(name)
}

// ## Invitations

test "only the admin invites, and a code works once" {
  with_server(() => {
    admin = log_in("admin")
    code = invite(admin, "ann").text_at("code")
    expect join("a guess", password_of("ann")).status() == 403
    expect join(code, password_of("ann")).status() == 204
    expect join(code, "the password of a thief").status() == 403
    expect invite(admin, "ann").status() == 409

    expect invite(log_in("ann"), "bo").status() == 403
    expect invite(anonymous(), "bo").status() == 401
  })
}

test "an invitation that was lost can be replaced" {
  with_server(() => {
    admin = log_in("admin")
    lost = invite(admin, "ann").text_at("code")
    code = invite(admin, "ann").text_at("code")
    expect join(lost, password_of("ann")).status() == 403
    expect join(code, password_of("ann")).status() == 204
  })
}

test "an invitation's code ends after a week" {
  with_server(() => {
    admin = log_in("admin")
    (prompt, late) = (invite(admin, "ann").text_at("code"), invite(admin, "bo").text_at("code"))
    move_clock(day * 7 - 1m)
    expect join(prompt, password_of("ann")).status() == 204
    move_clock(2m)
    expect join(late, password_of("bo")).status() == 403
    expect try_log_in("bo", password_of("bo")).status() == 401
    _ = new_auditor("bo")
  })
}

test "a disabled account can't be opened by an invitation, old or new" {
  with_server(() => {
    admin = log_in("admin")
    _ = new_auditor("ann")
    unused = invite(admin, "bo").text_at("code")
    for name in ["ann", "bo"] { expect disable(admin, name).status() == 204 }

    expect join(unused, password_of("bo")).status() == 403
    for name in ["ann", "bo", "ANN", "BO"] { expect invite(admin, name).status() == 409 }
  })
}

// ## Sessions

test "signing in takes the right password" {
  with_server(() => {
    expect try_log_in("admin", password_of("admin")).text_at("token").size > 0
    expect try_log_in("admin", password_of("ann")).status() == 401
    expect try_log_in("ann", password_of("ann")).status() == 401
  })
}

test "signing out, a new password and being disabled each end a session" {
  with_server(() => {
    ann = new_auditor("ann")
    expect ann.post("/logout", "").status() == 204
    expect ann.post("/logout", "").status() == 401

    (laptop, phone) = (log_in("ann"), log_in("ann"))
    change = `{"password": "the password of ann", "new_password": "a better one for ann"}`
    renewed = as_user("ann").with_login(laptop.post("/password", change))
    expect phone.post("/logout", "").status() == 401

    expect disable(renewed, "admin").status() == 403
    expect disable(log_in("admin"), "ann").status() == 204
    expect renewed.post("/logout", "").status() == 401
    expect try_log_in("ann", "a better one for ann").status() == 403
  })
}

fn is_signed_in(client: TestClient) -> Bool { client.get("/engagements").status() == 200 }

test "a session ends after 30 days, whether or not it's used" {
  with_server(() => {
    (busy, idle) = (new_auditor("ann"), log_in("ann"))
    for _ in 0..29 {
      move_clock(day)
      expect is_signed_in(busy)
    }

    move_clock(day - 1m)
    expect is_signed_in(busy) and is_signed_in(idle)
    move_clock(2m)
    for ended in [busy, idle] { expect ended.get("/engagements").status() == 401 }
    expect is_signed_in(log_in("ann"))
  })
}

// Returns all of the sessions that Ivy may have, oldest first.
fn twenty_sessions() -> List<TestClient> {
  first = new_auditor("ivy")
  [first] + List.filled_by(19, _ => {
    wait(100ms)
    log_in("ivy")
  })
}

test "a session that has been in use for 61 s outlasts idle ones at a 21st sign-in" {
  with_server(() => {
    sessions = twenty_sessions()
    for _ in 0..61 {
      wait(1s)
      expect is_signed_in(sessions[0])
    }

    _ = log_in("ivy")
    expect is_signed_in(sessions[0]) and sessions.count(one => not is_signed_in(one)) == 1
  })
}

test "a sign-in ends one session, whose last use was within a minute of the earliest" {
  set_time_limit(2m)
  (longest_gap, seed) = (each(2s, 10s, 90s), each(0..3))
  var rng = random.new(seed)
  with_server(() => {
    sessions = twenty_sessions()
    var last_used = List.filled(20, Clock.now())
    for _ in 0..60 {
      move_clock(Duration.from_ms(rng.below(longest_gap.ms())))

      // The older sessions are used the most, since those would end first if no use were noted.
      used = rng.below(rng.below(20) + 1)
      expect is_signed_in(sessions[used])
      last_used[used] = Clock.now()
    }

    expect is_signed_in(log_in("ivy"))
    ended = sessions.find_where(one => not is_signed_in(one)) else panic("one has to end")
    expect sessions.count(one => is_signed_in(one)) == 19
    expect last_used.all(other => last_used[ended] - other <= 1m)
  })
}

// ## Admins' ranks

// Restarts the server with these settings, and signs in with them.
fn start_with_admin(name: Str, rank: Int) -> TestClient {
  start_server(["ADMIN_NAME={name}", "ADMIN_PASSWORD={password_of(name)}", "ADMIN_RANK={rank}"])
  log_in(name)
}

test "an admin of higher rank shuts out the first, and still sees no engagement" {
  with_server(() => {
    Audit { admin, path, .. } = new_audit()
    second = start_with_admin("second", each(2, 1_000))
    expect outcome(disable(admin, "second")) == "403 outranked"
    expect outcome(disable(second, "second")) == "403 outranked"
    expect invite(second, "admin").status() == 409 and invite(admin, "second").status() == 409

    expect disable(second, "admin").status() == 204
    expect invite(admin, "bo").status() == 401 and invite(second, "bo").status() == 201
    expect second.get(path).status() == 404

    // A server that still has the first admin's settings doesn't bring them back.
    start(["ADMIN_NAME=admin", "ADMIN_PASSWORD={password_of("admin")}", "ADMIN_RANK=1000"])
    expect try_log_in("admin", password_of("admin")).status() == 403
  })
}

test "ADMIN_RANK is 1 if it's unset, and never changes an account that exists" {
  with_server(() => {
    _ = new_auditor("ann")
    peer = start_with_admin("peer", 1)
    admin = start_with_admin("admin", 5)
    expect outcome(disable(admin, "peer")) == "403 outranked"
    expect outcome(disable(peer, "admin")) == "403 outranked"
    expect invite(start_with_admin("ann", 5), "bo").status() == 403

    _ = start_with_admin("second", 2)
    expect disable(start_with_admin("second", 1), "peer").status() == 204
  })
}

test "a bad ADMIN_RANK stops the server before it changes the database" {
  with_old_database(before_totals_were_checked, [old_ledger], () => {
    steps = test_db.rows("select count(*) from st_step")
    for rank in ["0", "1001", "high", "-1", "1.5"] {
      run = run_command("ADMIN_RANK={rank}")
      expect run.exit_code == 2 and run.stderr.contains("ADMIN_RANK")
    }

    expect test_db.rows("select count(*) from st_step") == steps
  })
}
