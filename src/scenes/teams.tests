// Who has a seat on a team, and who leads it.
import json
import keys { KeyChecks }
import tasks
import server/db
import server/scenarios { Reply, TestClient, set_peer, wait }
import server/test_db
import /src/main { database_keys, with_server }
import ./accounts { disable, invite, join, log_in, new_auditor, password_of, try_log_in }
import ./closing { close }
import ./engagements { new_engagement }
import ./entries { send, totals }
import ./evaluation { evaluate, figures }
import ./findings { audited, record }
import ./lists { references_in }
import ./replies { expect_nul_in, outcome }

with scenarios, Keys, KeyChecks = database_keys()

pub fn new_teammate(lead: TestClient, path: Str, name: Str) -> TestClient {
  auditor = new_auditor(name)
  expect lead.put("{path}/team/{name}", "").status() == 204
  auditor
}

pub fn name_lead(caller: TestClient, path: Str, name: Str) -> Reply {
  caller.put("{path}/lead", json.object().text("name", name).finish())
}

// Returns the team as a line such as "ann lead, cy member".
pub fn team_of(client: TestClient, path: Str) -> Text {
  team = client.get("{path}/team")
  seats = List.filled_by(
    team.int_at("items.size"),
    i => "{team.text_at("items.{i}.name")} {team.text_at("items.{i}.role")}",
  )
  seats.join(", ")
}

// Ann leads an engagement, with Cy on its team and Dee outside it.
pub data Audit { admin: TestClient, ann: TestClient, cy: TestClient, dee: TestClient, path: Text }

pub fn new_audit(interval: Int = 100, start: Int = 30) -> Audit {
  ann = new_auditor("ann")
  path = new_engagement(ann, interval, start)
  cy = new_teammate(ann, path, "cy")
  Audit { admin: log_in("admin"), ann, cy, dee: new_auditor("dee"), path }
}

// ## Seats

test "only the lead changes the team, and stays on it" {
  with_server(() => {
    (ann, cy) = (new_auditor("ann"), new_auditor("cy"))
    path = new_engagement(ann, 100, 30)
    bo = new_teammate(ann, path, "bo")
    expect bo.get(path).text_at("set_by") == "ann"

    expect bo.put("{path}/team/cy", "").status() == 403
    expect bo.delete("{path}/team/ann").status() == 403
    expect cy.put("{path}/team/cy", "").status() == 404
    expect ann.put("{path}/team/nobody", "").status() == 404
    expect ann.put("{path}/team/ann", "").status() == 204
    expect ann.delete("{path}/team/ann").status() == 409
    expect bo.get("{path}/team").json_at("items")
      == `[{"name":"ann","role":"lead","is_disabled":false},`
        + `{"name":"bo","role":"member","is_disabled":false}]`

    expect ann.delete("{path}/team/bo").status() == 204
    expect bo.get(path).status() == 404 and bo.get("/engagements").int_at("items.size") == 0
  })
}

test "a name that hasn't joined can't be added, so its next holder inherits no seat" {
  with_server(() => {
    Audit { admin, ann, cy, dee, path } = new_audit()
    _ = invite(admin, "bo")
    expect outcome(ann.put("{path}/team/bo", "")) == "409 not_joined"
    expect cy.put("{path}/team/bo", "").status() == 403
    expect dee.put("{path}/team/bo", "").status() == 404
    expect team_of(ann, path) == "ann lead, cy member"

    bo = new_auditor("Bo")
    expect bo.get(path).status() == 404
    expect ann.put("{path}/team/Bo", "").status() == 204 and bo.get(path).status() == 200
  })
}

test "a disabled auditor can't be added, and one who has a seat keeps it and is marked" {
  with_server(() => {
    (ann, admin, outsider) = (new_auditor("ann"), log_in("admin"), new_auditor("dee"))
    path = new_engagement(ann, 100, 30)
    bob = new_teammate(ann, path, "bob")
    _ = (new_teammate(ann, path, "fay"), new_auditor("cy"), invite(admin, "gus"))
    for name in ["fay", "cy", "gus"] {
      expect disable(admin, name).status() == 204
      expect bob.put("{path}/team/{name}", "").status() == 403
      expect outsider.put("{path}/team/{name}", "").status() == 404
    }

    for name in ["cy", "fay"] {
      expect outcome(ann.put("{path}/team/{name}", "")) == "409 is_disabled"
    }

    expect outcome(ann.put("{path}/team/gus", "")) == "409 not_joined"
    expect bob.get("{path}/team").json_at("items")
      == `[{"name":"ann","role":"lead","is_disabled":false},`
        + `{"name":"bob","role":"member","is_disabled":false},`
        + `{"name":"fay","role":"member","is_disabled":true}]`

    expect ann.delete("{path}/team/fay").status() == 204
    expect team_of(ann, path) == "ann lead, bob member"
  })
}

test "a team carries on as it is when its lead is disabled" {
  with_server(() => {
    (ann, admin) = (new_auditor("ann"), log_in("admin"))
    path = new_engagement(ann, 100, 30)
    bo = new_teammate(ann, path, "bo")
    _ = send(ann, path, [("a", 40)])
    team = bo.get("{path}/team").body
    expect disable(admin, "ann").status() == 204

    expect ann.get(path).status() == 401 and send(ann, path, [("b", 1)]).status() == 401
    expect send(bo, path, [("b", 100)]).int_at("entries.0.place.position") == 2
    expect references_in(bo.get("{path}/selection")) == ["a", "b"]
    expect bo.delete("{path}/team/ann").status() == 403
    expect admin.put("{path}/team/admin", "").status() == 404
    marked = team.replace(`"lead","is_disabled":false`, `"lead","is_disabled":true`)
    expect bo.get("{path}/team").body == marked and bo.get(path).text_at("set_by") == "ann"
  })
}

// ## Names

test "a name in a request means the auditor who would sign in with it" {
  (invited, typed) = each(
    ("Bo", "Bo"),
    ("Bo", "bo"),
    ("bo", "BO"),
    ("Bo", "Bob"),
    ("Bo", "B_"),
    ("Bo", "Bo "),
    ("José", "JOSÉ"),
    ("José", "Jose\u{301}"),
    ("José", "Jose"),
    ("Weiß", "WEISS"),
    ("Ольга", "ольга"),
    ("Bo@firm.example", "bo@FIRM.example"),
  )

  with_server(() => {
    (ann, admin, auditor) = (new_auditor("ann"), log_in("admin"), new_auditor(invited))
    (path, name) = (new_engagement(ann, 100, 30), typed.percent_encode())
    is_theirs = try_log_in(typed, password_of(invited)).status() == 200
    status = if is_theirs { 204 } else { 404 }

    expect ann.put("{path}/team/{name}", "").status() == status
    expect (auditor.get(path).status() == 200) == is_theirs
    expect name_lead(ann, path, typed).status() == (if is_theirs { 204 } else { 409 })
    expect name_lead(auditor, path, "ann").status() == status
    expect ann.delete("{path}/team/{name}").status() == status
    expect auditor.get(path).status() == 404
    expect disable(admin, name).status() == status
    expect (auditor.get("/engagements").status() == 401) == is_theirs
  })
}

test "an auditor who was invited again in another case can be added and disabled by that name" {
  with_server(() => {
    (ann, admin) = (new_auditor("ann"), log_in("admin"))
    path = new_engagement(ann, 100, 30)
    _ = invite(admin, "bo")
    bo = new_auditor("Bo")
    expect ann.put("{path}/team/Bo", "").status() == 204 and bo.get(path).status() == 200
    expect disable(admin, "Bo").status() == 204 and bo.get(path).status() == 401
  })
}

test "an admin whose name is an email address can be added to a team" {
  settings: [Str; 2] = [
    "ADMIN_NAME=it@firm.example",
    "ADMIN_PASSWORD=the password of it@firm.example",
  ]
  with_server(settings, () => {
    admin = log_in("it@firm.example")
    _ = join(invite(admin, "ann").text_at("code"), password_of("ann"))
    ann = log_in("ann")
    path = new_engagement(ann, 100, 30)
    expect ann.put("{path}/team/it@firm.example", "").status() == 204
    expect admin.get(path).status() == 200
  })
}

// ## Handovers

test "a lead hands over to a teammate, and becomes an ordinary one" {
  with_server(() => {
    Audit { ann, cy, dee, path, .. } = new_audit()
    (before, other) = (ann.get(path).body, new_engagement(ann, 100, 30))
    expect ann.put("{other}/team/cy", "").status() == 204

    for name in ["cy", "dee", "nobody"] { expect name_lead(cy, path, name).status() == 403 }
    for name in ["dee", "ann"] { expect name_lead(dee, path, name).status() == 404 }
    for name in ["dee", "nobody", "", "cy".repeat(5_000)] {
      expect outcome(name_lead(ann, path, name)) == "409 not_on_team"
    }

    expect_nul_in("name", name_lead(ann, path, "cy\u{0}"))
    expect name_lead(cy, path, "ann").status() == 204
    expect team_of(cy, path) == "ann lead, cy member"

    for _ in 0..2 { expect name_lead(ann, path, "CY").status() == 204 }
    expect team_of(ann, path) == "ann member, cy lead" and ann.get(path).body == before
    expect team_of(ann, other) == "ann lead, cy member"

    expect name_lead(ann, path, "ann").status() == 403
    expect ann.put("{path}/team/dee", "").status() == 403
    expect outcome(cy.delete("{path}/team/cy")) == "409 is_lead"
    expect cy.delete("{path}/team/ann").status() == 204
    expect cy.get(path).body == before and cy.get(path).text_at("set_by") == "ann"
  })
}

test "a disabled teammate can't become the lead" {
  with_server(() => {
    Audit { admin, ann, cy, path, .. } = new_audit()
    expect ann.put("{path}/team/dee", "").status() == 204
    expect disable(admin, "dee").status() == 204
    expect outcome(name_lead(ann, path, "dee")) == "409 is_disabled"
    expect name_lead(cy, path, "dee").status() == 403
    expect team_of(ann, path) == "ann lead, cy member, dee member"
  })
}

test "while the lead is disabled, any teammate may name the new one, but not the admin" {
  with_server(() => {
    Audit { admin, ann, cy, dee, path } = new_audit()
    expect ann.put("{path}/team/dee", "").status() == 204
    expect disable(admin, "ann").status() == 204
    for name in ["cy", "admin", "ann"] { expect name_lead(admin, path, name).status() == 404 }

    expect outcome(name_lead(cy, path, "admin")) == "409 not_on_team"
    expect name_lead(cy, path, "ann").status() == 204
    expect team_of(cy, path) == "ann lead, cy member, dee member"

    expect name_lead(cy, path, "dee").status() == 204 and name_lead(cy, path, "cy").status() == 403
    expect outcome(name_lead(dee, path, "ann")) == "409 is_disabled"
    expect team_of(cy, path) == "ann member, cy member, dee lead"
  })
}

test "what an auditor did stays under their name once they're disabled and removed" {
  with_server(() => {
    ann = new_auditor("ann")
    path = new_engagement(ann, 100, 30)
    bo = new_teammate(ann, path, "bo")
    expect send(bo, path, [("a", 40)]).status() == 200
    expect record(bo, path, [audited(1, 35)]).status() == 204
    expect name_lead(ann, path, "bo").status() == 204 and close(bo, path, 40).status() == 204

    expect disable(log_in("admin"), "bo").status() == 204
    expect name_lead(ann, path, "ann").status() == 204
    expect ann.delete("{path}/team/bo").status() == 204

    shown = ann.get(path)
    expect shown.text_at("set_by") == "ann" and shown.text_at("closed_by") == "bo"
    expect ann.get("{path}/entries").text_at("items.0.added_by") == "bo"
    expect ann.get("{path}/findings").text_at("items.0.recorded_by") == "bo"
    expect figures(evaluate(ann, path)) == [5, 5, 5, 0, 0]
  })
}

test "when two teammates take over from a disabled lead at once, only the first does" {
  set_time_limit(5m)
  with_server(() => {
    Audit { admin, ann, cy, dee, path } = new_audit()
    expect ann.put("{path}/team/dee", "").status() == 204
    expect disable(admin, "ann").status() == 204

    // Slow statements keep the two in step, so that each begins before the other has committed.
    set_peer("sql", :slow(20ms))
    (by_cy, by_dee) = simulate(only: [], () => {
      tasks.all(() => name_lead(cy, path, "cy"), () => name_lead(dee, path, "dee"))
    })

    expect "{outcome(by_cy)}, {outcome(by_dee)}: {team_of(cy, path)}" is "204, 403: ann member, cy lead, dee member"
      | "403, 204: ann member, cy member, dee lead"
  })
}

test "a handover and the removal of its successor take turns, and turn away no batch" {
  set_time_limit(5m)
  with_server(() => {
    Audit { ann, cy, path, .. } = new_audit()
    (named, removed, sent) = simulate(
      only: [],
      () => tasks.all(
        () => name_lead(ann, path, "cy"),
        () => ann.delete("{path}/team/cy"),
        () => send(ann, path, [("a", 1)]),
      ),
    )

    expect sent.status() == 200
    expect "{outcome(named)}, {outcome(removed)}: {team_of(ann, path)}" is "204, 403: ann member, cy lead"
      | "409 not_on_team, 204: ann lead"
    expect (cy.get(path).status() == 200) == (named.status() == 204)
  })
}

test "whatever fails, a handover leaves one lead, and a retry finishes it" {
  set_time_limit(5m)
  with_server(() => {
    admin = log_in("admin")
    path = new_engagement(admin, 100, 30)
    _ = new_teammate(admin, path, "cy")
    first = simulate(() => name_lead(admin, path, "cy"))

    team = team_of(admin, path)
    expect team == "admin member, cy lead"
      or (team == "admin lead, cy member" and first.end is not :status(204))
    expect name_lead(admin, path, "cy").status() == 204
    expect team_of(admin, path) == "admin member, cy lead"
  })
}

// ## Changes that wait for a batch

// Holds up the commit of any new entry, since the database's rules take turns by this table. It
// locks only the rows that an earlier batch wrote, so that a change to the team isn't held up too.
fn hold_commits(time: Duration) {
  // A transaction may not sleep, so it passes the time in slow statements.
  set_peer("sql", :slow(20ms))
  until = Clock.monotonic() + time
  with db.Pool = db.new_pool(), db.Db = test_db.of_scene() {
    db.transaction(tx => {
      _ = tx.all<Int>(
        "select id from st_rule_turns where xmin in (select xmin from entry) for update"
      )
      while Clock.monotonic() < until { _ = tx.one<Int>("select 1") }
    })
  }
}

test "a removal waits for the teammate's batch, so nothing of theirs is saved afterward" {
  with_server(() => {
    ann = new_auditor("ann")
    path = new_engagement(ann, 100, 30)
    bo = new_teammate(ann, path, "bo")
    _ = send(bo, path, [("a", 1)])

    (_, sent, at_removal) = tasks.all(
      () => hold_commits(3s),
      () => {
        wait(1s)
        send(bo, path, [("b", 1)])
      },
      () => {
        wait(2s)
        expect ann.delete("{path}/team/bo").status() == 204
        totals(ann, path)
      },
    )

    expect sent.status() == 200 and at_removal == [2, 2, 0, 0]
    expect send(bo, path, [("c", 1)]).status() == 404
    expect totals(ann, path) == at_removal
  })
}

test "a handover or an addition that waits for a batch sees who was disabled meanwhile" {
  with_server(() => {
    Audit { admin, ann, path, .. } = new_audit()
    name = each("cy", "dee")  // Cy is named the lead, or else Dee is added.
    _ = send(ann, path, [("a", 1)])
    (_, _, named) = tasks.all(
      () => hold_commits(4s),
      () => {
        wait(1s)
        expect send(ann, path, [("b", 1)]).status() == 200
      },
      () => tasks.all(
        () => {
          wait(2s)
          if name == "cy" { name_lead(ann, path, name) } else { ann.put("{path}/team/{name}", "") }
        },
        () => {
          wait(3s)
          expect disable(admin, name).status() == 204
        },
      ).0,
    )

    expect outcome(named) == "409 is_disabled" and team_of(ann, path) == "ann lead, cy member"
  })
}
