// Searches of every route, for a way to reach another team's data or to break a rule.
import keys { KeyChecks }
import server/access_test { Customer }
import server/request_search
import server/scenarios { anonymous }
import server/two_worlds
import /src/main { database_keys, with_server }
import ./accounts { log_in, new_auditor }
import ./closing { close }
import ./engagements { new_engagement, try_create }
import ./entries { send }
import ./evaluation { evaluate }
import ./findings { Audited, audited, record }
import ./teams { new_teammate }

with scenarios, Keys, KeyChecks = database_keys()

fn set_up_team(name: Str) -> Customer {
  lead = new_auditor(name)
  path = new_engagement(lead, 100, 30, name)
  closed = new_engagement(lead, 50, 5, "{name} again")
  _ = send(lead, closed, [("{name} fees", 20)])
  _ = close(lead, closed, 20)
  _ = record(lead, closed, [audited(1, 15)])
  expect evaluate(lead, closed).status() == 200
  (member, leaver) = (new_teammate(lead, path, "{name}2"), new_teammate(lead, path, "{name}3"))
  _ = send(member, path, [("{name} rent", 250), ("{name} wages", 500), ("{name} tea", 1)])
  _ = record(member, path, [1, 2].map(at => Audited {
    ..audited(at, 200, 1),
    note: "{name} saw {at}",
  }))

  for list in ["/engagements", "{path}/entries", "{path}/selection", "{path}/findings"] {
    _ = lead.get("{list}?after={lead.get("{list}?limit=1").text_at("next")}")
  }

  Customer {
    people: [lead, member],
    refused: [(member, "PUT DELETE /engagements/:engagement/team/*")],
    leavers: [(leaver, lead.new_request("DELETE", "{path}/team/{name}3", ""))],
  }
}

// This finds each route by itself, and fails if one team can see or change another's data.
test "each route keeps teams apart" {
  set_time_limit(5m)
  access_test.run(with_server, set_up_team, [
    // A lead may add any auditor.
    :shared_input("PUT /engagements/:engagement/team/:name", "name"),
    :shared_input("POST /join", "code"),  // It works for whoever was handed it.
    :untested("/auditors/*"),             // Only the admin can call these, as accounts.tests shows.
  ])
}

// The access test looks for a team's own words. These also notice a count, an order or a refusal.
test "nobody outside its team can tell that an engagement exists, not even the admin" {
  set_time_limit(5m)
  two_worlds.run(with_server, worlds => {
    (ann, bo, admin) = (new_auditor("ann"), new_auditor("bo"), log_in("admin"))
    _ = new_engagement(bo, 100, 30)
    hidden = worlds.secretly(owner: ann, outsiders: [bo, admin, anonymous()], () => {
      created = try_create(ann, 100, 30)
      expect send(ann, "/engagements/{created.text_at("id")}", [("rent", 250)]).status() == 200
      created
    })

    worlds.also_get(["/engagements?limit=1"])

    // The test can't make up these writes by itself.
    for outsider in [bo, admin] {
      _ = record(outsider, "/engagements/{hidden.text_at("id")}", [audited(1, 0)])
      _ = outsider.delete("/engagements/{hidden.text_at("id")}/team/ann")
      _ = outsider.post(
        "/password",
        `{"password": "only a guess", "new_password": "a new password"}`,
      )
    }
  })
}

test "someone who has left a team can't tell what it has added since" {
  set_time_limit(5m)
  two_worlds.run(with_server, worlds => {
    ann = new_auditor("ann")
    path = new_engagement(ann, 100, 30)
    bo = new_teammate(ann, path, "bo")
    _ = send(bo, path, [("tea", 40)])
    expect ann.delete("{path}/team/bo").status() == 204
    _ = worlds.secretly(owner: ann, outsiders: [bo], () => send(ann, path, [("rent", 250)]))

    // In the team's engagement this reference would conflict, and in his own it's free.
    _ = send(bo, path, [("rent", 1)])
    _ = send(bo, new_engagement(bo, 100, 30), [("rent", 1)])

    // Only with the rent is this the running total, or this position selected.
    _ = close(bo, path, 290)
    _ = record(bo, path, [audited(2, 0)])
  })
}

// Each seed takes seconds, so there are just two. For a longer search, make it the test's
// parameter.
test "no generated request breaks one of the database's rules, or gets a 500" {
  set_time_limit(5m)
  needs_admin: [Str; 3] = ["POST /auditors", "POST /auditors/:name/disable", "POST /join"]
  request_search.run(
    with_server,
    request_search.Seed(each(1, 2)),
    set_up_team,
    except: needs_admin,
    requests: 250,
  )
}
