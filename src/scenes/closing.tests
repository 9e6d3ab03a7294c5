// Closing a ledger at the books' total.
import json
import keys { KeyChecks }
import tasks
import server/scenarios { Reply, TestClient, day, move_clock, set_peer }
import /src/main { database_keys, with_server }
import ./accounts { new_auditor }
import ./engagements { new_engagement }
import ./entries { send, send_amounts, totals }
import ./replies { outcome }
import ./teams { Audit, name_lead, new_audit }

with scenarios, Keys, KeyChecks = database_keys()

pub fn close(caller: TestClient, path: Str, control_total: Int) -> Reply {
  caller.post("{path}/close", json.object().int("control_total_cents", control_total).finish())
}

// The total is 11,200,000, and the selection is positions 1, 5, 10, 15 and so on up to 100.
pub fn new_payables() -> Audit {
  audit = new_audit(500_000, 100_000)
  send_amounts(audit.ann, audit.path, [1_200_000] + List.filled(100, 100_000))
  audit
}

test "only the lead closes, at the running total, and closing again changes nothing" {
  with_server(() => {
    Audit { admin, ann, cy, dee, path } = new_payables()
    other = new_engagement(ann, 100, 30)
    for outsider in [dee, admin] { expect close(outsider, path, 11_200_000).status() == 404 }
    expect close(cy, path, 11_200_000).status() == 403
    for wrong in [11_199_999, 11_200_001, 0, -11_200_000] {
      expect outcome(close(ann, path, wrong)) == "409 total_differs"
    }

    expect ann.post("{path}/close", `{}`).status() == 400
    open = cy.get(path)
    expect open.json_at("closed_by") == "null" and open.json_at("closed_at") == "null"

    move_clock(day)
    expect close(ann, path, 11_200_000).status() == 204
    closed = cy.get(path)
    expect closed.text_at("closed_by") == "ann"
    expect closed.text_at("closed_at").starts_with("2027-03-02")
    expect cy.get("/engagements").json_at("items") == "[{closed.body}]"
    expect ann.get(other).json_at("closed_by") == "null"

    move_clock(day)
    expect close(ann, path, 11_200_000).status() == 204
    expect outcome(close(ann, path, 11_199_999)) == "409 total_differs"
    expect name_lead(ann, path, "cy").status() == 204
    expect close(ann, path, 11_200_000).status() == 403
      and close(cy, path, 11_200_000).status() == 204
    expect cy.get(path).body == closed.body
  })
}

test "a closed ledger takes no new entry, and answers repeats as before" {
  with_server(() => {
    Audit { ann, cy, path, .. } = new_payables()
    before = send(cy, path, [("e1", 1_200_000)])
    expect close(ann, path, 11_200_000).status() == 204

    again = send(cy, path, [("e1", 1_200_000)])
    expect again.json_at("entries.0.is_repeat") == "true" and again.body == before.body
    expect outcome(send(cy, path, [("e1", 1)])) == "409 reference_taken at e1"
    expect send(cy, path, []).status() == 200
    for amount in [0, 1, Int.max_value()] {
      late = send(cy, path, [("e1", 1_200_000), ("late", amount)])
      expect outcome(late) == "409 closed at late"
    }

    expect totals(ann, path) == [101, 11_200_000, 21, 23]
  })
}

test "a batch is refused for its first bad entry, unless it has a reference twice" {
  with_server(() => {
    ann = new_auditor("ann")
    path = new_engagement(ann, 100, 30)
    expect send(ann, path, [("a", 40)]).status() == 200 and close(ann, path, 40).status() == 204

    expect outcome(send(ann, path, [("a", 41), ("b", 5)])) == "409 reference_taken at a"
    expect outcome(send(ann, path, [("b", 5), ("a", 41)])) == "409 closed at b"
    twice = send(ann, path, [("a", 41), ("b", 5), ("c", 1), ("c", 1), ("b", 5)])
    expect outcome(twice) == "400 at c"
    expect totals(ann, path) == [1, 40, 1, 1]
  })
}

test "a closing and a late entry take turns, so only one of them gets in" {
  set_time_limit(5m)
  with_server(() => {
    Audit { ann, cy, path, .. } = new_audit()
    _ = send(ann, path, [("a", 40)])

    // Slow statements keep the two in step, so that each begins before the other has committed.
    set_peer("sql", :slow(20ms))
    (closed, sent) = simulate(only: [], () => {
      tasks.all(() => close(ann, path, 40), () => send(cy, path, [("late", 1)]))
    })

    state = "{totals(ann, path)[1]} {ann.get(path).json_at("closed_by")}"
    expect "{outcome(closed)}, {outcome(sent)}: {state}" is `204, 409 closed at late: 40 "ann"`
      | "409 total_differs, 200: 41 null"
  })
}
