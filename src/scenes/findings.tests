// Recording what the selected entries are worth, and correcting it.
import json
import keys { KeyChecks }
import tasks
import server/scenarios { Reply, TestClient, day, move_clock, set_peer }
import /src/main { database_keys, with_server }
import ./accounts { log_in, new_auditor }
import ./closing { close, new_payables }
import ./engagements { new_engagement }
import ./entries { send, send_amounts }
import ./replies { expect_nul_in, outcome }
import ./teams { Audit, new_audit }

with scenarios, Keys, KeyChecks = database_keys()

pub data Audited is json.Json {
  position: Int,
  audited_cents: Int,
  note: Text? = none,
  revision: Int? = none,
}

pub fn audited(position: Int, audited_cents: Int, revision: Int? = none) -> Audited {
  Audited { position, audited_cents, revision }
}

pub fn record(caller: TestClient, path: Str, found: [Audited]) -> Reply {
  caller.post("{path}/findings", "\{\"findings\":{json.encode(found)}}")
}

// Returns a finding as a line such as "10.2 ann 100000", which begins with its position and
// revision.
pub fn finding_at(reply: Reply, at: Str) -> Text {
  "{reply.int_at("{at}.position")}.{reply.int_at("{at}.revision")} "
    + "{reply.text_at("{at}.recorded_by")} {reply.int_at("{at}.audited_cents")}"
}

pub fn findings_in(page: Reply) -> List<Text> {
  List.filled_by(page.int_at("items.size"), i => finding_at(page, "items.{i}"))
}

test "any teammate records a finding for a selected entry, and a refused batch saves nothing" {
  with_server(() => {
    Audit { admin, ann, cy, dee, path } = new_payables()
    first = Audited { position: 1, audited_cents: 1_150_000, note: "Billed twice in part" }
    expect record(cy, path, [first]).status() == 204

    five = audited(5, 100_000)
    for position in [6, 102, 0, -5] {
      reply = record(cy, path, [five, audited(position, 100_000)])
      expect outcome(reply) == "409 not_selected at findings[1].position"
    }

    expect outcome(record(cy, path, [five, five])) == "400 at findings[1].position"
    twice = [audited(6, 1), five, audited(5, 1, 2)]
    expect outcome(record(cy, path, twice)) == "400 at findings[2].position"
    expect outcome(record(cy, path, [audited(5, -1)])) == "400 at findings[0].audited_cents"
    expect_nul_in("findings[0].note", record(cy, path, [Audited { ..five, note: "a\u{0}" }]))
    long = Audited { ..five, note: "é".repeat(500) + "x" }
    expect outcome(record(cy, path, [long])) == "400 at findings[0].note"
    expect record(cy, path, []).status() == 204
    for outsider in [dee, admin] {
      expect record(outsider, path, [five]).status() == 404
      expect outsider.get("{path}/findings").status() == 404
    }

    listed = ann.get("{path}/findings")
    expect findings_in(listed) == ["1.1 cy 1150000"]
    expect listed.text_at("items.0.note") == "Billed twice in part"
    expect listed.text_at("items.0.recorded_at").starts_with("2027-03-01")

    // Another engagement has its own selection and its own revisions.
    other = new_engagement(ann, 100, 30)
    send_amounts(ann, other, [30, 0, 0, 0, 0])
    expect outcome(record(ann, other, [five])) == "409 not_selected at findings[0].position"
    expect record(ann, other, [Audited { ..audited(1, 0), note: "é".repeat(500) }]).status() == 204
    expect findings_in(ann.get("{other}/findings")) == ["1.1 ann 0"]
  })
}

test "a correction takes the next revision, and any saved one can be sent again" {
  with_server(() => {
    Audit { ann, cy, path, .. } = new_payables()
    for revision in [2, 0, -1, Int.max_value()] {
      expect outcome(record(cy, path, [audited(10, 50_000, revision)]))
        == "409 wrong_revision at findings[0].revision"
    }

    batch = [audited(10, 50_000), audited(5, 90_000, 1)]
    expect record(cy, path, batch).status() == 204
    expect close(ann, path, 11_200_000).status() == 204
    for wrong in [
      audited(10, 100_000),
      audited(10, 100_000, 3),
      audited(10, 50_000, 3),
      Audited { ..batch[0], note: "Another note" },
    ] {
      reply = record(ann, path, [audited(15, 1), wrong])
      expect outcome(reply) == "409 wrong_revision at findings[1].revision"
    }

    expect record(ann, path, [audited(10, 100_000, 2)]).status() == 204
    before = ann.get("{path}/findings")
    expect findings_in(before) == ["5.1 cy 90000", "10.1 cy 50000", "10.2 ann 100000"]

    move_clock(day)
    expect record(ann, path, batch).status() == 204
    expect record(cy, path, [Audited { ..audited(10, 100_000, 2), note: "" }]).status() == 204
    expect outcome(record(cy, path, [audited(10, 100_000, 1)]))
      == "409 wrong_revision at findings[0].revision"
    expect outcome(record(cy, path, [audited(10, 50_000, 2)]))
      == "409 wrong_revision at findings[0].revision"
    expect ann.get("{path}/findings").body == before.body

    // A repeat can share a batch with a correction, even one that restores an earlier amount.
    expect record(cy, path, [batch[1], audited(10, 50_000, 3)]).status() == 204
    first = ann.get("{path}/findings?limit=2")
    expect findings_in(first) == ["5.1 cy 90000", "10.1 cy 50000"]
    expect findings_in(ann.get("{path}/findings?after={first.text_at("next")}"))
      == ["10.2 ann 100000", "10.3 cy 50000"]
  })
}

test "a batch is refused for its first bad finding, whose position comes before its revision" {
  with_server(() => {
    ann = new_auditor("ann")
    path = new_engagement(ann, 100, 30)
    send_amounts(ann, path, [40, 5, 100])

    (too_soon, unselected) = (audited(1, 0, 2), audited(2, 0, 1))
    expect outcome(record(ann, path, [too_soon, unselected]))
      == "409 wrong_revision at findings[0].revision"
    expect outcome(record(ann, path, [unselected, too_soon]))
      == "409 not_selected at findings[0].position"
    expect outcome(record(ann, path, [audited(2, 0, 2)]))
      == "409 not_selected at findings[0].position"
    expect findings_in(ann.get("{path}/findings")).is_empty()
  })
}

test "of two rival corrections, only the first is accepted" {
  set_time_limit(5m)
  with_server(() => {
    Audit { ann, cy, path, .. } = new_audit()
    send_amounts(ann, path, [100])
    expect record(ann, path, [audited(1, 100)]).status() == 204

    set_peer("sql", :slow(20ms))
    (by_ann, by_cy) = simulate(
      only: [],
      () => tasks.all(
        () => record(ann, path, [audited(1, 70, 2)]),
        () => record(cy, path, [audited(1, 80, 2)]),
      ),
    )

    saved = findings_in(ann.get("{path}/findings")).join(", ")
    expect "{outcome(by_ann)}, {outcome(by_cy)}: {saved}" is "204, 409 wrong_revision at findings[0].revision: 1.1 ann 100, 1.2 ann 70"
      | "409 wrong_revision at findings[0].revision, 204: 1.1 ann 100, 1.2 cy 80"
  })
}

test "whatever fails, accepted findings and closings stay, and a retry saves each once" {
  set_time_limit(5m)
  with_server(() => {
    admin = log_in("admin")
    path = new_engagement(admin, 100, 30)
    send_amounts(admin, path, [100, 100])
    batch = [audited(1, 70), audited(2, 80)]
    whole: List<Text> = ["1.1 admin 70", "2.1 admin 80"]
    (recorded, closed) =
      simulate(() => tasks.all(() => record(admin, path, batch), () => close(admin, path, 200)))

    saved = findings_in(admin.get("{path}/findings"))
    expect saved == whole or (saved.is_empty() and recorded.end is not :status(204))
    expect admin.get(path).json_at("closed_by") == `"admin"` or closed.end is not :status(204)

    expect record(admin, path, batch).status() == 204 and close(admin, path, 200).status() == 204
    expect findings_in(admin.get("{path}/findings")) == whole
    expect outcome(send(admin, path, [("late", 1)])) == "409 closed at late"
  })
}
