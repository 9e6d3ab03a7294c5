// These tests run the real server beside an empty database, on a simulated network and clock.
import csv
import error
import json
import keys { FakeKeys, KeyChecks }
import sql
import tasks
import server/access_test { Customer }
import server/db { Schema }
import server/request_search
import server/scenarios {
  Reply, TestClient, anonymous, as_user, becomes_true, day, move_clock, run_command, set_peer,
  start, wait,
}
import server/test_db
import server/two_worlds
import ./sampling { Totals }
import ./scenes/accounts { disable, invite, log_in, new_auditor, password_of, try_log_in }
import ./scenes/closing { close, new_payables }
import ./scenes/engagements as engagements_scenes { new_engagement, try_create }
import ./scenes/entries as entries_scenes { Sent, send, send_amounts, send_entries, totals }
import ./scenes/replies { expect_nul_in, outcome }
import ./scenes/teams as teams_scenes { Audit, name_lead, new_audit, new_teammate, team_of }

with scenarios, Keys, KeyChecks = database_keys()

// The test database accepts any client, so its password is empty.
pub fn database_keys() -> FakeKeys { FakeKeys.with_keys([("DATABASE_URL", "".bytes)]) }

const admin_settings: [Str; 2] = ["ADMIN_NAME=admin", "ADMIN_PASSWORD=the password of admin"]

// Runs the scene beside a server that has started on an empty database.
pub fn with_server(settings: [Str] = admin_settings, scene: fn()) {
  test_db.run(main, database.Migrations.steps, settings: settings, scene)
}

// Runs the scene beside an earlier build's database, which has run these migrations and has these
// rows. The server hasn't started yet.
pub fn with_old_database(steps: [db.Step], rows: [Sql], scene: fn()) {
  test_db.run(main, steps, autostart: false, settings: admin_settings, inserts: rows, scene)
}

// Starts the server, or restarts it, and waits until it answers.
pub fn start_server(settings: [Text] = []) {
  start(settings)
  expect becomes_true(30s, () => anonymous().get("/healthz").end is :status(200))
}

// ## Reports

pub fn references_in(page: Reply) -> List<Text> {
  List.filled_by(page.int_at("items.size"), i => page.text_at("items.{i}.reference"))
}

test "entries and the selection are listed in the order they were placed, a page at a time" {
  with_server(() => {
    ann = new_auditor("ann")
    path = new_engagement(ann, 100, 30)
    _ = send(ann, path, [("z", 30), ("y", 99)])
    placed = send(new_teammate(ann, path, "bo"), path, [("x", 250), ("w", 0), ("v", 51)])
    _ = send(ann, new_engagement(ann, 100, 30), [("elsewhere", 500)])
    expect references_in(ann.get("{path}/entries")) == ["z", "y", "x", "w", "v"]

    first = ann.get("{path}/selection?limit=2")
    expect references_in(first) == ["z", "x"]
    expect first.json_at("items.1.place") == placed.json_at("entries.0.place")
    expect first.text_at("items.0.added_by") == "ann" and first.text_at("items.1.added_by") == "bo"
    expect references_in(ann.get("{path}/selection?after={first.text_at("next")}")) == ["v"]
  })
}

fn rows_in(download: Reply) -> List<List<Text>> {
  expect download.status() == 200 and download.body.starts_with("\u{feff}")
  csv.rows(download.body.trim_prefix("\u{feff}"), ',')
}

test "the download has each selected entry with its points, and no cell that would run" {
  with_server(() => {
    ann = new_auditor("ann")
    path = new_engagement(ann, 100, 30)
    header = "position,reference,description,amount_cents,cents_before,points,first_point,"
      + "last_point,interval_cents"
    expect rows_in(ann.get("{path}/selection.csv")).map(cells => cells.join(",")) == [header]

    _ = send_entries(ann, path, [
      Sent { reference: "007", amount_cents: 30, description: "Café, \"large\"\nto go" },
      Sent { reference: "missed", amount_cents: 99 },
      Sent { reference: "rent", amount_cents: 250, description: "=1+1" },
    ])
    _ = send(ann, new_engagement(ann, 1, 1), [("elsewhere", 1)])
    download = ann.get("{path}/selection.csv")
    expect download.header("content-type") == "text/csv; charset=utf-8"
    expect download.header("content-disposition").contains("selection-of-3-entries.csv")
    expect rows_in(download)[1..].map(cells => cells.join("|"))
      == ["1|'007|Café, \"large\"\nto go|30|0|1|30|30|100", "3|rent|'=1+1|250|129|3|130|330|100"]
  })
}

test "a download marks a reference that a spreadsheet would change, and the lists don't" {
  with_server(() => {
    ann = new_auditor("ann")
    path = new_engagement(ann, 1, 1)
    references: List<Text> = ["rent", "42", "MAR12", "1e5", "123456789012", "=A", "@a"]
    _ = send_entries(ann, path, references.map(reference => Sent { reference, amount_cents: 1 }))

    expect rows_in(ann.get("{path}/selection.csv"))[1..].map(cells => copy cells[1])
      == ["rent", "42", "'MAR12", "'1e5", "'123456789012", "'=A", "'@a"]
    expect references_in(ann.get("{path}/selection")) == references
  })
}

test "a download marks a description that a spreadsheet would take for a date" {
  with_server(() => {
    ann = new_auditor("ann")
    path = new_engagement(ann, 1, 1)
    _ = send_entries(ann, path, [
      Sent { reference: "rent", amount_cents: 1, description: "Dec 31" },
    ])
    expect rows_in(ann.get("{path}/selection.csv"))[1][2] == "'Dec 31"
  })
}

// Ways to write a date, a time, a number or a formula, all of which a spreadsheet would convert.
fn convertible_texts() -> List<Text> {
  var texts: List<Text> = ["12 pm", "9:30 AM", "10:30", "1/2", "3-4", "007", "1e5", "50%", "=1+1"]
  for month in ["Mar", "March", "SEPT", "dec", "Okt", "août"] {
    for gap in ["", " ", "-", "/"] {
      texts.append(["{month}{gap}12", "{month}{gap}2026", "1{gap}{month}", "1{gap}{month}{gap}26"])
    }
  }

  texts
}

test "no cell of a download would be converted, and its text can be read back exactly" {
  with_server(() => {
    ann = new_auditor("ann")
    path = new_engagement(ann, 1, 1)
    texts = convertible_texts()
    entries = texts.map(text => Sent { reference: text, amount_cents: 1, description: text })
    expect send_entries(ann, path, entries).status() == 200

    rows = rows_in(ann.get("{path}/selection.csv"))
    for i, text in texts {
      cells = rows[i + 1]
      for cell in cells { expect cell.starts_with("'") or not texts.has(cell) }
      expect csv.unescape_formula(cells[1]) == text and csv.unescape_formula(cells[2]) == text
    }
  })
}

test "a download of several batches has every selected entry once" {
  with_server(() => {
    ann = new_auditor("ann")
    path = new_engagement(ann, 3, 1)
    entries = List.filled_by(800, i => Sent { reference: "e{i}", amount_cents: 2 })
    expect send_entries(ann, path, entries).status() == 200

    // The points are 1, 4, 7 and so on, which miss every third entry.
    expected = List.filled_by(800, i => i + 1).filter(n => n % 3 != 0).map(n => "{n}")
    expect rows_in(ann.get("{path}/selection.csv"))[1..].map(cells => copy cells[0]) == expected
  })
}

// Fills an engagement so that its download takes two batches, and the first is more than a
// connection holds. Every entry is selected.
fn new_long_selection(lead: TestClient) -> Text {
  path = new_engagement(lead, 100, 30)
  description = "x".repeat(400)
  entries = List.filled_by(510, i => Sent { reference: "e{i}", amount_cents: 100, description })
  expect send_entries(lead, path, entries).status() == 200
  path
}

// Starts a download, stops reading it while `meanwhile` runs, and then reads the rest. `meanwhile`
// is given the session that's downloading.
fn download_slowly(name: Str, path: Str, meanwhile: fn(TestClient)) -> Reply {
  login = try_log_in(name, password_of(name))
  token = login.text_at("token")
  request =
    "GET {path}/selection.csv HTTP/1.1\r\nHost: 127.0.0.1\r\nAuthorization: Bearer {token}\r\n\r\n"
  _ = scenarios.write("download", request, 0s)
  wait(1s)
  meanwhile(as_user(name).with_login(login))
  [reply] = scenarios.write("download", "", 60s) else panic("one request gets one reply")
  copy reply
}

test "a download leaves out entries that are placed after it began" {
  with_server(() => {
    ann = new_auditor("ann")
    path = new_long_selection(ann)
    before = ann.get("{path}/selection.csv")
    download =
      download_slowly("ann", path, _ => { expect send(ann, path, [("late", 100)]).status() == 200 })

    expect download.header("content-disposition").contains("selection-of-510-entries.csv")
    expect rows_in(download) == rows_in(before)
    expect rows_in(ann.get("{path}/selection.csv")).size == rows_in(before).size + 1
  })
}

// What can happen to an auditor or their session. Only the last three leave its access as it was.
type Event =
  | removed
  | disabled
  | disabled_as_lead
  | signed_out
  | new_password
  | crowded_out
  | signed_in_elsewhere
  | signed_out_elsewhere
  | made_lead

test "a download goes on just when its session could begin another" {
  with_server(() => {
    (ann, admin, event) = (new_auditor("ann"), log_in("admin"), each(Event.all))
    path = new_long_selection(ann)
    elsewhere = new_teammate(ann, path, "bo")
    if event is :disabled_as_lead { expect name_lead(ann, path, "bo").status() == 204 }

    var has_access = true
    download = download_slowly("bo", path, bo => {
      change = `{"password": "the password of bo", "new_password": "a better one for bo"}`
      match event {
        :removed => expect ann.delete("{path}/team/bo").status() == 204
        :disabled | :disabled_as_lead => expect disable(admin, "bo").status() == 204
        :signed_out => _ = bo.post("/logout", "")
        :new_password => _ = elsewhere.post("/password", change)
        :crowded_out => for _ in 0..20 { _ = log_in("bo") }
        :signed_in_elsewhere => for _ in 0..19 { _ = log_in("bo") }
        :signed_out_elsewhere => _ = elsewhere.post("/logout", "")
        :made_lead => expect name_lead(ann, path, "bo").status() == 204
      }

      has_access = bo.get(path).status() == 200
    })

    expect has_access == (event is :signed_in_elsewhere | :signed_out_elsewhere | :made_lead)
    if has_access {
      expect rows_in(download) == rows_in(ann.get("{path}/selection.csv"))
    } else {
      expect download.end is :truncated and not download.body.contains("e500")
    }
  })
}

test "a lead's download goes on after they hand over" {
  with_server(() => {
    ann = new_auditor("ann")
    path = new_long_selection(ann)
    _ = new_teammate(ann, path, "bo")
    download =
      download_slowly("ann", path, _ => { expect name_lead(ann, path, "bo").status() == 204 })

    expect rows_in(download) == rows_in(ann.get("{path}/selection.csv"))
  })
}

test "a download is cut off if the database goes away" {
  with_server(() => {
    path = new_long_selection(new_auditor("ann"))
    download = download_slowly("ann", path, _ => set_peer("sql", :down))
    expect download.end is :truncated
  })
}

test "a download fails if it doesn't have as many entries as were selected" {
  with_server(() => {
    ann = new_auditor("ann")
    path = new_engagement(ann, 100, 30)
    _ = send(ann, path, [("a", 100), ("b", 100)])

    // The tables' owner can turn their rules off.
    run_by_hand("alter table engagement disable trigger user")
    for count in [0, 1] {
      run_by_hand("update engagement set entry_count = {count}")
      expect ann.get("{path}/selection.csv").status() == 500
    }
  })
}

// ## Findings

data Audited is json.Json {
  position: Int,
  audited_cents: Int,
  note: Text? = none,
  revision: Int? = none,
}

fn audited(position: Int, audited_cents: Int, revision: Int? = none) -> Audited {
  Audited { position, audited_cents, revision }
}

fn record(caller: TestClient, path: Str, found: [Audited]) -> Reply {
  caller.post("{path}/findings", "\{\"findings\":{json.encode(found)}}")
}

// Returns a finding as a line such as "10.2 ann 100000", which begins with its position and
// revision.
fn finding_at(reply: Reply, at: Str) -> Text {
  "{reply.int_at("{at}.position")}.{reply.int_at("{at}.revision")} "
    + "{reply.text_at("{at}.recorded_by")} {reply.int_at("{at}.audited_cents")}"
}

fn findings_in(page: Reply) -> List<Text> {
  List.filled_by(page.int_at("items.size"), i => finding_at(page, "items.{i}"))
}

test "any teammate records a finding for a selected entry, and a refused batch saves nothing" {
  with_server(() => {
    Audit { admin, ann, cy, dee, path } = new_payables()
    first = Audited { position: 1, audited_cents: 1_150_000, note: "Billed twice in part" }
    expect record(cy, path, [first]).status() == 204

    five = audited(5, 100_000)
    for position in [6, 102, 0, -5] {
      reply = record(cy, path, [five, audited(position, 100_000)])
      expect outcome(reply) == "409 not_selected at findings[1].position"
    }

    expect outcome(record(cy, path, [five, five])) == "400 at findings[1].position"
    twice = [audited(6, 1), five, audited(5, 1, 2)]
    expect outcome(record(cy, path, twice)) == "400 at findings[2].position"
    expect outcome(record(cy, path, [audited(5, -1)])) == "400 at findings[0].audited_cents"
    expect_nul_in("findings[0].note", record(cy, path, [Audited { ..five, note: "a\u{0}" }]))
    long = Audited { ..five, note: "é".repeat(500) + "x" }
    expect outcome(record(cy, path, [long])) == "400 at findings[0].note"
    expect record(cy, path, []).status() == 204
    for outsider in [dee, admin] {
      expect record(outsider, path, [five]).status() == 404
      expect outsider.get("{path}/findings").status() == 404
    }

    listed = ann.get("{path}/findings")
    expect findings_in(listed) == ["1.1 cy 1150000"]
    expect listed.text_at("items.0.note") == "Billed twice in part"
    expect listed.text_at("items.0.recorded_at").starts_with("2027-03-01")

    // Another engagement has its own selection and its own revisions.
    other = new_engagement(ann, 100, 30)
    send_amounts(ann, other, [30, 0, 0, 0, 0])
    expect outcome(record(ann, other, [five])) == "409 not_selected at findings[0].position"
    expect record(ann, other, [Audited { ..audited(1, 0), note: "é".repeat(500) }]).status() == 204
    expect findings_in(ann.get("{other}/findings")) == ["1.1 ann 0"]
  })
}

test "a correction takes the next revision, and any saved one can be sent again" {
  with_server(() => {
    Audit { ann, cy, path, .. } = new_payables()
    for revision in [2, 0, -1, Int.max_value()] {
      expect outcome(record(cy, path, [audited(10, 50_000, revision)]))
        == "409 wrong_revision at findings[0].revision"
    }

    batch = [audited(10, 50_000), audited(5, 90_000, 1)]
    expect record(cy, path, batch).status() == 204
    expect close(ann, path, 11_200_000).status() == 204
    for wrong in [
      audited(10, 100_000),
      audited(10, 100_000, 3),
      audited(10, 50_000, 3),
      Audited { ..batch[0], note: "Another note" },
    ] {
      reply = record(ann, path, [audited(15, 1), wrong])
      expect outcome(reply) == "409 wrong_revision at findings[1].revision"
    }

    expect record(ann, path, [audited(10, 100_000, 2)]).status() == 204
    before = ann.get("{path}/findings")
    expect findings_in(before) == ["5.1 cy 90000", "10.1 cy 50000", "10.2 ann 100000"]

    move_clock(day)
    expect record(ann, path, batch).status() == 204
    expect record(cy, path, [Audited { ..audited(10, 100_000, 2), note: "" }]).status() == 204
    expect outcome(record(cy, path, [audited(10, 100_000, 1)]))
      == "409 wrong_revision at findings[0].revision"
    expect outcome(record(cy, path, [audited(10, 50_000, 2)]))
      == "409 wrong_revision at findings[0].revision"
    expect ann.get("{path}/findings").body == before.body

    // A repeat can share a batch with a correction, even one that restores an earlier amount.
    expect record(cy, path, [batch[1], audited(10, 50_000, 3)]).status() == 204
    first = ann.get("{path}/findings?limit=2")
    expect findings_in(first) == ["5.1 cy 90000", "10.1 cy 50000"]
    expect findings_in(ann.get("{path}/findings?after={first.text_at("next")}"))
      == ["10.2 ann 100000", "10.3 cy 50000"]
  })
}

test "the lists show each entry's latest finding, and the download shows none" {
  with_server(() => {
    Audit { ann, cy, path, .. } = new_payables()
    download = ann.get("{path}/selection.csv").body
    expect record(cy, path, [audited(1, 1_150_000), audited(10, 50_000)]).status() == 204
    expect record(ann, path, [audited(10, 100_000, 2)]).status() == 204
    expect record(cy, path, [audited(10, 50_000)]).status() == 204
    expect outcome(record(cy, path, [audited(5, 1), audited(6, 1)]))
      == "409 not_selected at findings[1].position"

    other = new_engagement(ann, 1, 1)
    send_amounts(ann, other, [1, 1, 1, 1, 1])
    expect record(ann, other, [audited(5, 1)]).status() == 204

    entries = ann.get("{path}/entries")
    expect finding_at(entries, "items.0.finding") == "1.1 cy 1150000"
    expect entries.json_at("items.9.finding") == ann.get("{path}/findings").json_at("items.2")
    for i in 1..9 { expect entries.json_at("items.{i}.finding") == "null" }

    first = ann.get("{path}/selection?limit=2")
    expect first.json_at("items") == "[{entries.json_at("items.0")},{entries.json_at("items.4")}]"
    next = ann.get("{path}/selection?after={first.text_at("next")}")
    expect finding_at(next, "items.0.finding") == "10.2 ann 100000"
    expect ann.get("{path}/selection.csv").body == download
  })
}

test "of two rival corrections, only the first is accepted" {
  set_time_limit(5m)
  with_server(() => {
    Audit { ann, cy, path, .. } = new_audit()
    send_amounts(ann, path, [100])
    expect record(ann, path, [audited(1, 100)]).status() == 204

    set_peer("sql", :slow(20ms))
    (by_ann, by_cy) = simulate(
      only: [],
      () => tasks.all(
        () => record(ann, path, [audited(1, 70, 2)]),
        () => record(cy, path, [audited(1, 80, 2)]),
      ),
    )

    saved = findings_in(ann.get("{path}/findings")).join(", ")
    expect "{outcome(by_ann)}, {outcome(by_cy)}: {saved}" is "204, 409 wrong_revision at findings[0].revision: 1.1 ann 100, 1.2 ann 70"
      | "409 wrong_revision at findings[0].revision, 204: 1.1 ann 100, 1.2 cy 80"
  })
}

test "whatever fails, accepted findings and closings stay, and a retry saves each once" {
  set_time_limit(5m)
  with_server(() => {
    admin = log_in("admin")
    path = new_engagement(admin, 100, 30)
    send_amounts(admin, path, [100, 100])
    batch = [audited(1, 70), audited(2, 80)]
    whole: List<Text> = ["1.1 admin 70", "2.1 admin 80"]
    (recorded, closed) =
      simulate(() => tasks.all(() => record(admin, path, batch), () => close(admin, path, 200)))

    saved = findings_in(admin.get("{path}/findings"))
    expect saved == whole or (saved.is_empty() and recorded.end is not :status(204))
    expect admin.get(path).json_at("closed_by") == `"admin"` or closed.end is not :status(204)

    expect record(admin, path, batch).status() == 204 and close(admin, path, 200).status() == 204
    expect findings_in(admin.get("{path}/findings")) == whole
    expect outcome(send(admin, path, [("late", 1)])) == "409 closed at late"
  })
}

// ## The evaluation

fn evaluate(
  caller: TestClient,
  path: Str,
  confidence: Int = 95,
  tolerable: Int = 0,
  trivial: Int? = none,
) -> Reply {
  threshold = if trivial is some(cents) { "&trivial_cents={cents}" } else { "" }
  caller.get("{path}/evaluation?confidence={confidence}&tolerable_cents={tolerable}{threshold}")
}

// Returns what's found, what's projected, the upper limit, what's understated and how many entries
// have a trivial overstatement.
fn figures(evaluation: Reply) -> List<Int> {
  names: List<Text> = ["found", "projected", "upper_limit", "understated"]
  names.map(name => evaluation.int_at("{name}_cents")) + [evaluation.int_at("trivial_count")]
}

fn is_acceptable(evaluation: Reply) -> Bool { evaluation.json_at("is_acceptable") == "true" }

test "an evaluation waits for the closing and the findings, and follows each correction" {
  with_server(() => {
    Audit { admin, ann, cy, dee, path } = new_payables()
    expect record(cy, path, [audited(1, 1_150_000)]).status() == 204
    expect outcome(evaluate(cy, path)) == "409 not_closed"
    for outsider in [dee, admin] { expect evaluate(outsider, path).status() == 404 }
    expect close(ann, path, 11_200_000).status() == 204
    expect outcome(evaluate(cy, path)) == "409 findings_missing"

    batch = [audited(5, 90_000), audited(10, 50_000), audited(15, 130_000)]
      + List.filled_by(17, i => audited(20 + 5 * i, 100_000))
    expect record(cy, path, batch).status() == 204
    expect evaluate(cy, path, 95, 2_000_000).body
      == `{"found_cents":110000,"projected_cents":350000,"upper_limit_cents":2065000,`
        + `"understated_cents":30000,"trivial_count":0,"is_acceptable":false}`
    at_90 = evaluate(ann, path, 90, 2_000_000)
    expect figures(at_90) == [110_000, 350_000, 1_672_000, 30_000, 0] and is_acceptable(at_90)

    for confidence in [50, 99] { expect evaluate(cy, path, confidence).status() == 200 }
    for query in [
      "confidence=49&tolerable_cents=0",
      "confidence=100&tolerable_cents=0",
      "confidence=95.5&tolerable_cents=0",
      "confidence=95&tolerable_cents=-1",
      "confidence=95",
      "tolerable_cents=0",
    ] {
      expect cy.get("{path}/evaluation?{query}").status() == 400
      expect dee.get("{path}/evaluation?{query}").status() == 404
    }

    expect record(ann, path, [audited(10, 100_000, 2)]).status() == 204
    expect record(cy, path, batch).status() == 204
    listed = findings_in(cy.get("{path}/findings"))
    expect listed.size == 22 and listed[2..4].join(", ") == "10.1 cy 50000, 10.2 ann 100000"
    expect figures(evaluate(cy, path)) == [60_000, 100_000, 1_637_500, 30_000, 0]
    expect is_acceptable(evaluate(cy, path, 95, 1_637_500))
    expect not is_acceptable(evaluate(cy, path, 95, 1_637_499))
  })
}

// Closes a ledger whose start is 1, and records these amounts for its first selected entries.
fn new_audited(lead: TestClient, interval: Int, amounts: [Int], audited_cents: [Int]) -> Text {
  path = new_engagement(lead, interval, 1)
  send_amounts(lead, path, amounts)
  expect close(lead, path, amounts.sum()).status() == 204

  selection = rows_in(lead.get("{path}/selection.csv"))[1..].filter_map(cells => cells[0].to_int())
  found = List.filled_by(audited_cents.size, i => audited(selection[i], audited_cents[i]))
  for batch in found.chunks(1_000) { expect record(lead, path, batch).status() == 204 }
  path
}

test "an evaluation rounds up, and is capped at what the unselected entries could hide" {
  with_server(() => {
    (ann, most) = (new_auditor("ann"), Int.max_value())
    rounded = new_audited(ann, 1_000, List.filled(100, 300), [200] + List.filled(29, 300))
    expect figures(evaluate(ann, rounded)) == [100, 334, 3_585, 0, 0]

    capped = new_audited(ann, 1_000, [1_000, 5_000, 400, 400], [900, 5_000, 0])
    expect figures(evaluate(ann, capped)) == [500, 900, 900, 0, 0]
    largest = new_audited(ann, most, [3, most - 3], [2])
    expect figures(evaluate(ann, largest)) == [1, 3074457345618258603, 9223372036854775805, 0, 0]

    empty = evaluate(ann, new_audited(ann, 1_000, [], []))
    expect figures(empty) == [0, 0, 0, 0, 0] and is_acceptable(empty)
  })
}

test "an evaluation is refused once its understatements pass the largest Int" {
  with_server(() => {
    (ann, most) = (new_auditor("ann"), Int.max_value())
    path = new_audited(ann, 1, [1, 1], [most, 2])
    expect figures(evaluate(ann, path)) == [0, 0, 0, most, 0]
    expect record(ann, path, [audited(2, 3, 2)]).status() == 204
    expect outcome(evaluate(ann, path)) == "409 total_too_large"
  })
}

test "too many misstatements are only reported once every finding is in" {
  set_time_limit(2m)
  with_server(() => {
    ann = new_auditor("ann")

    // The odd positions are selected, and the last of them has no finding.
    path = new_audited(ann, 2, List.filled(2_003, 1), List.filled(1_001, 0))
    expect record(ann, path, [audited(1, 0, 2)]).status() == 204
    expect outcome(evaluate(ann, path)) == "409 findings_missing"
    expect record(ann, path, [audited(2_003, 1)]).status() == 204
    expect outcome(evaluate(ann, path)) == "409 too_many_misstatements"
    expect record(ann, path, [audited(1, 1, 3)]).status() == 204
    expect figures(evaluate(ann, path)) == [1_000, 2_000, 2_001, 0, 0]
  })
}

test "an evaluation fails if it doesn't have as many entries as were selected" {
  with_server(() => {
    ann = new_auditor("ann")
    path = new_audited(ann, 100, [100], [100])
    run_by_hand("alter table engagement disable trigger user")
    run_by_hand("update engagement set selected_count = 2")
    expect evaluate(ann, path).status() == 500
  })
}

// Each statement takes 20 ms, so these delays put each write before, among and after the reads.
test "an evaluation sees all of a batch of corrections or none, and outlasts a handover" {
  set_time_limit(2m)
  with_server(() => {
    (ann, cy) = (new_auditor("ann"), new_auditor("cy"))
    var seen = Set<Int>()
    for delay in 0..30 {
      path = new_audited(ann, 100, [100, 100], [90, 100])
      expect ann.put("{path}/team/cy", "").status() == 204
      set_peer("sql", :slow(20ms))
      (evaluation, corrected, named) = tasks.all(
        () => {
          wait(delay * 10ms)
          evaluate(cy, path)
        },
        () => record(ann, path, [audited(1, 100, 2), audited(2, 70, 2)]),
        () => name_lead(ann, path, "cy"),
      )

      set_peer("sql", :ok)
      expect corrected.status() == 204 and named.status() == 204
      expect figures(evaluation) is [10, 10, 10, 0, 0] | [30, 30, 30, 0, 0]
      seen.add(figures(evaluation)[0])
    }

    expect seen.size == 2
  })
}

test "a threshold passes over each entry's latest overstatement, for that request alone" {
  with_server(() => {
    Audit { ann, cy, path, .. } = new_payables()
    expect close(ann, path, 11_200_000).status() == 204
    batch = [audited(1, 1_199_950), audited(5, 99_900), audited(10, 50_000), audited(15, 99_899)]
      + List.filled_by(17, i => audited(20 + 5 * i, if i == 0 { 100_040 } else { 100_000 }))
    expect record(cy, path, batch).status() == 204

    // Requests with no threshold come first and last, so none can have left its own behind.
    (tolerable, in_full) = (1_938_283, [50_251, 251_055, 1_939_063, 40, 0])
    cases: List<(Int?, [Int; 5], Bool)> = [
      (none, in_full, false),
      (0, in_full, false),
      (49, in_full, false),
      (50, [50_251, 251_005, 1_939_013, 40, 1], false),
      (99, [50_251, 251_005, 1_939_013, 40, 1], false),
      (100, [50_251, 250_505, 1_938_283, 40, 2], true),
      (101, [50_251, 250_000, 1_937_500, 40, 3], true),
      (none, in_full, false),
    ]
    for (trivial, expected, acceptable) in cases {
      evaluation = evaluate(cy, path, 95, tolerable, trivial)
      expect figures(evaluation) == expected and is_acceptable(evaluation) == acceptable
    }

    expect record(ann, path, [audited(5, 99_000, 2), audited(15, 99_999, 2)]).status() == 204
    corrected = evaluate(cy, path, 95, tolerable, trivial: 100)
    expect figures(corrected) == [51_051, 255_000, 1_945_250, 40, 2]
      and not is_acceptable(corrected)
  })
}

test "a threshold is a whole number of 0 or more, and waives no closing or finding" {
  with_server(() => {
    Audit { ann, cy, dee, path, .. } = new_payables()
    for trivial in ["-1", "1.5", "abc", "", "1e2", "9223372036854775808", "1&trivial_cents=2"] {
      asked = "{path}/evaluation?confidence=95&tolerable_cents=0&trivial_cents={trivial}"
      expect outcome(cy.get(asked)) == "400 at trivial_cents" and dee.get(asked).status() == 404
    }

    most = Int.max_value()
    expect outcome(evaluate(cy, path, trivial: most)) == "409 not_closed"
    expect close(ann, path, 11_200_000).status() == 204
    expect outcome(evaluate(cy, path, trivial: most)) == "409 findings_missing"
  })
}

test "the cap includes trivial overstatements, and an entry that's right isn't one" {
  with_server(() => {
    ann = new_auditor("ann")
    capped = new_audited(ann, 1_000, [1_000, 5_000, 400, 400], [999, 5_000, 0])
    expect figures(evaluate(ann, capped, trivial: 1)) == [401, 801, 801, 0, 1]

    clean = new_audited(ann, 1_000, List.filled(100, 100), List.filled(10, 100))
    expect figures(evaluate(ann, clean, trivial: Int.max_value())) == [0, 0, 3_000, 0, 0]
  })
}

test "no threshold makes a ledger acceptable once more than the tolerable amount is found" {
  with_server(() => {
    ann = new_auditor("ann")

    // The first four are overstated by 3,600 in all, and a clean sample's limit would be 3,000.
    path = new_audited(ann, 1_000, List.filled(4, 1_000) + [1, 999], List.filled(4, 100) + [1])
    for (tolerable, acceptable) in [(3_599, false), (3_600, true)] {
      raised = evaluate(ann, path, 95, tolerable, trivial: 900)
      expect figures(raised) == [3_600, 3_600, 3_600, 0, 4] and is_acceptable(raised) == acceptable
    }
  })
}

test "no threshold makes a wholly false ledger acceptable" {
  set_time_limit(2m)
  with_server(() => {
    ann = new_auditor("ann")

    // Like test/servers.py's ledger of 20,000, this has 100 selected, each of them worth nothing.
    path = new_audited(ann, 5_000, List.filled(1_000, 500), List.filled(100, 0))
    worthless = evaluate(ann, path, tolerable: 50_000, trivial: 500)
    expect figures(worthless) == [50_000, 50_000, 500_000, 0, 100] and not is_acceptable(worthless)

    // With no threshold, these five would project to 5,000, which is over the cap.
    capped = new_audited(ann, 1_000, List.filled(41, 100), List.filled(5, 0))
    expect figures(evaluate(ann, capped, trivial: 100)) == [500, 500, 4_100, 0, 5]
  })
}

// ## The database's own rules

fn run_by_hand(statement: sql.Statement) {
  with db.Pool = db.new_pool(), db.Db = test_db.of_scene() { _ = db.execute(statement) }
}

// Only a rule or a constraint counts, so a slip in the test's own SQL can't pass for a refusal.
fn is_refused(statement: sql.Statement) -> Bool {
  run_by_hand(statement) catch e {
    reason = "{e}"
    expect reason.starts_with("it broke the rule")
      or reason is "a value is invalid" | "it already exists"
    return true
  }

  false
}

// An entry as another program might save it.
data ByHand {
  position: Int,
  cents_before: Int,
  amount_cents: Int = 0,
  selected: Bool = false,
  points: Int = 0,
  first_point: Int? = none,
  last_point: Int? = none,
}

// How far each total is from the truth.
data Miscount { entries: Int = 0, cents: Int = 0, selected: Int = 0, points: Int = 0 }

// Saves the entry and adds it to the totals, which `miscount` then puts out.
fn add_by_hand(entry: ByHand, miscount: Miscount = Miscount {}) -> sql.Statement {
  reference: Text = "by hand {entry.position}"
  """
    with counted as (
      update engagement set entry_count = entry_count + {1 + miscount.entries},
        total_cents = total_cents + {entry.amount_cents + miscount.cents},
        selected_count = selected_count + {Int(entry.selected) + miscount.selected},
        point_count = point_count + {entry.points + miscount.points}
      returning id, set_by)
    insert into entry (engagement_id, reference, description, position, cents_before, amount_cents,
      selected, points, first_point, last_point, added_by)
    select id, {reference}, '', {entry.position}, {entry.cents_before},
      {entry.amount_cents}, {entry.selected}, {entry.points}, {entry.first_point},
      {entry.last_point}, set_by
    from counted
    """
}

test "the database refuses to change a plan or an entry, or to leave a gap" {
  with_server(() => {
    ann = new_auditor("ann")
    _ = send(ann, new_engagement(ann, 100, 30), [("a", 40), ("b", 5)])

    expect is_refused("update engagement set interval_cents = 200")
    expect is_refused("update engagement set start_cents = 31")
    expect is_refused("update engagement set start_was_drawn = true")
    expect is_refused(
      "update engagement set set_by = (select id from st_member where name = 'admin')"
    )
    expect is_refused("update engagement set set_at = set_at - interval '1 day'")
    expect not is_refused("update engagement set name = 'Receivables'")

    expect is_refused("update entry set selected = false")
    expect is_refused("delete from entry where position = 2")
    for (position, cents_before) in [(2, 40), (3, 44), (3, 46), (4, 45), (0, 0)] {
      expect is_refused(add_by_hand(ByHand { position, cents_before }))
    }

    expect not is_refused(add_by_hand(ByHand { position: 3, cents_before: 45 }))
  })
}

test "the database refuses to swap an engagement for one with another plan" {
  with_server(() => {
    _ = new_engagement(new_auditor("ann"), 100, 30)
    expect is_refused("delete from engagement")
    expect is_refused("update engagement set id = 'set aside'")
    expect run_by_hand("truncate engagement cascade") fails _
  })
}

// Saves entries of one cent in one commit, and ends the totals at the last of them.
fn add_cents_by_hand(positions: [Int], cents_before: [Int]) -> sql.Statement {
  """
    with added as (
      insert into entry (engagement_id, reference, description, position, cents_before,
        amount_cents, selected, points, added_by)
      select id, position, '', position, cents_before, 1, false, 0, set_by
      from engagement, unnest({positions}::bigint[], {cents_before}::bigint[]) cent (position, cents_before)
      returning *)
    update engagement set (entry_count, total_cents)
      = (select position, cents_before + 1 from added order by position desc limit 1)
    """
}

test "the database refuses a gap or an overlap anywhere in a batch" {
  with_server(() => {
    ann = new_auditor("ann")
    _ = send(ann, new_engagement(ann, 100, 30), [("a", 5)])

    expect is_refused(add_cents_by_hand([2, 4, 5], [5, 6, 7]))
    expect is_refused(add_cents_by_hand([3, 4, 5], [5, 6, 7]))
    for wrong in [[6, 7, 8], [4, 6, 7], [5, 5, 7], [5, 7, 7], [6, 5, 7], [5, 6, 8]] {
      expect is_refused(add_cents_by_hand([2, 3, 4], wrong))
    }

    // Moving the total first doesn't hide the gap.
    expect is_refused("""
      do $$ begin
        update engagement set total_cents = 6;
        insert into entry (engagement_id, reference, description, position, cents_before,
          amount_cents, selected, points, added_by)
        select id, 'b', '', 2, 6, 1, false, 0, set_by from engagement;
        update engagement set entry_count = 2, total_cents = 7;
      end $$
      """)

    expect not is_refused(add_cents_by_hand([2, 3, 4], [5, 6, 7]))
  })
}

test "the database refuses an entry that doesn't hold exactly the points in its stretch" {
  with_server(() => {
    ann = new_auditor("ann")
    path = new_engagement(ann, 100, 30)
    _ = send(ann, path, [("a", 30)])

    // It starts just after a point, and ends on one.
    unselected = ByHand { position: 2, cents_before: 30, amount_cents: 500 }
    large = ByHand { ..unselected, selected: true, points: 5, first_point: 130, last_point: 530 }
    for wrong in [
      unselected,
      ByHand { ..unselected, points: 5 },
      ByHand { ..large, selected: false },
      ByHand { ..large, points: 4, last_point: 430 },
      ByHand { ..large, points: 6, first_point: 30 },
      ByHand { ..large, first_point: 131, last_point: 531 },
      ByHand { ..large, first_point: none, last_point: none },
      ByHand { ..large, last_point: 430 },
      ByHand { ..large, last_point: none },
    ] {
      expect is_refused(add_by_hand(wrong))
    }

    expect not is_refused(add_by_hand(large))

    // It ends just before the next point.
    small = ByHand { position: 3, cents_before: 530, amount_cents: 99 }
    for wrong in [
      ByHand { ..small, selected: true },
      ByHand { ..small, selected: true, first_point: 630, last_point: 530 },
      ByHand { ..small, selected: true, points: 1, first_point: 630, last_point: 630 },
      ByHand { ..small, first_point: 630 },
      ByHand { ..small, last_point: 530 },
    ] {
      expect is_refused(add_by_hand(wrong))
    }

    expect not is_refused(add_by_hand(small))
    expect send(ann, path, [("b", 1)]).int_at("entries.0.place.first_point") == 630
  })
}

test "the database accepts the points of the largest intervals and amounts" {
  with_server(() => {
    (ann, most) = (new_auditor("ann"), Int.max_value())
    for (interval, start, points) in [
      (most, 1, 1),
      (most, most, 1),
      (most - 1, 1, 2),
      (1, 1, most),
    ] {
      path = new_engagement(ann, interval, start)
      expect send(ann, path, [("a", 0), ("b", most), ("c", 0)]).status() == 200
      expect totals(ann, path) == [3, most, 1, points]
    }
  })
}

test "the database refuses totals that aren't the sums of the entries" {
  with_server(() => {
    ann = new_auditor("ann")
    path = new_engagement(ann, 100, 30)
    expect is_refused("update engagement set total_cents = 1")
    _ = send(ann, path, [("a", 40), ("b", 5)])

    expect is_refused("update engagement set entry_count = 0")
    expect is_refused("""
      update engagement set entry_count = 0, total_cents = 0, selected_count = 0, point_count = 0
      """)
    for by in [-1, 1] {
      expect is_refused("update engagement set entry_count = entry_count + {by}")
      expect is_refused("update engagement set total_cents = total_cents + {by}")
      expect is_refused("update engagement set selected_count = selected_count + {by}")
      expect is_refused("update engagement set point_count = point_count + {by}")
    }

    // Going back and then forward again would count the first entry twice.
    expect is_refused("""
      do $$ begin
        update engagement set entry_count = 0;
        update engagement set entry_count = 2, selected_count = 2;
      end $$
      """)

    // An entry that the totals left out would take the place that the next one is given.
    for (position, cents_before) in [(3, 45), (4, 45), (0, 0), (-1, 0)] {
      expect is_refused("""
        insert into entry (engagement_id, reference, description, position, cents_before,
          amount_cents, selected, points, added_by)
        select id, 'uncounted', '', {position}, {cents_before}, 0, false, 0, set_by from engagement
        """)
    }

    next = ByHand {
      position: 3,
      cents_before: 45,
      amount_cents: 100,
      selected: true,
      points: 1,
      first_point: 130,
      last_point: 130,
    }

    for by in [-1, 1] {
      expect is_refused(add_by_hand(next, Miscount { entries: by }))
      expect is_refused(add_by_hand(next, Miscount { cents: by }))
      expect is_refused(add_by_hand(next, Miscount { selected: by }))
      expect is_refused(add_by_hand(next, Miscount { points: by }))
    }

    expect not is_refused(add_by_hand(next))
    expect send(ann, path, [("c", 5)]).int_at("entries.0.place.position") == 4
    expect totals(ann, path) == [4, 150, 2, 2]
  })
}

fn create_by_hand(totals: Totals) -> sql.Statement {
  """
    insert into engagement (id, name, interval_cents, start_cents, start_was_drawn, set_by,
      entry_count, total_cents, selected_count, point_count)
    select 'by hand', '', 100, 30, false, id,
      {totals.entry_count}, {totals.total_cents}, {totals.selected_count}, {totals.point_count}
    from st_member
    """
}

test "the database refuses a new engagement whose totals aren't zero" {
  with_server(() => {
    expect is_refused(create_by_hand(Totals { entry_count: 1 }))
    expect is_refused(create_by_hand(Totals { total_cents: 1 }))
    expect is_refused(create_by_hand(Totals { selected_count: 1 }))
    expect is_refused(create_by_hand(Totals { point_count: 1 }))

    // Its first entry would begin at cent 6.
    expect is_refused("""
      do $$ begin
        insert into engagement (id, name, interval_cents, start_cents, start_was_drawn, set_by,
          total_cents)
        select 'by hand', '', 100, 30, false, id, 5 from st_member;
        insert into entry (engagement_id, reference, description, position, cents_before,
          amount_cents, selected, points, added_by)
        select id, 'a', '', 1, 5, 1, false, 0, set_by from engagement;
        update engagement set entry_count = 1, total_cents = 6;
      end $$
      """)

    expect not is_refused(create_by_hand(Totals {}))
  })
}

test "the database refuses a start outside the interval, and a reference that's used twice" {
  with_server(() => {
    for cents in [0, 101] {
      expect is_refused("""
        insert into engagement (id, name, interval_cents, start_cents, start_was_drawn, set_by)
        select 'by hand', '', 100, {cents}, false, id from st_member
        """)
    }

    ann = new_auditor("ann")
    _ = send(ann, new_engagement(ann, 100, 30), [("by hand 2", 5)])
    expect is_refused(add_by_hand(ByHand { position: 2, cents_before: 5 }))
  })
}

test "the database refuses to reopen a ledger, to add to it or to change who closed it" {
  with_server(() => {
    ann = new_auditor("ann")
    path = new_engagement(ann, 100, 30)
    expect is_refused("update engagement set closed_at = now()")
    expect is_refused("update engagement set closed_by = set_by")
    _ = send(ann, path, [("a", 40)])
    expect close(ann, path, 40).status() == 204

    expect is_refused("update engagement set closed_by = null, closed_at = null")
    expect is_refused("update engagement set closed_at = closed_at - interval '1 day'")
    expect is_refused(
      "update engagement set closed_by = (select id from st_member where name = 'admin')"
    )
    for amount_cents in [0, 1] {
      expect is_refused(add_by_hand(ByHand { position: 2, cents_before: 40, amount_cents }))
    }

    expect not is_refused("update engagement set name = 'Receivables'")
  })
}

fn record_by_hand(position: Int, revision: Int, audited_cents: Int = 0) -> sql.Statement {
  """
    insert into finding (engagement_id, position, revision, audited_cents, note, recorded_by)
    select id, {position}, {revision}, {audited_cents}, '', set_by from engagement
    """
}

test "the database refuses to change or lose a finding, or to save one out of place" {
  with_server(() => {
    ann = new_auditor("ann")
    path = new_engagement(ann, 100, 30)
    send_amounts(ann, path, [40, 5, 100])
    expect record(ann, path, [audited(1, 35)]).status() == 204

    expect is_refused("update finding set audited_cents = 40")
    expect is_refused("update finding set note = 'Another note'")
    expect is_refused("delete from finding")
    expect run_by_hand("truncate finding") fails _
    for (position, revision) in [(1, 0), (1, 1), (1, 3), (2, 1), (3, 2)] {
      expect is_refused(record_by_hand(position, revision))
    }

    expect run_by_hand(record_by_hand(4, 1)) fails error.Error { cause: :foreign_key(_), .. }
    expect is_refused(record_by_hand(3, 1, -1))
    expect not is_refused(record_by_hand(3, 1)) and not is_refused(record_by_hand(1, 2))
    expect findings_in(ann.get("{path}/findings")) == ["1.1 ann 35", "1.2 ann 0", "3.1 ann 0"]
  })
}

fn seat_by_hand(name: Str, role: Str) -> sql.Statement {
  """
    insert into st_seat (tenant, who, role)
    select engagement.id, st_member.id, {role} from engagement, st_member
    where st_member.name = {name}
    """
}

test "the database refuses a seat for someone who hasn't joined" {
  with_server(() => {
    _ = invite(new_audit().admin, "bo")
    expect is_refused(seat_by_hand("bo", "member"))
    expect not is_refused(seat_by_hand("dee", "member"))
  })
}

test "the database refuses to leave a team with no lead, or with two" {
  with_server(() => {
    _ = new_audit()
    expect is_refused(seat_by_hand("dee", "lead"))
    expect is_refused("update st_seat set role = 'lead'")
    expect is_refused("update st_seat set role = 'member'")
    expect is_refused("update st_seat set tenant = 'elsewhere' where role = 'lead'")
    expect is_refused("delete from st_seat where role = 'lead'")
    expect is_refused("delete from st_seat")

    expect not is_refused(
      "update st_seat set role = case role when 'lead' then 'member' else 'lead' end"
    )
    expect not is_refused("delete from st_seat where role = 'member'")
  })
}

// These end with entry_follows_the_last, just before totals_end_at_the_last_entry.
pub const before_totals_were_checked: List<db.Step> = copy database.Migrations.steps[..15]

// An engagement with one entry of 500 cents.
pub const old_ledger: Sql = """
  insert into st_member (id, name, login_name, stamp) values ('m1', 'ann', 'ann', '');
  insert into engagement values ('e1', 'Payables', 100, 30, false, 'm1', now(), 1, 500, 1, 5);
  insert into entry values ('e1', 'a', '', 1, 0, 500, true, 5, 30, 430, 'm1', now())
  """

test "an upgrade accepts sound rows, and guards them from then on" {
  with_old_database(before_totals_were_checked, [old_ledger], () => {
    start_server()
    expect is_refused("update engagement set entry_count = 0")
  })
}

test "an upgrade stops at totals that are already wrong" {
  damage: Sql = "update engagement set entry_count = 0"
  with_old_database(before_totals_were_checked, [old_ledger, damage], () => {
    upgrade = run_command("")
    expect upgrade.exit_code == 2 and upgrade.stderr.contains("totals_end_at_the_last_entry")
  })
}

// These end with engagement_keeps_its_id, just before seat_is_for_someone_who_joined.
const before_seats_were_checked: List<db.Step> = copy database.Migrations.steps[..23]

// Eve and Hal haven't joined. Flo was seated before she joined, and Gus has been disabled.
const old_seats: Sql = """
  insert into st_member (id, name, login_name, stamp, login, disabled) values
    ('m1', 'ann', 'ann', '', 'password', false), ('m2', 'cy', 'cy', '', 'password', false),
    ('m3', 'eve', 'eve', 'unset$3', 'invited', false), ('m4', 'flo', 'flo', '', 'password', false),
    ('m5', 'gus', 'gus', '', 'password', true), ('m6', 'hal', 'hal', 'unset$6', 'invited', true);
  insert into engagement (id, name, interval_cents, start_cents, start_was_drawn, set_by)
  values ('tenant:1', 'Payables', 100, 30, false, 'm1'), ('tenant:2', 'Rents', 100, 30, false, 'm1');
  insert into st_seat (tenant, who, role) values
    ('tenant:1', 'm1', 'lead'), ('tenant:1', 'm2', 'member'), ('tenant:1', 'm3', 'member'),
    ('tenant:1', 'm4', 'member'), ('tenant:2', 'm1', 'lead'), ('tenant:2', 'm3', 'member'),
    ('tenant:2', 'm5', 'member'), ('tenant:2', 'm6', 'member')
  """

test "an upgrade drops the seats of those who haven't joined, and no others" {
  with_old_database(before_seats_were_checked, [old_seats], () => {
    start_server()

    // A password's hash can't be made outside the scene, so Ann borrows the admin's.
    run_by_hand("""
      update st_member set stamp = (select stamp from st_member where name = 'admin')
      where name = 'ann'
      """)
    ann = as_user("ann").with_login(try_log_in("ann", password_of("admin")))
    expect team_of(ann, "/engagements/tenant:1") == "ann lead, cy member, flo member"
    expect team_of(ann, "/engagements/tenant:2") == "ann lead, gus member"
    expect ann.get("/engagements/tenant:1").json_at("closed_by") == "null"
    expect new_auditor("eve").get("/engagements/tenant:1").status() == 404
  })
}

// ## Access

fn set_up_team(name: Str) -> Customer {
  lead = new_auditor(name)
  path = new_engagement(lead, 100, 30, name)
  closed = new_engagement(lead, 50, 5, "{name} again")
  _ = send(lead, closed, [("{name} fees", 20)])
  _ = close(lead, closed, 20)
  _ = record(lead, closed, [audited(1, 15)])
  expect evaluate(lead, closed).status() == 200
  (member, leaver) = (new_teammate(lead, path, "{name}2"), new_teammate(lead, path, "{name}3"))
  _ = send(member, path, [("{name} rent", 250), ("{name} wages", 500), ("{name} tea", 1)])
  _ = record(member, path, [1, 2].map(at => Audited {
    ..audited(at, 200, 1),
    note: "{name} saw {at}",
  }))

  for list in ["/engagements", "{path}/entries", "{path}/selection", "{path}/findings"] {
    _ = lead.get("{list}?after={lead.get("{list}?limit=1").text_at("next")}")
  }

  Customer {
    people: [lead, member],
    refused: [(member, "PUT DELETE /engagements/:engagement/team/*")],
    leavers: [(leaver, lead.new_request("DELETE", "{path}/team/{name}3", ""))],
  }
}

// This finds each route by itself, and fails if one team can see or change another's data.
test "each route keeps teams apart" {
  set_time_limit(5m)
  access_test.run(with_server, set_up_team, [
    // A lead may add any auditor.
    :shared_input("PUT /engagements/:engagement/team/:name", "name"),
    :shared_input("POST /join", "code"),  // It works for whoever was handed it.
    :untested("/auditors/*"),             // Only the admin can call these, as the first tests show.
  ])
}

// The access test looks for a team's own words. These also notice a count, an order or a refusal.
test "nobody outside its team can tell that an engagement exists, not even the admin" {
  set_time_limit(5m)
  two_worlds.run(with_server, worlds => {
    (ann, bo, admin) = (new_auditor("ann"), new_auditor("bo"), log_in("admin"))
    _ = new_engagement(bo, 100, 30)
    hidden = worlds.secretly(owner: ann, outsiders: [bo, admin, anonymous()], () => {
      created = try_create(ann, 100, 30)
      expect send(ann, "/engagements/{created.text_at("id")}", [("rent", 250)]).status() == 200
      created
    })

    worlds.also_get(["/engagements?limit=1"])

    // The test can't make up these writes by itself.
    for outsider in [bo, admin] {
      _ = record(outsider, "/engagements/{hidden.text_at("id")}", [audited(1, 0)])
      _ = outsider.delete("/engagements/{hidden.text_at("id")}/team/ann")
      _ = outsider.post(
        "/password",
        `{"password": "only a guess", "new_password": "a new password"}`,
      )
    }
  })
}

test "someone who has left a team can't tell what it has added since" {
  set_time_limit(5m)
  two_worlds.run(with_server, worlds => {
    ann = new_auditor("ann")
    path = new_engagement(ann, 100, 30)
    bo = new_teammate(ann, path, "bo")
    _ = send(bo, path, [("tea", 40)])
    expect ann.delete("{path}/team/bo").status() == 204
    _ = worlds.secretly(owner: ann, outsiders: [bo], () => send(ann, path, [("rent", 250)]))

    // In the team's engagement this reference would conflict, and in his own it's free.
    _ = send(bo, path, [("rent", 1)])
    _ = send(bo, new_engagement(bo, 100, 30), [("rent", 1)])

    // Only with the rent is this the running total, or this position selected.
    _ = close(bo, path, 290)
    _ = record(bo, path, [audited(2, 0)])
  })
}

// Each seed takes seconds, so there are just two. For a longer search, make it the test's
// parameter.
test "no generated request breaks one of the database's rules, or gets a 500" {
  set_time_limit(5m)
  needs_admin: [Str; 3] = ["POST /auditors", "POST /auditors/:name/disable", "POST /join"]
  request_search.run(
    with_server,
    request_search.Seed(each(1, 2)),
    set_up_team,
    except: needs_admin,
    requests: 250,
  )
}
