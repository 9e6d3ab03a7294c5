// These tests run the real server beside an empty database, on a simulated network and clock.
import csv
import error
import keys { FakeKeys, KeyChecks }
import sql
import server/access_test { Customer }
import server/db { Schema }
import server/request_search
import server/scenarios {
  Reply, TestClient, anonymous, as_user, becomes_true, day, run_command, set_peer, start, wait,
}
import server/test_db
import server/two_worlds
import ./sampling { Totals }
import ./scenes/accounts { disable, invite, log_in, new_auditor, password_of, try_log_in }
import ./scenes/closing { close, new_payables }
import ./scenes/engagements as engagements_scenes { new_engagement, try_create }
import ./scenes/entries as entries_scenes { Sent, send, send_amounts, send_entries, totals }
import ./scenes/evaluation as evaluation_scenes { evaluate }
import ./scenes/findings as findings_scenes { Audited, audited, finding_at, findings_in, record }
import ./scenes/replies { outcome }
import ./scenes/teams as teams_scenes { Audit, name_lead, new_audit, new_teammate, team_of }

with scenarios, Keys, KeyChecks = database_keys()

// The test database accepts any client, so its password is empty.
pub fn database_keys() -> FakeKeys { FakeKeys.with_keys([("DATABASE_URL", "".bytes)]) }

const admin_settings: [Str; 2] = ["ADMIN_NAME=admin", "ADMIN_PASSWORD=the password of admin"]

// Runs the scene beside a server that has started on an empty database.
pub fn with_server(settings: [Str] = admin_settings, scene: fn()) {
  test_db.run(main, database.Migrations.steps, settings: settings, scene)
}

// Runs the scene beside an earlier build's database, which has run these migrations and has these
// rows. The server hasn't started yet.
pub fn with_old_database(steps: [db.Step], rows: [Sql], scene: fn()) {
  test_db.run(main, steps, autostart: false, settings: admin_settings, inserts: rows, scene)
}

// Starts the server, or restarts it, and waits until it answers.
pub fn start_server(settings: [Text] = []) {
  start(settings)
  expect becomes_true(30s, () => anonymous().get("/healthz").end is :status(200))
}

// ## Reports

pub fn references_in(page: Reply) -> List<Text> {
  List.filled_by(page.int_at("items.size"), i => page.text_at("items.{i}.reference"))
}

test "entries and the selection are listed in the order they were placed, a page at a time" {
  with_server(() => {
    ann = new_auditor("ann")
    path = new_engagement(ann, 100, 30)
    _ = send(ann, path, [("z", 30), ("y", 99)])
    placed = send(new_teammate(ann, path, "bo"), path, [("x", 250), ("w", 0), ("v", 51)])
    _ = send(ann, new_engagement(ann, 100, 30), [("elsewhere", 500)])
    expect references_in(ann.get("{path}/entries")) == ["z", "y", "x", "w", "v"]

    first = ann.get("{path}/selection?limit=2")
    expect references_in(first) == ["z", "x"]
    expect first.json_at("items.1.place") == placed.json_at("entries.0.place")
    expect first.text_at("items.0.added_by") == "ann" and first.text_at("items.1.added_by") == "bo"
    expect references_in(ann.get("{path}/selection?after={first.text_at("next")}")) == ["v"]
  })
}

pub fn rows_in(download: Reply) -> List<List<Text>> {
  expect download.status() == 200 and download.body.starts_with("\u{feff}")
  csv.rows(download.body.trim_prefix("\u{feff}"), ',')
}

test "the download has each selected entry with its points, and no cell that would run" {
  with_server(() => {
    ann = new_auditor("ann")
    path = new_engagement(ann, 100, 30)
    header = "position,reference,description,amount_cents,cents_before,points,first_point,"
      + "last_point,interval_cents"
    expect rows_in(ann.get("{path}/selection.csv")).map(cells => cells.join(",")) == [header]

    _ = send_entries(ann, path, [
      Sent { reference: "007", amount_cents: 30, description: "Café, \"large\"\nto go" },
      Sent { reference: "missed", amount_cents: 99 },
      Sent { reference: "rent", amount_cents: 250, description: "=1+1" },
    ])
    _ = send(ann, new_engagement(ann, 1, 1), [("elsewhere", 1)])
    download = ann.get("{path}/selection.csv")
    expect download.header("content-type") == "text/csv; charset=utf-8"
    expect download.header("content-disposition").contains("selection-of-3-entries.csv")
    expect rows_in(download)[1..].map(cells => cells.join("|"))
      == ["1|'007|Café, \"large\"\nto go|30|0|1|30|30|100", "3|rent|'=1+1|250|129|3|130|330|100"]
  })
}

test "a download marks a reference that a spreadsheet would change, and the lists don't" {
  with_server(() => {
    ann = new_auditor("ann")
    path = new_engagement(ann, 1, 1)
    references: List<Text> = ["rent", "42", "MAR12", "1e5", "123456789012", "=A", "@a"]
    _ = send_entries(ann, path, references.map(reference => Sent { reference, amount_cents: 1 }))

    expect rows_in(ann.get("{path}/selection.csv"))[1..].map(cells => copy cells[1])
      == ["rent", "42", "'MAR12", "'1e5", "'123456789012", "'=A", "'@a"]
    expect references_in(ann.get("{path}/selection")) == references
  })
}

test "a download marks a description that a spreadsheet would take for a date" {
  with_server(() => {
    ann = new_auditor("ann")
    path = new_engagement(ann, 1, 1)
    _ = send_entries(ann, path, [
      Sent { reference: "rent", amount_cents: 1, description: "Dec 31" },
    ])
    expect rows_in(ann.get("{path}/selection.csv"))[1][2] == "'Dec 31"
  })
}

// Ways to write a date, a time, a number or a formula, all of which a spreadsheet would convert.
fn convertible_texts() -> List<Text> {
  var texts: List<Text> = ["12 pm", "9:30 AM", "10:30", "1/2", "3-4", "007", "1e5", "50%", "=1+1"]
  for month in ["Mar", "March", "SEPT", "dec", "Okt", "août"] {
    for gap in ["", " ", "-", "/"] {
      texts.append(["{month}{gap}12", "{month}{gap}2026", "1{gap}{month}", "1{gap}{month}{gap}26"])
    }
  }

  texts
}

test "no cell of a download would be converted, and its text can be read back exactly" {
  with_server(() => {
    ann = new_auditor("ann")
    path = new_engagement(ann, 1, 1)
    texts = convertible_texts()
    entries = texts.map(text => Sent { reference: text, amount_cents: 1, description: text })
    expect send_entries(ann, path, entries).status() == 200

    rows = rows_in(ann.get("{path}/selection.csv"))
    for i, text in texts {
      cells = rows[i + 1]
      for cell in cells { expect cell.starts_with("'") or not texts.has(cell) }
      expect csv.unescape_formula(cells[1]) == text and csv.unescape_formula(cells[2]) == text
    }
  })
}

test "a download of several batches has every selected entry once" {
  with_server(() => {
    ann = new_auditor("ann")
    path = new_engagement(ann, 3, 1)
    entries = List.filled_by(800, i => Sent { reference: "e{i}", amount_cents: 2 })
    expect send_entries(ann, path, entries).status() == 200

    // The points are 1, 4, 7 and so on, which miss every third entry.
    expected = List.filled_by(800, i => i + 1).filter(n => n % 3 != 0).map(n => "{n}")
    expect rows_in(ann.get("{path}/selection.csv"))[1..].map(cells => copy cells[0]) == expected
  })
}

// Fills an engagement so that its download takes two batches, and the first is more than a
// connection holds. Every entry is selected.
fn new_long_selection(lead: TestClient) -> Text {
  path = new_engagement(lead, 100, 30)
  description = "x".repeat(400)
  entries = List.filled_by(510, i => Sent { reference: "e{i}", amount_cents: 100, description })
  expect send_entries(lead, path, entries).status() == 200
  path
}

// Starts a download, stops reading it while `meanwhile` runs, and then reads the rest. `meanwhile`
// is given the session that's downloading.
fn download_slowly(name: Str, path: Str, meanwhile: fn(TestClient)) -> Reply {
  login = try_log_in(name, password_of(name))
  token = login.text_at("token")
  request =
    "GET {path}/selection.csv HTTP/1.1\r\nHost: 127.0.0.1\r\nAuthorization: Bearer {token}\r\n\r\n"
  _ = scenarios.write("download", request, 0s)
  wait(1s)
  meanwhile(as_user(name).with_login(login))
  [reply] = scenarios.write("download", "", 60s) else panic("one request gets one reply")
  copy reply
}

test "a download leaves out entries that are placed after it began" {
  with_server(() => {
    ann = new_auditor("ann")
    path = new_long_selection(ann)
    before = ann.get("{path}/selection.csv")
    download =
      download_slowly("ann", path, _ => { expect send(ann, path, [("late", 100)]).status() == 200 })

    expect download.header("content-disposition").contains("selection-of-510-entries.csv")
    expect rows_in(download) == rows_in(before)
    expect rows_in(ann.get("{path}/selection.csv")).size == rows_in(before).size + 1
  })
}

// What can happen to an auditor or their session. Only the last three leave its access as it was.
type Event =
  | removed
  | disabled
  | disabled_as_lead
  | signed_out
  | new_password
  | crowded_out
  | signed_in_elsewhere
  | signed_out_elsewhere
  | made_lead

test "a download goes on just when its session could begin another" {
  with_server(() => {
    (ann, admin, event) = (new_auditor("ann"), log_in("admin"), each(Event.all))
    path = new_long_selection(ann)
    elsewhere = new_teammate(ann, path, "bo")
    if event is :disabled_as_lead { expect name_lead(ann, path, "bo").status() == 204 }

    var has_access = true
    download = download_slowly("bo", path, bo => {
      change = `{"password": "the password of bo", "new_password": "a better one for bo"}`
      match event {
        :removed => expect ann.delete("{path}/team/bo").status() == 204
        :disabled | :disabled_as_lead => expect disable(admin, "bo").status() == 204
        :signed_out => _ = bo.post("/logout", "")
        :new_password => _ = elsewhere.post("/password", change)
        :crowded_out => for _ in 0..20 { _ = log_in("bo") }
        :signed_in_elsewhere => for _ in 0..19 { _ = log_in("bo") }
        :signed_out_elsewhere => _ = elsewhere.post("/logout", "")
        :made_lead => expect name_lead(ann, path, "bo").status() == 204
      }

      has_access = bo.get(path).status() == 200
    })

    expect has_access == (event is :signed_in_elsewhere | :signed_out_elsewhere | :made_lead)
    if has_access {
      expect rows_in(download) == rows_in(ann.get("{path}/selection.csv"))
    } else {
      expect download.end is :truncated and not download.body.contains("e500")
    }
  })
}

test "a lead's download goes on after they hand over" {
  with_server(() => {
    ann = new_auditor("ann")
    path = new_long_selection(ann)
    _ = new_teammate(ann, path, "bo")
    download =
      download_slowly("ann", path, _ => { expect name_lead(ann, path, "bo").status() == 204 })

    expect rows_in(download) == rows_in(ann.get("{path}/selection.csv"))
  })
}

test "a download is cut off if the database goes away" {
  with_server(() => {
    path = new_long_selection(new_auditor("ann"))
    download = download_slowly("ann", path, _ => set_peer("sql", :down))
    expect download.end is :truncated
  })
}

test "a download fails if it doesn't have as many entries as were selected" {
  with_server(() => {
    ann = new_auditor("ann")
    path = new_engagement(ann, 100, 30)
    _ = send(ann, path, [("a", 100), ("b", 100)])

    // The tables' owner can turn their rules off.
    run_by_hand("alter table engagement disable trigger user")
    for count in [0, 1] {
      run_by_hand("update engagement set entry_count = {count}")
      expect ann.get("{path}/selection.csv").status() == 500
    }
  })
}

// ## Findings

test "the lists show each entry's latest finding, and the download shows none" {
  with_server(() => {
    Audit { ann, cy, path, .. } = new_payables()
    download = ann.get("{path}/selection.csv").body
    expect record(cy, path, [audited(1, 1_150_000), audited(10, 50_000)]).status() == 204
    expect record(ann, path, [audited(10, 100_000, 2)]).status() == 204
    expect record(cy, path, [audited(10, 50_000)]).status() == 204
    expect outcome(record(cy, path, [audited(5, 1), audited(6, 1)]))
      == "409 not_selected at findings[1].position"

    other = new_engagement(ann, 1, 1)
    send_amounts(ann, other, [1, 1, 1, 1, 1])
    expect record(ann, other, [audited(5, 1)]).status() == 204

    entries = ann.get("{path}/entries")
    expect finding_at(entries, "items.0.finding") == "1.1 cy 1150000"
    expect entries.json_at("items.9.finding") == ann.get("{path}/findings").json_at("items.2")
    for i in 1..9 { expect entries.json_at("items.{i}.finding") == "null" }

    first = ann.get("{path}/selection?limit=2")
    expect first.json_at("items") == "[{entries.json_at("items.0")},{entries.json_at("items.4")}]"
    next = ann.get("{path}/selection?after={first.text_at("next")}")
    expect finding_at(next, "items.0.finding") == "10.2 ann 100000"
    expect ann.get("{path}/selection.csv").body == download
  })
}

// ## The database's own rules

pub fn run_by_hand(statement: sql.Statement) {
  with db.Pool = db.new_pool(), db.Db = test_db.of_scene() { _ = db.execute(statement) }
}

// Only a rule or a constraint counts, so a slip in the test's own SQL can't pass for a refusal.
fn is_refused(statement: sql.Statement) -> Bool {
  run_by_hand(statement) catch e {
    reason = "{e}"
    expect reason.starts_with("it broke the rule")
      or reason is "a value is invalid" | "it already exists"
    return true
  }

  false
}

// An entry as another program might save it.
data ByHand {
  position: Int,
  cents_before: Int,
  amount_cents: Int = 0,
  selected: Bool = false,
  points: Int = 0,
  first_point: Int? = none,
  last_point: Int? = none,
}

// How far each total is from the truth.
data Miscount { entries: Int = 0, cents: Int = 0, selected: Int = 0, points: Int = 0 }

// Saves the entry and adds it to the totals, which `miscount` then puts out.
fn add_by_hand(entry: ByHand, miscount: Miscount = Miscount {}) -> sql.Statement {
  reference: Text = "by hand {entry.position}"
  """
    with counted as (
      update engagement set entry_count = entry_count + {1 + miscount.entries},
        total_cents = total_cents + {entry.amount_cents + miscount.cents},
        selected_count = selected_count + {Int(entry.selected) + miscount.selected},
        point_count = point_count + {entry.points + miscount.points}
      returning id, set_by)
    insert into entry (engagement_id, reference, description, position, cents_before, amount_cents,
      selected, points, first_point, last_point, added_by)
    select id, {reference}, '', {entry.position}, {entry.cents_before},
      {entry.amount_cents}, {entry.selected}, {entry.points}, {entry.first_point},
      {entry.last_point}, set_by
    from counted
    """
}

test "the database refuses to change a plan or an entry, or to leave a gap" {
  with_server(() => {
    ann = new_auditor("ann")
    _ = send(ann, new_engagement(ann, 100, 30), [("a", 40), ("b", 5)])

    expect is_refused("update engagement set interval_cents = 200")
    expect is_refused("update engagement set start_cents = 31")
    expect is_refused("update engagement set start_was_drawn = true")
    expect is_refused(
      "update engagement set set_by = (select id from st_member where name = 'admin')"
    )
    expect is_refused("update engagement set set_at = set_at - interval '1 day'")
    expect not is_refused("update engagement set name = 'Receivables'")

    expect is_refused("update entry set selected = false")
    expect is_refused("delete from entry where position = 2")
    for (position, cents_before) in [(2, 40), (3, 44), (3, 46), (4, 45), (0, 0)] {
      expect is_refused(add_by_hand(ByHand { position, cents_before }))
    }

    expect not is_refused(add_by_hand(ByHand { position: 3, cents_before: 45 }))
  })
}

test "the database refuses to swap an engagement for one with another plan" {
  with_server(() => {
    _ = new_engagement(new_auditor("ann"), 100, 30)
    expect is_refused("delete from engagement")
    expect is_refused("update engagement set id = 'set aside'")
    expect run_by_hand("truncate engagement cascade") fails _
  })
}

// Saves entries of one cent in one commit, and ends the totals at the last of them.
fn add_cents_by_hand(positions: [Int], cents_before: [Int]) -> sql.Statement {
  """
    with added as (
      insert into entry (engagement_id, reference, description, position, cents_before,
        amount_cents, selected, points, added_by)
      select id, position, '', position, cents_before, 1, false, 0, set_by
      from engagement, unnest({positions}::bigint[], {cents_before}::bigint[]) cent (position, cents_before)
      returning *)
    update engagement set (entry_count, total_cents)
      = (select position, cents_before + 1 from added order by position desc limit 1)
    """
}

test "the database refuses a gap or an overlap anywhere in a batch" {
  with_server(() => {
    ann = new_auditor("ann")
    _ = send(ann, new_engagement(ann, 100, 30), [("a", 5)])

    expect is_refused(add_cents_by_hand([2, 4, 5], [5, 6, 7]))
    expect is_refused(add_cents_by_hand([3, 4, 5], [5, 6, 7]))
    for wrong in [[6, 7, 8], [4, 6, 7], [5, 5, 7], [5, 7, 7], [6, 5, 7], [5, 6, 8]] {
      expect is_refused(add_cents_by_hand([2, 3, 4], wrong))
    }

    // Moving the total first doesn't hide the gap.
    expect is_refused("""
      do $$ begin
        update engagement set total_cents = 6;
        insert into entry (engagement_id, reference, description, position, cents_before,
          amount_cents, selected, points, added_by)
        select id, 'b', '', 2, 6, 1, false, 0, set_by from engagement;
        update engagement set entry_count = 2, total_cents = 7;
      end $$
      """)

    expect not is_refused(add_cents_by_hand([2, 3, 4], [5, 6, 7]))
  })
}

test "the database refuses an entry that doesn't hold exactly the points in its stretch" {
  with_server(() => {
    ann = new_auditor("ann")
    path = new_engagement(ann, 100, 30)
    _ = send(ann, path, [("a", 30)])

    // It starts just after a point, and ends on one.
    unselected = ByHand { position: 2, cents_before: 30, amount_cents: 500 }
    large = ByHand { ..unselected, selected: true, points: 5, first_point: 130, last_point: 530 }
    for wrong in [
      unselected,
      ByHand { ..unselected, points: 5 },
      ByHand { ..large, selected: false },
      ByHand { ..large, points: 4, last_point: 430 },
      ByHand { ..large, points: 6, first_point: 30 },
      ByHand { ..large, first_point: 131, last_point: 531 },
      ByHand { ..large, first_point: none, last_point: none },
      ByHand { ..large, last_point: 430 },
      ByHand { ..large, last_point: none },
    ] {
      expect is_refused(add_by_hand(wrong))
    }

    expect not is_refused(add_by_hand(large))

    // It ends just before the next point.
    small = ByHand { position: 3, cents_before: 530, amount_cents: 99 }
    for wrong in [
      ByHand { ..small, selected: true },
      ByHand { ..small, selected: true, first_point: 630, last_point: 530 },
      ByHand { ..small, selected: true, points: 1, first_point: 630, last_point: 630 },
      ByHand { ..small, first_point: 630 },
      ByHand { ..small, last_point: 530 },
    ] {
      expect is_refused(add_by_hand(wrong))
    }

    expect not is_refused(add_by_hand(small))
    expect send(ann, path, [("b", 1)]).int_at("entries.0.place.first_point") == 630
  })
}

test "the database accepts the points of the largest intervals and amounts" {
  with_server(() => {
    (ann, most) = (new_auditor("ann"), Int.max_value())
    for (interval, start, points) in [
      (most, 1, 1),
      (most, most, 1),
      (most - 1, 1, 2),
      (1, 1, most),
    ] {
      path = new_engagement(ann, interval, start)
      expect send(ann, path, [("a", 0), ("b", most), ("c", 0)]).status() == 200
      expect totals(ann, path) == [3, most, 1, points]
    }
  })
}

test "the database refuses totals that aren't the sums of the entries" {
  with_server(() => {
    ann = new_auditor("ann")
    path = new_engagement(ann, 100, 30)
    expect is_refused("update engagement set total_cents = 1")
    _ = send(ann, path, [("a", 40), ("b", 5)])

    expect is_refused("update engagement set entry_count = 0")
    expect is_refused("""
      update engagement set entry_count = 0, total_cents = 0, selected_count = 0, point_count = 0
      """)
    for by in [-1, 1] {
      expect is_refused("update engagement set entry_count = entry_count + {by}")
      expect is_refused("update engagement set total_cents = total_cents + {by}")
      expect is_refused("update engagement set selected_count = selected_count + {by}")
      expect is_refused("update engagement set point_count = point_count + {by}")
    }

    // Going back and then forward again would count the first entry twice.
    expect is_refused("""
      do $$ begin
        update engagement set entry_count = 0;
        update engagement set entry_count = 2, selected_count = 2;
      end $$
      """)

    // An entry that the totals left out would take the place that the next one is given.
    for (position, cents_before) in [(3, 45), (4, 45), (0, 0), (-1, 0)] {
      expect is_refused("""
        insert into entry (engagement_id, reference, description, position, cents_before,
          amount_cents, selected, points, added_by)
        select id, 'uncounted', '', {position}, {cents_before}, 0, false, 0, set_by from engagement
        """)
    }

    next = ByHand {
      position: 3,
      cents_before: 45,
      amount_cents: 100,
      selected: true,
      points: 1,
      first_point: 130,
      last_point: 130,
    }

    for by in [-1, 1] {
      expect is_refused(add_by_hand(next, Miscount { entries: by }))
      expect is_refused(add_by_hand(next, Miscount { cents: by }))
      expect is_refused(add_by_hand(next, Miscount { selected: by }))
      expect is_refused(add_by_hand(next, Miscount { points: by }))
    }

    expect not is_refused(add_by_hand(next))
    expect send(ann, path, [("c", 5)]).int_at("entries.0.place.position") == 4
    expect totals(ann, path) == [4, 150, 2, 2]
  })
}

fn create_by_hand(totals: Totals) -> sql.Statement {
  """
    insert into engagement (id, name, interval_cents, start_cents, start_was_drawn, set_by,
      entry_count, total_cents, selected_count, point_count)
    select 'by hand', '', 100, 30, false, id,
      {totals.entry_count}, {totals.total_cents}, {totals.selected_count}, {totals.point_count}
    from st_member
    """
}

test "the database refuses a new engagement whose totals aren't zero" {
  with_server(() => {
    expect is_refused(create_by_hand(Totals { entry_count: 1 }))
    expect is_refused(create_by_hand(Totals { total_cents: 1 }))
    expect is_refused(create_by_hand(Totals { selected_count: 1 }))
    expect is_refused(create_by_hand(Totals { point_count: 1 }))

    // Its first entry would begin at cent 6.
    expect is_refused("""
      do $$ begin
        insert into engagement (id, name, interval_cents, start_cents, start_was_drawn, set_by,
          total_cents)
        select 'by hand', '', 100, 30, false, id, 5 from st_member;
        insert into entry (engagement_id, reference, description, position, cents_before,
          amount_cents, selected, points, added_by)
        select id, 'a', '', 1, 5, 1, false, 0, set_by from engagement;
        update engagement set entry_count = 1, total_cents = 6;
      end $$
      """)

    expect not is_refused(create_by_hand(Totals {}))
  })
}

test "the database refuses a start outside the interval, and a reference that's used twice" {
  with_server(() => {
    for cents in [0, 101] {
      expect is_refused("""
        insert into engagement (id, name, interval_cents, start_cents, start_was_drawn, set_by)
        select 'by hand', '', 100, {cents}, false, id from st_member
        """)
    }

    ann = new_auditor("ann")
    _ = send(ann, new_engagement(ann, 100, 30), [("by hand 2", 5)])
    expect is_refused(add_by_hand(ByHand { position: 2, cents_before: 5 }))
  })
}

test "the database refuses to reopen a ledger, to add to it or to change who closed it" {
  with_server(() => {
    ann = new_auditor("ann")
    path = new_engagement(ann, 100, 30)
    expect is_refused("update engagement set closed_at = now()")
    expect is_refused("update engagement set closed_by = set_by")
    _ = send(ann, path, [("a", 40)])
    expect close(ann, path, 40).status() == 204

    expect is_refused("update engagement set closed_by = null, closed_at = null")
    expect is_refused("update engagement set closed_at = closed_at - interval '1 day'")
    expect is_refused(
      "update engagement set closed_by = (select id from st_member where name = 'admin')"
    )
    for amount_cents in [0, 1] {
      expect is_refused(add_by_hand(ByHand { position: 2, cents_before: 40, amount_cents }))
    }

    expect not is_refused("update engagement set name = 'Receivables'")
  })
}

fn record_by_hand(position: Int, revision: Int, audited_cents: Int = 0) -> sql.Statement {
  """
    insert into finding (engagement_id, position, revision, audited_cents, note, recorded_by)
    select id, {position}, {revision}, {audited_cents}, '', set_by from engagement
    """
}

test "the database refuses to change or lose a finding, or to save one out of place" {
  with_server(() => {
    ann = new_auditor("ann")
    path = new_engagement(ann, 100, 30)
    send_amounts(ann, path, [40, 5, 100])
    expect record(ann, path, [audited(1, 35)]).status() == 204

    expect is_refused("update finding set audited_cents = 40")
    expect is_refused("update finding set note = 'Another note'")
    expect is_refused("delete from finding")
    expect run_by_hand("truncate finding") fails _
    for (position, revision) in [(1, 0), (1, 1), (1, 3), (2, 1), (3, 2)] {
      expect is_refused(record_by_hand(position, revision))
    }

    expect run_by_hand(record_by_hand(4, 1)) fails error.Error { cause: :foreign_key(_), .. }
    expect is_refused(record_by_hand(3, 1, -1))
    expect not is_refused(record_by_hand(3, 1)) and not is_refused(record_by_hand(1, 2))
    expect findings_in(ann.get("{path}/findings")) == ["1.1 ann 35", "1.2 ann 0", "3.1 ann 0"]
  })
}

fn seat_by_hand(name: Str, role: Str) -> sql.Statement {
  """
    insert into st_seat (tenant, who, role)
    select engagement.id, st_member.id, {role} from engagement, st_member
    where st_member.name = {name}
    """
}

test "the database refuses a seat for someone who hasn't joined" {
  with_server(() => {
    _ = invite(new_audit().admin, "bo")
    expect is_refused(seat_by_hand("bo", "member"))
    expect not is_refused(seat_by_hand("dee", "member"))
  })
}

test "the database refuses to leave a team with no lead, or with two" {
  with_server(() => {
    _ = new_audit()
    expect is_refused(seat_by_hand("dee", "lead"))
    expect is_refused("update st_seat set role = 'lead'")
    expect is_refused("update st_seat set role = 'member'")
    expect is_refused("update st_seat set tenant = 'elsewhere' where role = 'lead'")
    expect is_refused("delete from st_seat where role = 'lead'")
    expect is_refused("delete from st_seat")

    expect not is_refused(
      "update st_seat set role = case role when 'lead' then 'member' else 'lead' end"
    )
    expect not is_refused("delete from st_seat where role = 'member'")
  })
}

// These end with entry_follows_the_last, just before totals_end_at_the_last_entry.
pub const before_totals_were_checked: List<db.Step> = copy database.Migrations.steps[..15]

// An engagement with one entry of 500 cents.
pub const old_ledger: Sql = """
  insert into st_member (id, name, login_name, stamp) values ('m1', 'ann', 'ann', '');
  insert into engagement values ('e1', 'Payables', 100, 30, false, 'm1', now(), 1, 500, 1, 5);
  insert into entry values ('e1', 'a', '', 1, 0, 500, true, 5, 30, 430, 'm1', now())
  """

test "an upgrade accepts sound rows, and guards them from then on" {
  with_old_database(before_totals_were_checked, [old_ledger], () => {
    start_server()
    expect is_refused("update engagement set entry_count = 0")
  })
}

test "an upgrade stops at totals that are already wrong" {
  damage: Sql = "update engagement set entry_count = 0"
  with_old_database(before_totals_were_checked, [old_ledger, damage], () => {
    upgrade = run_command("")
    expect upgrade.exit_code == 2 and upgrade.stderr.contains("totals_end_at_the_last_entry")
  })
}

// These end with engagement_keeps_its_id, just before seat_is_for_someone_who_joined.
const before_seats_were_checked: List<db.Step> = copy database.Migrations.steps[..23]

// Eve and Hal haven't joined. Flo was seated before she joined, and Gus has been disabled.
const old_seats: Sql = """
  insert into st_member (id, name, login_name, stamp, login, disabled) values
    ('m1', 'ann', 'ann', '', 'password', false), ('m2', 'cy', 'cy', '', 'password', false),
    ('m3', 'eve', 'eve', 'unset$3', 'invited', false), ('m4', 'flo', 'flo', '', 'password', false),
    ('m5', 'gus', 'gus', '', 'password', true), ('m6', 'hal', 'hal', 'unset$6', 'invited', true);
  insert into engagement (id, name, interval_cents, start_cents, start_was_drawn, set_by)
  values ('tenant:1', 'Payables', 100, 30, false, 'm1'), ('tenant:2', 'Rents', 100, 30, false, 'm1');
  insert into st_seat (tenant, who, role) values
    ('tenant:1', 'm1', 'lead'), ('tenant:1', 'm2', 'member'), ('tenant:1', 'm3', 'member'),
    ('tenant:1', 'm4', 'member'), ('tenant:2', 'm1', 'lead'), ('tenant:2', 'm3', 'member'),
    ('tenant:2', 'm5', 'member'), ('tenant:2', 'm6', 'member')
  """

test "an upgrade drops the seats of those who haven't joined, and no others" {
  with_old_database(before_seats_were_checked, [old_seats], () => {
    start_server()

    // A password's hash can't be made outside the scene, so Ann borrows the admin's.
    run_by_hand("""
      update st_member set stamp = (select stamp from st_member where name = 'admin')
      where name = 'ann'
      """)
    ann = as_user("ann").with_login(try_log_in("ann", password_of("admin")))
    expect team_of(ann, "/engagements/tenant:1") == "ann lead, cy member, flo member"
    expect team_of(ann, "/engagements/tenant:2") == "ann lead, gus member"
    expect ann.get("/engagements/tenant:1").json_at("closed_by") == "null"
    expect new_auditor("eve").get("/engagements/tenant:1").status() == 404
  })
}

// ## Access

fn set_up_team(name: Str) -> Customer {
  lead = new_auditor(name)
  path = new_engagement(lead, 100, 30, name)
  closed = new_engagement(lead, 50, 5, "{name} again")
  _ = send(lead, closed, [("{name} fees", 20)])
  _ = close(lead, closed, 20)
  _ = record(lead, closed, [audited(1, 15)])
  expect evaluate(lead, closed).status() == 200
  (member, leaver) = (new_teammate(lead, path, "{name}2"), new_teammate(lead, path, "{name}3"))
  _ = send(member, path, [("{name} rent", 250), ("{name} wages", 500), ("{name} tea", 1)])
  _ = record(member, path, [1, 2].map(at => Audited {
    ..audited(at, 200, 1),
    note: "{name} saw {at}",
  }))

  for list in ["/engagements", "{path}/entries", "{path}/selection", "{path}/findings"] {
    _ = lead.get("{list}?after={lead.get("{list}?limit=1").text_at("next")}")
  }

  Customer {
    people: [lead, member],
    refused: [(member, "PUT DELETE /engagements/:engagement/team/*")],
    leavers: [(leaver, lead.new_request("DELETE", "{path}/team/{name}3", ""))],
  }
}

// This finds each route by itself, and fails if one team can see or change another's data.
test "each route keeps teams apart" {
  set_time_limit(5m)
  access_test.run(with_server, set_up_team, [
    // A lead may add any auditor.
    :shared_input("PUT /engagements/:engagement/team/:name", "name"),
    :shared_input("POST /join", "code"),  // It works for whoever was handed it.
    :untested("/auditors/*"),             // Only the admin can call these, as the first tests show.
  ])
}

// The access test looks for a team's own words. These also notice a count, an order or a refusal.
test "nobody outside its team can tell that an engagement exists, not even the admin" {
  set_time_limit(5m)
  two_worlds.run(with_server, worlds => {
    (ann, bo, admin) = (new_auditor("ann"), new_auditor("bo"), log_in("admin"))
    _ = new_engagement(bo, 100, 30)
    hidden = worlds.secretly(owner: ann, outsiders: [bo, admin, anonymous()], () => {
      created = try_create(ann, 100, 30)
      expect send(ann, "/engagements/{created.text_at("id")}", [("rent", 250)]).status() == 200
      created
    })

    worlds.also_get(["/engagements?limit=1"])

    // The test can't make up these writes by itself.
    for outsider in [bo, admin] {
      _ = record(outsider, "/engagements/{hidden.text_at("id")}", [audited(1, 0)])
      _ = outsider.delete("/engagements/{hidden.text_at("id")}/team/ann")
      _ = outsider.post(
        "/password",
        `{"password": "only a guess", "new_password": "a new password"}`,
      )
    }
  })
}

test "someone who has left a team can't tell what it has added since" {
  set_time_limit(5m)
  two_worlds.run(with_server, worlds => {
    ann = new_auditor("ann")
    path = new_engagement(ann, 100, 30)
    bo = new_teammate(ann, path, "bo")
    _ = send(bo, path, [("tea", 40)])
    expect ann.delete("{path}/team/bo").status() == 204
    _ = worlds.secretly(owner: ann, outsiders: [bo], () => send(ann, path, [("rent", 250)]))

    // In the team's engagement this reference would conflict, and in his own it's free.
    _ = send(bo, path, [("rent", 1)])
    _ = send(bo, new_engagement(bo, 100, 30), [("rent", 1)])

    // Only with the rent is this the running total, or this position selected.
    _ = close(bo, path, 290)
    _ = record(bo, path, [audited(2, 0)])
  })
}

// Each seed takes seconds, so there are just two. For a longer search, make it the test's
// parameter.
test "no generated request breaks one of the database's rules, or gets a 500" {
  set_time_limit(5m)
  needs_admin: [Str; 3] = ["POST /auditors", "POST /auditors/:name/disable", "POST /join"]
  request_search.run(
    with_server,
    request_search.Seed(each(1, 2)),
    set_up_team,
    except: needs_admin,
    requests: 250,
  )
}
