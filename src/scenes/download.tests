// Downloading the selection as a spreadsheet.
import csv
import keys { KeyChecks }
import server/scenarios { Reply, TestClient, as_user, set_peer, wait }
import /src/main { database_keys, with_server }
import ./accounts { disable, log_in, new_auditor, password_of, try_log_in }
import ./database_rules { run_by_hand }
import ./engagements { new_engagement }
import ./entries { Sent, send, send_entries }
import ./lists { references_in }
import ./teams { name_lead, new_teammate }

with scenarios, Keys, KeyChecks = database_keys()

pub fn rows_in(download: Reply) -> List<List<Text>> {
  expect download.status() == 200 and download.body.starts_with("\u{feff}")
  csv.rows(download.body.trim_prefix("\u{feff}"), ',')
}

// ## Its rows

test "the download has each selected entry with its points, and no cell that would run" {
  with_server(() => {
    ann = new_auditor("ann")
    path = new_engagement(ann, 100, 30)
    header = "position,reference,description,amount_cents,cents_before,points,first_point,"
      + "last_point,interval_cents"
    expect rows_in(ann.get("{path}/selection.csv")).map(cells => cells.join(",")) == [header]

    _ = send_entries(ann, path, [
      Sent { reference: "007", amount_cents: 30, description: "Café, \"large\"\nto go" },
      Sent { reference: "missed", amount_cents: 99 },
      Sent { reference: "rent", amount_cents: 250, description: "=1+1" },
    ])
    _ = send(ann, new_engagement(ann, 1, 1), [("elsewhere", 1)])
    download = ann.get("{path}/selection.csv")
    expect download.header("content-type") == "text/csv; charset=utf-8"
    expect download.header("content-disposition").contains("selection-of-3-entries.csv")
    expect rows_in(download)[1..].map(cells => cells.join("|"))
      == ["1|'007|Café, \"large\"\nto go|30|0|1|30|30|100", "3|rent|'=1+1|250|129|3|130|330|100"]
  })
}

test "a download of several batches has every selected entry once" {
  with_server(() => {
    ann = new_auditor("ann")
    path = new_engagement(ann, 3, 1)
    entries = List.filled_by(800, i => Sent { reference: "e{i}", amount_cents: 2 })
    expect send_entries(ann, path, entries).status() == 200

    // The points are 1, 4, 7 and so on, which miss every third entry.
    expected = List.filled_by(800, i => i + 1).filter(n => n % 3 != 0).map(n => "{n}")
    expect rows_in(ann.get("{path}/selection.csv"))[1..].map(cells => copy cells[0]) == expected
  })
}

test "a download fails if it doesn't have as many entries as were selected" {
  with_server(() => {
    ann = new_auditor("ann")
    path = new_engagement(ann, 100, 30)
    _ = send(ann, path, [("a", 100), ("b", 100)])

    // The tables' owner can turn their rules off.
    run_by_hand("alter table engagement disable trigger user")
    for count in [0, 1] {
      run_by_hand("update engagement set entry_count = {count}")
      expect ann.get("{path}/selection.csv").status() == 500
    }
  })
}

// ## Cells that a spreadsheet would change

test "a download marks a reference that a spreadsheet would change, and the lists don't" {
  with_server(() => {
    ann = new_auditor("ann")
    path = new_engagement(ann, 1, 1)
    references: List<Text> = ["rent", "42", "MAR12", "1e5", "123456789012", "=A", "@a"]
    _ = send_entries(ann, path, references.map(reference => Sent { reference, amount_cents: 1 }))

    expect rows_in(ann.get("{path}/selection.csv"))[1..].map(cells => copy cells[1])
      == ["rent", "42", "'MAR12", "'1e5", "'123456789012", "'=A", "'@a"]
    expect references_in(ann.get("{path}/selection")) == references
  })
}

test "a download marks a description that a spreadsheet would take for a date" {
  with_server(() => {
    ann = new_auditor("ann")
    path = new_engagement(ann, 1, 1)
    _ = send_entries(ann, path, [
      Sent { reference: "rent", amount_cents: 1, description: "Dec 31" },
    ])
    expect rows_in(ann.get("{path}/selection.csv"))[1][2] == "'Dec 31"
  })
}

test "a download marks a number that's too long for a spreadsheet" {
  with_server(() => {
    ann = new_auditor("ann")
    path = new_engagement(ann, 1_000, 1)
    _ = send(ann, path, [("big", 1_234_567_890_123_456)])
    expect ann.get("{path}/selection.csv").body.lines()[1]
      == `"1","big","","'1234567890123456","0","1234567890124","1","'1234567890123001","1000"`
  })
}

// Ways to write a date, a time, a number or a formula, all of which a spreadsheet would convert.
fn convertible_texts() -> List<Text> {
  var texts: List<Text> = ["12 pm", "9:30 AM", "10:30", "1/2", "3-4", "007", "1e5", "50%", "=1+1"]
  for month in ["Mar", "March", "SEPT", "dec", "Okt", "août"] {
    for gap in ["", " ", "-", "/"] {
      texts.append(["{month}{gap}12", "{month}{gap}2026", "1{gap}{month}", "1{gap}{month}{gap}26"])
    }
  }

  texts
}

test "no cell of a download would be converted, and its text can be read back exactly" {
  with_server(() => {
    ann = new_auditor("ann")
    path = new_engagement(ann, 1, 1)
    texts = convertible_texts()
    entries = texts.map(text => Sent { reference: text, amount_cents: 1, description: text })
    expect send_entries(ann, path, entries).status() == 200

    rows = rows_in(ann.get("{path}/selection.csv"))
    for i, text in texts {
      cells = rows[i + 1]
      for cell in cells { expect cell.starts_with("'") or not texts.has(cell) }
      expect csv.unescape_formula(cells[1]) == text and csv.unescape_formula(cells[2]) == text
    }
  })
}

// ## What happens while it runs

// Fills an engagement so that its download takes two batches, and the first is more than a
// connection holds. Every entry is selected.
fn new_long_selection(lead: TestClient) -> Text {
  path = new_engagement(lead, 100, 30)
  description = "x".repeat(400)
  entries = List.filled_by(510, i => Sent { reference: "e{i}", amount_cents: 100, description })
  expect send_entries(lead, path, entries).status() == 200
  path
}

// Starts a download, stops reading it while `meanwhile` runs, and then reads the rest. `meanwhile`
// is given the session that's downloading.
fn download_slowly(name: Str, path: Str, meanwhile: fn(TestClient)) -> Reply {
  login = try_log_in(name, password_of(name))
  token = login.text_at("token")
  request =
    "GET {path}/selection.csv HTTP/1.1\r\nHost: 127.0.0.1\r\nAuthorization: Bearer {token}\r\n\r\n"
  _ = scenarios.write("download", request, 0s)
  wait(1s)
  meanwhile(as_user(name).with_login(login))
  [reply] = scenarios.write("download", "", 60s) else panic("one request gets one reply")
  copy reply
}

test "a download leaves out entries that are placed after it began" {
  with_server(() => {
    ann = new_auditor("ann")
    path = new_long_selection(ann)
    before = ann.get("{path}/selection.csv")
    download =
      download_slowly("ann", path, _ => { expect send(ann, path, [("late", 100)]).status() == 200 })

    expect download.header("content-disposition").contains("selection-of-510-entries.csv")
    expect rows_in(download) == rows_in(before)
    expect rows_in(ann.get("{path}/selection.csv")).size == rows_in(before).size + 1
  })
}

// What can happen to an auditor or their session. Only the last three leave its access as it was.
type Event =
  | removed
  | disabled
  | disabled_as_lead
  | signed_out
  | new_password
  | crowded_out
  | signed_in_elsewhere
  | signed_out_elsewhere
  | made_lead

test "a download goes on just when its session could begin another" {
  with_server(() => {
    (ann, admin, event) = (new_auditor("ann"), log_in("admin"), each(Event.all))
    path = new_long_selection(ann)
    elsewhere = new_teammate(ann, path, "bo")
    if event is :disabled_as_lead { expect name_lead(ann, path, "bo").status() == 204 }

    var has_access = true
    download = download_slowly("bo", path, bo => {
      change = `{"password": "the password of bo", "new_password": "a better one for bo"}`
      match event {
        :removed => expect ann.delete("{path}/team/bo").status() == 204
        :disabled | :disabled_as_lead => expect disable(admin, "bo").status() == 204
        :signed_out => _ = bo.post("/logout", "")
        :new_password => _ = elsewhere.post("/password", change)
        :crowded_out => for _ in 0..20 { _ = log_in("bo") }
        :signed_in_elsewhere => for _ in 0..19 { _ = log_in("bo") }
        :signed_out_elsewhere => _ = elsewhere.post("/logout", "")
        :made_lead => expect name_lead(ann, path, "bo").status() == 204
      }

      has_access = bo.get(path).status() == 200
    })

    expect has_access == (event is :signed_in_elsewhere | :signed_out_elsewhere | :made_lead)
    if has_access {
      expect rows_in(download) == rows_in(ann.get("{path}/selection.csv"))
    } else {
      expect download.end is :truncated and not download.body.contains("e500")
    }
  })
}

test "a lead's download goes on after they hand over" {
  with_server(() => {
    ann = new_auditor("ann")
    path = new_long_selection(ann)
    _ = new_teammate(ann, path, "bo")
    download =
      download_slowly("ann", path, _ => { expect name_lead(ann, path, "bo").status() == 204 })

    expect rows_in(download) == rows_in(ann.get("{path}/selection.csv"))
  })
}

test "a download is cut off if the database goes away" {
  with_server(() => {
    path = new_long_selection(new_auditor("ann"))
    download = download_slowly("ann", path, _ => set_peer("sql", :down))
    expect download.end is :truncated
  })
}
