// The routes that report an engagement's entries and its selection, in the order they were placed.
import csv
import error
import format { Flat }
import json { Json }
import sql { Row }
import tasks
import server/db { Page, Tx }
import server/http
import server/members_sql
import server/sheets
import server/verbs { Verbs }
import ./access { Entries, Teammate }
import ./findings { Finding }
import ./inputs { Paging }
import ./sampling { Placement }
import ./stored_sample

pub fn add_routes(edit router: http.Router<Text>) {
  router.query("GET /engagements/:engagement/entries", list_entries)
  router.query("GET /engagements/:engagement/selection", list_selection)
  router.stream("GET /engagements/:engagement/selection.csv", download_selection)
}

data Entry is Json, Row {
  reference: Text,
  description: Text,
  place: Placement,
  added_by: Text,
  added_at: Moment,
}

// Gives each entry the name of whoever added it, in place of their id.
fn with_names(entries: sql.Rows<Entries>) -> sql.Rows<Entry> {
  """
    select reference, description, position, cents_before, amount_cents, selected, points,
      first_point, last_point, auditor.name as added_by, added_at
    from {entries} entry
    join {members_sql.member_names()} auditor on auditor.id = entry.added_by
    """
}

fn selection(caller: Teammate) -> sql.Rows<Entries> { access.entries(caller).where("selected") }

data Listed { entry: Flat<Entry>, finding: Finding? }
Listed is Json { writes_null = true }

fn list_entries(caller: Teammate, edit tx: Tx, paging: Paging) -> Page<Listed> {
  page = tx.page<Entry>(with_names(access.entries(caller)), "position", paging.page())
  with_findings(edit tx, caller, page)
}

fn list_selection(caller: Teammate, edit tx: Tx, paging: Paging) -> Page<Listed> {
  page = tx.page<Entry>(with_names(selection(caller)), "position", paging.page())
  with_findings(edit tx, caller, page)
}

fn with_findings(edit tx: Tx, caller: Teammate, page: Page<Entry>) -> Page<Listed> {
  latest = findings.latest(edit tx, caller, page.items.map(entry => entry.place.position))
  items = page.items.map(entry => Listed {
    entry: Flat(entry),
    finding: latest.get(entry.place.position),
  })

  Page { items, next: page.next }
}

// ## The download
// An entry may hold any number of points, so its row has the first, the last and the step between.
data SheetRow is csv.Csv {
  position: Int,
  reference: Text,
  description: Text,
  amount_cents: Int,
  cents_before: Int,
  points: Int,
  first_point: Int?,
  last_point: Int?,
  interval_cents: Int,
}

data Selected is Row { reference: Text, description: Text, place: Placement }

fn Selected.to_sheet_row(self, interval_cents: Int) -> SheetRow {
  SheetRow {
    position: @place.position,
    reference: @reference,
    description: @description,
    amount_cents: @place.amount_cents,
    cents_before: @place.cents_before,
    points: @place.points,
    first_point: @place.first_point,
    last_point: @place.last_point,
    interval_cents,
  }
}

// Positions are committed in order and entries never change. So stopping at the count that was read
// first gives the selection as it was then, and no transaction stays open for a slow client.
fn download_selection(caller: Teammate, edit out: http.Stream) {
  var reader = caller
  sample = tasks.limit_waits(30s, () => {
    access.read_in_any_role(edit reader, admitted => stored_sample.load(admitted))
  })

  count = sample.totals.entry_count
  head = http.bytes(200, sheets.content_type, []).as_attachment("selection-of-{count}-entries.csv")

  out.send_with(head, to => {
    // In a :codes column, text such as 007 or Dec 31 isn't taken for a number or a date.
    var sheet = csv.Writer.for_people(',', [:general, :codes, :codes]), last_position = 0, rows = 0
    sheet.write_header<SheetRow>()
    to.add("\u{feff}{sheet.take_text()}")  // Excel needs this mark to read UTF-8.

    loop {
      batch = selected_between(edit reader, last_position, count)
      last = batch.last() else break

      // Each statement checks the team, but the server only checks the session every 30 s.
      if to.still_signed_in() is not :yes { fail error.new(503, "the session wasn't confirmed") }

      last_position = last.place.position
      rows += batch.size
      for entry in batch {
        sheet.write_record(entry.to_sheet_row(sample.plan.interval_cents)) catch _ {
          panic("a row has the header's columns")
        }
      }

      to.add(sheet.take_text())
    }

    stored_sample.check_selected_count(sample, rows)  // Failing here cuts the response off.
  })
}

// Returns the next few selected entries after the position `after`, up to the position `last`.
//
// A transaction would queue behind senders, so this can't use planner.plan_for_any_ledger. Told
// the limit, Postgres may expect fewer rows than that, and sort the rest of the ledger. With the
// limit in a subquery it expects to stop early, and with no join it has only the index to follow.
fn selected_between(edit reader: Teammate, after: Int, last: Int) -> List<Selected> {
  tasks.limit_waits(30s, () => {
    access.read_in_any_role(edit reader, admitted => db.all<Selected>("""
      select * from {selection(admitted)} entry where position > {after} and position <= {last}
      order by position limit (select 500)
      """))
  })
}
