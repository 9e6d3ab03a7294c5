// What the team found each selected entry to be worth. A correction is a new revision, so nothing
// that's saved ever changes.
import error
import json { Json }
import sql { Row }
import server/db { Page, Tx }
import server/http
import server/members_sql
import server/verbs { Verbs }
import ./access { Teammate }
import ./batches { Batch }
import ./inputs { FreeText, Paging }
import ./sampling { Cents }

pub fn add_routes(edit router: http.Router<Text>) {
  router.with(batches.route_options, group => {
    // Revisions make a retry safe, for good, so this needs no idempotency key.
    group.change("POST /engagements/:engagement/findings", record, key: :ignored)
  })

  router.query("GET /engagements/:engagement/findings", list)
}

pub data Finding is Json, Row {
  position: Int,
  revision: Int,
  audited_cents: Int,
  note: Text,
  recorded_by: Text,
  recorded_at: Moment,
}

// Gives each finding the name of whoever recorded it, in place of their id.
fn with_names(caller: Teammate) -> sql.Rows<Finding> {
  """
    select position, revision, audited_cents, note, auditor.name as recorded_by, recorded_at
    from {access.findings(caller)} finding
    join {members_sql.member_names()} auditor on auditor.id = finding.recorded_by
    """
}

fn list(caller: Teammate, edit tx: Tx, paging: Paging) -> Page<Finding> {
  tx.page<Finding>(with_names(caller), "position, revision", paging.page())
}

// A finding as the team sends it.
data NewFinding is Json, Row {
  position: Int,
  revision: Int = 1,
  audited_cents: Cents,
  note: FreeText = "",
}

data Fieldwork is Json { findings: Batch<NewFinding> }
data NewRow is Row { finding: NewFinding, recorded_by: Text }

// Admitting the caller locked the engagement, so a rival's correction is either seen here or waits.
fn record(caller: Teammate, edit tx: Tx, fieldwork: Fieldwork) {
  sent = fieldwork.findings
  positions = sent.map(new => new.position)
  batches.refuse_duplicates(positions, index => field_at(index, "position"))

  selected = selected_among(edit tx, caller, positions)
  current = latest(edit tx, caller, positions)
  saved = saved_revisions(edit tx, caller, sent)

  var rows = List<NewRow>()
  for index, new in sent {
    if not selected.has(new.position) {
      refusal = error.conflict("isn't a selected entry's", code: "not_selected")
      fail error.with_field(refusal, field_at(index, "position"))
    }

    if saved.get(new.position) == new { continue }
    if new.revision != (current.get(new.position)?.revision else 0) + 1 {
      refusal = error.conflict("is neither the next one nor a repeat", code: "wrong_revision")
      fail error.with_field(refusal, field_at(index, "revision"))
    }

    rows.push(NewRow { finding: new, recorded_by: caller.id })
  }

  _ = tx.insert_all(access.findings_to_write(caller), rows)
}

fn field_at(index: Int, name: Str) -> Text { "findings[{index}].{name}" }

// ## Looking rows up by position

// Returns one of `rows` for each of these positions that has any. Where a position has several,
// `choice` picks one, by a further condition or an order. There `wanted.number` is the position's
// place in the list, from 1.
//
// A lateral subquery with a limit is looked up once for each position. Given `= any` or a join,
// Postgres may read all of the engagement's rows instead.
fn look_up_each<T: Row + sql.Named + Owned>(
  edit tx: Tx,
  positions: [Int],
  rows: sql.Rows<T>,
  choice: sql.Fragment<T>,
) -> List<T> {
  tx.all<T>("""
    select found.* from unnest({positions}::bigint[]) with ordinality wanted (position, number),
      lateral (
        select * from {rows} candidate where candidate.position = wanted.position {choice} limit 1
      ) found
    """)
}

// Returns the latest finding for each of these positions that has one.
pub fn latest(edit tx: Tx, caller: Teammate, positions: [Int]) -> Map<Int, Finding> {
  found = look_up_each(edit tx, positions, with_names(caller), "order by revision desc")
  Map.of(found, finding => (finding.position, finding))
}

// Returns what's already saved under each revision that was sent, by position.
fn saved_revisions(edit tx: Tx, caller: Teammate, sent: [NewFinding]) -> Map<Int, NewFinding> {
  (positions, revisions) = (sent.map(new => new.position), sent.map(new => new.revision))
  saved: sql.Rows<NewFinding> =
    "select position, revision, audited_cents, note from {access.findings(caller)} finding"
  as_sent: sql.Fragment<NewFinding> = "and revision = ({revisions}::bigint[])[wanted.number]"
  Map.of(look_up_each(edit tx, positions, saved, as_sent), finding => (finding.position, finding))
}

data Selected is Row { position: Int }

// Returns those of these positions that have a selected entry.
fn selected_among(edit tx: Tx, caller: Teammate, positions: [Int]) -> Set<Int> {
  selection: sql.Rows<Selected> =
    "select position from {access.entries(caller)} entry where selected"
  Set.of(look_up_each(edit tx, positions, selection, "").map(entry => entry.position))
}
