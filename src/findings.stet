// What the team found each selected entry to be worth. A correction is a new revision, so nothing
// that's saved ever changes.
import error
import json { Json }
import sql { Row }
import server/db { Page, Tx }
import server/http
import server/members_sql
import server/verbs { Verbs }
import ./access { Teammate }
import ./batches { Batch }
import ./inputs { FreeText, Paging }
import ./sampling { Cents }

pub fn add_routes(edit router: http.Router<Text>) {
  router.with(batches.route_options, group => {
    // Revisions make a retry safe, for good, so this needs no idempotency key.
    group.change("POST /engagements/:engagement/findings", record, key: :ignored)
  })

  router.query("GET /engagements/:engagement/findings", list)
}

pub data Finding is Json, Row {
  position: Int,
  revision: Int,
  audited_cents: Int,
  note: Text,
  recorded_by: Text,
  recorded_at: Moment,
}

// Gives each finding the name of whoever recorded it, in place of their id.
fn with_names(caller: Teammate) -> sql.Rows<Finding> {
  """
    select position, revision, audited_cents, note, auditor.name as recorded_by, recorded_at
    from {access.findings(caller)} finding
    join {members_sql.member_names()} auditor on auditor.id = finding.recorded_by
    """
}

fn list(caller: Teammate, edit tx: Tx, paging: Paging) -> Page<Finding> {
  tx.page<Finding>(with_names(caller), "position, revision", paging.page())
}

// Returns the latest finding for each of these positions that has one.
//
// A lateral subquery with a limit is looked up once for each position. Given `= any` or a join,
// Postgres may read all of the engagement's rows instead.
pub fn latest(edit tx: Tx, caller: Teammate, positions: [Int]) -> Map<Int, Finding> {
  found = tx.all<Finding>("""
    select latest.* from unnest({positions}::bigint[]) wanted (position), lateral (
      select * from {with_names(caller)} finding
      where finding.position = wanted.position order by revision desc limit 1) latest
    """)
  Map.of(found, finding => (finding.position, finding))
}

// A finding as the team sends it.
data NewFinding is Json, Row {
  position: Int,
  revision: Int = 1,
  audited_cents: Cents,
  note: FreeText = "",
}

data Fieldwork is Json { findings: Batch<NewFinding> }
data NewRow is Row { finding: NewFinding, recorded_by: Text }

// Admitting the caller locked the engagement, so a rival's correction is either seen here or waits.
fn record(caller: Teammate, edit tx: Tx, fieldwork: Fieldwork) {
  sent = fieldwork.findings
  positions = sent.map(new => new.position)
  batches.refuse_duplicates(positions, index => field_at(index, "position"))

  selected = Set.of(tx.all<Int>("""
    select found.position from unnest({positions}::bigint[]) wanted (position), lateral (
      select position from {access.entries(caller)} entry
      where selected and entry.position = wanted.position limit 1) found
    """))
  current = latest(edit tx, caller, positions)
  saved = saved_revisions(edit tx, caller, sent)

  var rows = List<NewRow>()
  for index, new in sent {
    if not selected.has(new.position) {
      refusal = error.conflict("isn't a selected entry's", code: "not_selected")
      fail error.with_field(refusal, field_at(index, "position"))
    }

    if saved.get(new.position) == new { continue }
    if new.revision != (current.get(new.position)?.revision else 0) + 1 {
      refusal = error.conflict("is neither the next one nor a repeat", code: "wrong_revision")
      fail error.with_field(refusal, field_at(index, "revision"))
    }

    rows.push(NewRow { finding: new, recorded_by: caller.id })
  }

  _ = tx.insert_all(access.findings_to_write(caller), rows)
}

// Returns what's already saved under each revision that was sent, by position.
fn saved_revisions(edit tx: Tx, caller: Teammate, sent: [NewFinding]) -> Map<Int, NewFinding> {
  (positions, revisions) = (sent.map(new => new.position), sent.map(new => new.revision))
  found = tx.all<NewFinding>("""
    select saved.*
    from unnest({positions}::bigint[], {revisions}::bigint[]) wanted (position, revision), lateral (
      select position, revision, audited_cents, note from {access.findings(caller)} finding
      where finding.position = wanted.position and finding.revision = wanted.revision limit 1) saved
    """)
  Map.of(found, finding => (finding.position, finding))
}

fn field_at(index: Int, name: Str) -> Text { "findings[{index}].{name}" }
