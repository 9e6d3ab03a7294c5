// An engagement is one sample of one ledger. Its plan is set as it's created, and never changes.
import error
import json { Json }
import sql { Row }
import server/db { Page, Tx }
import server/http { Created, SignedIn }
import server/members_sql
import server/owned
import server/row
import server/row_ids { Id }
import server/verbs { Verbs }
import ./access { Engagements, Teammate }
import ./sampling { Plan, PositiveCents, Totals }

pub fn add_routes(edit router: http.Router<Text>) {
  router.change("POST /engagements", create)
  router.query("GET /engagements", list)
  router.query("GET /engagements/:engagement", show)
}

data Engagement is Json, Row {
  id: Id<Engagements>,
  name: Text,
  plan: Plan,
  start_was_drawn: Bool,
  set_by: Text,
  set_at: Moment,
  totals: Totals,
}

// Gives each engagement the name of whoever set its plan, in place of their id.
fn with_names(engagements: sql.Rows<Engagements>) -> sql.Rows<Engagement> {
  """
    select engagement.id, engagement.name, interval_cents, start_cents, start_was_drawn,
      auditor.name as set_by, set_at, entry_count, total_cents, selected_count, point_count
    from {engagements} engagement
    join {members_sql.member_names()} auditor on auditor.id = engagement.set_by
    """
}

type Name = Text where 1 <= it.char_count() <= 200

data NewEngagement is Json {
  name: Name,
  interval_cents: PositiveCents,
  start_cents: PositiveCents?,
}

fn create(caller: SignedIn<Text>, edit tx: Tx, new: NewEngagement) -> Created<Engagement> {
  start = new.start_cents else Random.below(new.interval_cents) + 1
  if start > new.interval_cents {
    fail error.with_field(error.bad_request("must be at most interval_cents"), "start_cents")
  }

  lead = access.new_team(edit tx, caller)
  tx.must_change("""
    insert into {access.engagement_to_write(lead)}
      (name, interval_cents, start_cents, start_was_drawn, set_by)
    values ({new.name}, {new.interval_cents}, {start}, {new.start_cents is none}, {lead.id})
    """)
  Created(show(lead, edit tx))
}

fn list(caller: SignedIn<Text>, edit tx: Tx, paging: owned.Wanted<100>) -> Page<Engagement> {
  tx.page<Engagement>(with_names(access.engagements_of(caller)), "set_at, id", paging.page())
}

fn show(caller: Teammate, edit tx: Tx) -> Engagement {
  row.required(tx.one<Engagement>("select * from {with_names(access.engagement(caller))} shown"))
}
