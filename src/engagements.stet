// An engagement is one sample of one ledger. Its plan is set as it's created, and never changes.
import error
import json { Json }
import sql { Row }
import server/db { Page, Tx }
import server/http { Created, SignedIn }
import server/members_sql
import server/owned
import server/row
import server/row_ids { Id }
import server/verbs { Verbs }
import ./access { Engagements, Teammate }
import ./inputs { StorableText }
import ./sampling { Plan, PositiveCents, Totals }

pub fn add_routes(edit router: http.Router<Text>) {
  router.change("POST /engagements", create)
  router.query("GET /engagements", list)
  router.query("GET /engagements/:engagement", show)
}

data Engagement is Row {
  id: Id<Engagements>,
  name: Text,
  plan: Plan,
  start_was_drawn: Bool,
  set_by: Text,
  set_at: Moment,
  totals: Totals,
  closed_by: Text?,
  closed_at: Moment?,
}

Engagement is Json { writes_null = true }

// Gives each engagement the names of whoever set its plan and closed it, in place of their ids.
fn with_names(engagements: sql.Rows<Engagements>) -> sql.Rows<Engagement> {
  """
    select engagement.id, engagement.name, interval_cents, start_cents, start_was_drawn,
      auditor.name as set_by, set_at, entry_count, total_cents, selected_count, point_count,
      closer.name as closed_by, closed_at
    from {engagements} engagement
    join {members_sql.member_names()} auditor on auditor.id = engagement.set_by
    left join {members_sql.member_names()} closer on closer.id = engagement.closed_by
    """
}

type Name = StorableText where 1 <= it.char_count() <= 200

data NewEngagement is Json {
  name: Name,
  interval_cents: PositiveCents,
  start_cents: PositiveCents?,
}

// An engagement as it's first saved. The database fills in the time, and totals of zero.
data NewRow is Row { name: Text, plan: Plan, start_was_drawn: Bool, set_by: Text }

fn create(caller: SignedIn<Text>, edit tx: Tx, new: NewEngagement) -> Created<Engagement> {
  // What's saved is the plan that was chosen, and a true record of who set it and how.
  claim before save(_, _, saved) {
    last choose_plan(asked) returned plan
      and asked == new
      and saved.plan == plan
      and saved.start_was_drawn == (new.start_cents is none)
      and saved.set_by == caller.id
  }

  claim choose_plan.calls.size <= 1
  claim if succeeds { save.calls.size == 1 }

  plan = choose_plan(new)
  lead = access.new_team(edit tx, caller)
  start_was_drawn = new.start_cents is none
  save(edit tx, lead, NewRow { name: new.name, plan, start_was_drawn, set_by: lead.id })
  Created(show(lead, edit tx))
}

fn choose_plan(new: NewEngagement) -> Plan {
  claim fails == (new.start_cents is some(given) and given > new.interval_cents)
  claim if succeeds { result.interval_cents == new.interval_cents }
  claim if succeeds and new.start_cents is some(given) { result.start_cents == given }

  // The sample is only fair if every start is as likely. There's one draw, with as many outcomes as
  // there are starts, and each outcome gives another start.
  claim if succeeds and new.start_cents is none {
    Random.below.calls.size == 1
      and last Random.below(outcomes) returned drawn
      and outcomes == new.interval_cents
      and result.start_cents == drawn + 1
  }

  start_cents = new.start_cents else Random.below(new.interval_cents) + 1
  if start_cents > new.interval_cents {
    fail error.with_field(error.bad_request("must be at most interval_cents"), "start_cents")
  }

  Plan { interval_cents: new.interval_cents, start_cents }
}

fn save(edit tx: Tx, lead: Teammate, saved: NewRow) {
  tx.insert(access.engagement_to_write(lead), saved)
}

fn list(caller: SignedIn<Text>, edit tx: Tx, paging: owned.Wanted<100>) -> Page<Engagement> {
  tx.page<Engagement>(with_names(access.engagements_of(caller)), "set_at, id", paging.page())
}

fn show(caller: Teammate, edit tx: Tx) -> Engagement {
  row.required(tx.one<Engagement>("select * from {with_names(access.engagement(caller))} shown"))
}
