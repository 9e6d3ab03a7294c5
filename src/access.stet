// Who may reach which rows. Each engagement is a tenant, whose members are its team. A statement
// takes each table from one of these functions, so it only reaches the caller's engagements.
import error
import json { Json }
import sql { Row }
import server/auth
import server/db { Tx }
import server/http { SignedIn }
import server/owned
import server/row_ids
import server/tables { Admits, OfTenant }
import server/verbs
import ./planner

pub type Role = lead | member
pub Role is Json
pub Role is Row

data Seat is Row { role: Role }
type Seats = tables.Seats<Seat>

pub type Engagements {}

Engagements is tables.OfTenant {
  name = "engagement"
  tenant_column = "id"
  fixed = ["interval_cents", "start_cents", "start_was_drawn", "set_by", "set_at"]
  may_cross = ["set_by", "closed_by"]
}

pub Engagements is row_ids.Table {
  fn column() -> row_ids.Column { Engagements.whole().ids_in("id") }
}

pub type Entries {}

Entries is tables.OfTenant {
  name = "entry"
  tenant_column = "engagement_id"
  may_cross = ["added_by"]
}

pub type Findings {}

Findings is tables.OfTenant {
  name = "finding"
  tenant_column = "engagement_id"
  may_cross = ["recorded_by"]
}

// A seat, and whether its auditor is disabled.
pub data Standing is Row { who: Text, role: Role, is_disabled: Bool }

Standing is tables.OfTenant {
  name = "standing"
  tenant_column = "tenant"
}

// A caller who is on the team of the engagement in the path. Anyone else gets 404.
pub check Teammate {
  engagement: owned.Tenant,
  role: Role,
  owner: auth.Owner,
  pub readonly id: Text,
}

data InEngagement { engagement: Text }

pub Teammate is verbs.Caller<Text> {
  checks = ["on the team"]

  // In a change, this also locks the engagement, so nobody's write is saved after their removal.
  fn admit(take by: SignedIn<Text>, given: InEngagement, edit tx: Tx) -> Teammate {
    (engagement, seat) = Seats.admit_in(edit tx, by.owner(), given.engagement)
    planner.plan_for_any_ledger(edit tx)
    Teammate { engagement, role: seat.role, owner: by.owner(), id: by.id }
  }
}

// Starts a team whose lead is the caller. Add its engagement in the same transaction.
pub fn new_team(edit tx: Tx, caller: SignedIn<Text>) -> Teammate {
  engagement = owned.create_tenant(edit tx, caller.owner(), Role.lead.name)
  planner.plan_for_any_ledger(edit tx)
  Teammate { engagement, role: :lead, owner: caller.owner(), id: caller.id }
}

pub fn engagements_of(caller: SignedIn<Text>) -> sql.Rows<Engagements> {
  Engagements.readable_in(Seats.tenants_of(caller.owner()))
}

pub fn engagement(caller: Teammate) -> sql.Rows<Engagements> {
  Engagements.readable(caller.engagement)
}

pub fn engagement_to_write(caller: Teammate) -> sql.Writable<Engagements> {
  tables.any_owner_references<Engagements>()  // set_by and closed_by are always the caller.
  Engagements.writable(caller.engagement)
}

pub fn engagement_to_close(caller: Teammate) -> sql.Writable<Engagements> {
  if caller.role is not :lead { fail error.forbidden() }
  engagement_to_write(caller)
}

pub fn team(caller: Teammate) -> sql.Rows<Seats> { Seats.readable(caller.engagement) }

pub fn team_to_change(caller: Teammate) -> sql.Writable<Seats> {
  if caller.role is not :lead { fail error.forbidden() }
  Seats.writable(caller.engagement)
}

pub fn standings(caller: Teammate) -> sql.Rows<Standing> {
  tables.any_owner_view<Standing>()  // It only joins each seat to its own auditor.
  Standing.readable(caller.engagement)
}

// `lead` has to have been read in the same change, whose lock keeps them the lead.
pub fn team_to_hand_over(caller: Teammate, lead: Standing) -> sql.Writable<Seats> {
  if caller.role is not :lead and not lead.is_disabled { fail error.forbidden() }
  Seats.writable(caller.engagement)
}

pub fn entries_to_write(caller: Teammate) -> sql.Writable<Entries> {
  tables.any_owner_references<Entries>()  // added_by is always the caller.
  Entries.writable(caller.engagement)
}

pub fn entries(caller: Teammate) -> sql.Rows<Entries> { Entries.readable(caller.engagement) }

pub fn findings_to_write(caller: Teammate) -> sql.Writable<Findings> {
  tables.any_owner_references<Findings>()  // recorded_by is always the caller.
  Findings.writable(caller.engagement)
}

pub fn findings(caller: Teammate) -> sql.Rows<Findings> { Findings.readable(caller.engagement) }

// Outside a transaction, a statement fails with 404 once the caller's role has changed. This admits
// them in their new one and reads again, so it outlasts a handover, and fails if they've left.
pub fn read_in_any_role<R: Owned>(
  edit caller: Teammate,
  read_as: fn(Teammate) -> R fails error.Error,
) -> R {
  loop {
    return read_as(caller) catch error.Error { status: 404, .. } {
      (engagement, seat) = Seats.admit(caller.owner, caller.engagement.id)
      caller = Teammate { engagement, role: seat.role, owner: caller.owner, id: caller.id }
      continue
    }
  }
}
