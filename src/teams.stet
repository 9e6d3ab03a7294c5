// An engagement's lead chooses its team, and who leads it next. An auditor has an account,
// and a seat on each of their teams. A standing is a seat, and whether its auditor is disabled.
import error
import json { Json }
import sql { Row }
import server/db { Tx }
import server/http
import server/members { Member }
import server/members_sql
import server/row
import server/verbs { Verbs }
import ./access { Role, Standing, Teammate }
import ./auditors
import ./inputs { StorableText }

pub fn add_routes(edit router: http.Router<Text>) {
  router.query("GET /engagements/:engagement/team", list)
  router.change_after("PUT /engagements/:engagement/team/:name", find_account, add)
  router.change_after("DELETE /engagements/:engagement/team/:name", find_account, remove)
  router.change_after("PUT /engagements/:engagement/lead", find_successor_id, hand_over)
}

// A teammate as the team's list shows them.
data Listed is Json, Row { name: Text, role: Role, is_disabled: Bool }
data Team is Json { items: List<Listed> }

// Only a standing says who is disabled, and only a seat has `n`, the order in which they were
// added.
fn list(caller: Teammate, edit tx: Tx) -> Team {
  items = tx.all<Listed>("""
    select account.name, seat.role, standing.is_disabled from {access.team(caller)} seat
    join {access.standings(caller)} standing on standing.who = seat.who
    join {members_sql.member_names()} account on account.id = seat.who
    order by seat.n
    """)
  Team { items }
}

fn find_account(_: Teammate, take _key: http.CallKey, name: Str) -> Member? { auditors.named(name) }

fn add(caller: Teammate, edit tx: Tx, account: Member?) {
  team = access.team_to_change(caller)
  added = error.found(account)
  if added.invited {
    fail error.conflict("That auditor hasn't joined yet.", code: "not_joined")
  }

  _ = tx.execute("""
    insert into {team} (who, role) values ({added.id}, {Role.member})
    on conflict (tenant, who) do nothing
    """)

  // They may have been disabled while this waited for its lock, and only a seat has a standing.
  // Failing takes the seat back.
  standing = tx.one<Standing>("select * from {access.standings(caller)} where who = {added.id}")
  refuse_if_disabled(row.required(standing))
}

fn refuse_if_disabled(standing: Standing) {
  if standing.is_disabled {
    fail error.conflict("That auditor is disabled.", code: "is_disabled")
  }
}

fn remove(caller: Teammate, edit tx: Tx, account: Member?) {
  team = access.team_to_change(caller)
  id = error.found(account).id
  if id == caller.id {
    fail error.conflict("The lead can't leave the team.", code: "is_lead")
  }

  tx.must_change("delete from {team} where who = {id}")
}

data Successor is Json { name: StorableText }

fn find_successor_id(_: Teammate, take _key: http.CallKey, successor: Successor) -> Text? {
  auditors.named(successor.name)?.id
}

fn hand_over(caller: Teammate, edit tx: Tx, successor_id: Text?) {
  standings = tx.all<Standing>("select * from {access.standings(caller)}")
  lead = standings.first_where(one => one.role is :lead) else panic("a team has a lead")

  // So a retry is safe, though the caller is no longer the lead.
  if successor_id == lead.who { return }

  team = access.team_to_hand_over(caller, lead)
  successor = standings.first_where(one => successor_id == one.who)
    else fail error.conflict("That auditor isn't on the team.", code: "not_on_team")

  refuse_if_disabled(successor)
  tx.must_change("update {team} set role = {Role.member} where who = {lead.who}")
  tx.must_change("update {team} set role = {Role.lead} where who = {successor.who}")
}
