// An engagement's lead chooses its team.
import error
import json { Json }
import sql { Row }
import server/db { Tx }
import server/http
import server/members { Member }
import server/members_sql
import server/verbs { Verbs }
import ./access { Role, Teammate }
import ./auditors

pub fn add_routes(edit router: http.Router<Text>) {
  router.query("GET /engagements/:engagement/team", list)
  router.change_after("PUT /engagements/:engagement/team/:name", find_auditor, add)
  router.change_after("DELETE /engagements/:engagement/team/:name", find_auditor, remove)
}

data Auditor is Json, Row { name: Text, role: Role }
data Team is Json { items: List<Auditor> }

fn list(caller: Teammate, edit tx: Tx) -> Team {
  items = tx.all<Auditor>("""
    select auditor.name, seat.role from {access.team(caller)} seat
    join {members_sql.member_names()} auditor on auditor.id = seat.who
    order by seat.n
    """)
  Team { items }
}

fn find_auditor(_: Teammate, take _key: http.CallKey, name: Str) -> Member? { auditors.named(name) }

fn add(caller: Teammate, edit tx: Tx, auditor: Member?) {
  team = access.team_to_change(caller)
  added = error.found(auditor)
  if added.invited {
    fail error.conflict("That auditor hasn't joined yet.", code: "not_joined")
  }

  _ = tx.execute("""
    insert into {team} (who, role) values ({added.id}, {Role.member})
    on conflict (tenant, who) do nothing
    """)
}

fn remove(caller: Teammate, edit tx: Tx, auditor: Member?) {
  team = access.team_to_change(caller)
  id = error.found(auditor).id
  if id == caller.id {
    fail error.conflict("The lead can't leave the team.", code: "is_lead")
  }

  tx.must_change("delete from {team} where who = {id}")
}
