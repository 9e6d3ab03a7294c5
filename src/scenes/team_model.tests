// Compares a team with a slow model of who may do what, which shares no code with the server.
import keys { KeyChecks }
import random
import server/scenarios { TestClient, anonymous }
import /src/main { database_keys, with_server }
import ./accounts { disable, invite, join, log_in, password_of }
import ./replies { outcome }
import ./teams { Audit, name_lead, new_audit, team_of }

with scenarios, Keys, KeyChecks = database_keys()

// Ann, Cy and Dee begin as in new_audit, and Bo hasn't been invited.
type Person = ann | bo | cy | dee

type TeamModel {
  lead: Person = :ann,
  team: List<Person> = [:ann, :cy],
  accounts: Set<Person> = Set.of([:ann, :cy, :dee]),
  joined: Set<Person> = Set.of([:ann, :cy, :dee]),
  disabled: Set<Person> = Set(),
}

fn TeamModel.status_for(self, reader: Person) -> Text {
  if not @joined.has(reader) or @disabled.has(reader) { return "401" }
  if @team.has(reader) { "200" } else { "404" }
}

fn TeamModel.add(edit self, caller: Person, added: Person) -> Text {
  if @status_for(caller) != "200" { return @status_for(caller) }
  if caller != @lead { return "403" }
  if not @accounts.has(added) { return "404" }
  if not @joined.has(added) { return "409 not_joined" }
  if @disabled.has(added) { return "409 is_disabled" }
  @team.push_unique(added)
  "204"
}

fn TeamModel.remove(edit self, caller: Person, removed: Person) -> Text {
  if @status_for(caller) != "200" { return @status_for(caller) }
  if caller != @lead { return "403" }
  if removed == @lead { return "409 is_lead" }
  if not @team.has(removed) { return "404" }
  @team.retain(person => person != removed)
  "204"
}

fn TeamModel.name_lead(edit self, caller: Person, named: Person) -> Text {
  if @status_for(caller) != "200" { return @status_for(caller) }
  if named == @lead { return "204" }
  if caller != @lead and not @disabled.has(@lead) { return "403" }
  if not @team.has(named) { return "409 not_on_team" }
  if @disabled.has(named) { return "409 is_disabled" }
  @lead = named
  "204"
}

fn TeamModel.text(self) -> Text {
  @team.map(person => "{person.name} {if person == @lead { "lead" } else { "member" }}").join(", ")
}

// A generated list of steps is seldom long enough to get anywhere, so each seed is one long walk.
test "whatever happens to accounts and seats, only those whom a lead chose get in" {
  set_time_limit(5m)
  var rng = random.new(each(0..8))
  with_server(() => {
    Audit { admin, ann, cy, dee, path } = new_audit()
    var model = TeamModel {}, code = "none yet"
    var clients = Map<Person, TestClient>.of_pairs([(:ann, ann), (:cy, cy), (:dee, dee)])
    clients[:bo] = anonymous()

    for _ in 0..80 {
      (other, person) = (Person.all[rng.below(4)], Person.all[rng.below(4)])
      caller = if rng.below(2) == 0 { model.lead } else { other }
      seat = "{path}/team/{person.name}"
      match rng.below(28) {
        0..=2 => if not model.joined.has(:bo) and not model.disabled.has(:bo) {
          code = invite(admin, "bo").text_at("code")
          model.accounts.add(:bo)
        }
        3 => if join(code, password_of("bo")).status() == 204 {
          clients[:bo] = log_in("bo")
          model.joined.add(:bo)
        }
        4 => if disable(admin, person.name).status() == 204 { model.disabled.add(person) }
        5..=8 => expect outcome(clients[caller].delete(seat)) == model.remove(caller, person)
        9..=16 => {
          reply = name_lead(clients[caller], path, person.name)
          expect outcome(reply) == model.name_lead(caller, person)
        }
        else => {
          added = clients[caller].put(seat, "")
          expect outcome(added) == model.add(caller, person)
          if added.status() == 204 { expect clients[person].get(path).status() == 200 }
        }
      }

      expect outcome(clients[person].get(path)) == model.status_for(person)
      if model.status_for(other) == "200" {
        expect team_of(clients[other], path) == model.text()

        // The list says truly who can get in.
        team = clients[other].get("{path}/team")
        for i, seated in model.team {
          expect team.json_at("items.{i}.is_disabled") == "{model.status_for(seated) != "200"}"
        }
      }
    }
  })
}
