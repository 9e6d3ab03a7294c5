// Starting the server on a database that an earlier build left.
import keys { KeyChecks }
import sql
import server/db { Schema }
import server/scenarios { as_user, run_command }
import /src/database
import /src/main { database_keys, start_server, with_old_database }
import ./accounts { new_auditor, password_of, try_log_in }
import ./database_rules { is_refused, run_by_hand }
import ./teams { team_of }

with scenarios, Keys, KeyChecks = database_keys()

// These end with entry_follows_the_last, just before totals_end_at_the_last_entry.
pub const before_totals_were_checked: List<db.Step> = copy database.Migrations.steps[..15]

// An engagement with one entry of 500 cents.
pub const old_ledger: Sql = """
  insert into st_member (id, name, login_name, stamp) values ('m1', 'ann', 'ann', '');
  insert into engagement values ('e1', 'Payables', 100, 30, false, 'm1', now(), 1, 500, 1, 5);
  insert into entry values ('e1', 'a', '', 1, 0, 500, true, 5, 30, 430, 'm1', now())
  """

test "an upgrade accepts sound rows, and guards them from then on" {
  with_old_database(before_totals_were_checked, [old_ledger], () => {
    start_server()
    expect is_refused("update engagement set entry_count = 0")
  })
}

test "an upgrade stops at totals that are already wrong" {
  damage: Sql = "update engagement set entry_count = 0"
  with_old_database(before_totals_were_checked, [old_ledger, damage], () => {
    upgrade = run_command("")
    expect upgrade.exit_code == 2 and upgrade.stderr.contains("totals_end_at_the_last_entry")
  })
}

// These end with engagement_keeps_its_id, just before seat_is_for_someone_who_joined.
const before_seats_were_checked: List<db.Step> = copy database.Migrations.steps[..23]

// Eve and Hal haven't joined. Flo was seated before she joined, and Gus has been disabled.
const old_seats: Sql = """
  insert into st_member (id, name, login_name, stamp, login, disabled) values
    ('m1', 'ann', 'ann', '', 'password', false), ('m2', 'cy', 'cy', '', 'password', false),
    ('m3', 'eve', 'eve', 'unset$3', 'invited', false), ('m4', 'flo', 'flo', '', 'password', false),
    ('m5', 'gus', 'gus', '', 'password', true), ('m6', 'hal', 'hal', 'unset$6', 'invited', true);
  insert into engagement (id, name, interval_cents, start_cents, start_was_drawn, set_by)
  values ('tenant:1', 'Payables', 100, 30, false, 'm1'), ('tenant:2', 'Rents', 100, 30, false, 'm1');
  insert into st_seat (tenant, who, role) values
    ('tenant:1', 'm1', 'lead'), ('tenant:1', 'm2', 'member'), ('tenant:1', 'm3', 'member'),
    ('tenant:1', 'm4', 'member'), ('tenant:2', 'm1', 'lead'), ('tenant:2', 'm3', 'member'),
    ('tenant:2', 'm5', 'member'), ('tenant:2', 'm6', 'member')
  """

test "an upgrade drops the seats of those who haven't joined, and no others" {
  with_old_database(before_seats_were_checked, [old_seats], () => {
    start_server()

    // A password's hash can't be made outside the scene, so Ann borrows the admin's.
    run_by_hand("""
      update st_member set stamp = (select stamp from st_member where name = 'admin')
      where name = 'ann'
      """)
    ann = as_user("ann").with_login(try_log_in("ann", password_of("admin")))
    expect team_of(ann, "/engagements/tenant:1") == "ann lead, cy member, flo member"
    expect team_of(ann, "/engagements/tenant:2") == "ann lead, gus member"
    expect ann.get("/engagements/tenant:1").json_at("closed_by") == "null"
    expect new_auditor("eve").get("/engagements/tenant:1").status() == 404
  })
}
