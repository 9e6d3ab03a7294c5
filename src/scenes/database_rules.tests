// What the database itself refuses, when another program or a person writes to it by hand.
import error
import keys { KeyChecks }
import sql
import server/db
import server/scenarios
import server/test_db
import /src/main { database_keys, with_server }
import /src/sampling { Totals }
import ./accounts { invite, new_auditor }
import ./closing { close }
import ./engagements { new_engagement }
import ./entries { send, send_amounts, totals }
import ./findings { audited, findings_in, record }
import ./teams { new_audit }

with scenarios, Keys, KeyChecks = database_keys()

pub fn run_by_hand(statement: sql.Statement) {
  with db.Pool = db.new_pool(), db.Db = test_db.of_scene() { _ = db.execute(statement) }
}

// Only a rule or a constraint counts, so a slip in the test's own SQL can't pass for a refusal.
pub fn is_refused(statement: sql.Statement) -> Bool {
  run_by_hand(statement) catch e {
    reason = "{e}"
    expect reason.starts_with("it broke the rule")
      or reason is "a value is invalid" | "it already exists"
    return true
  }

  false
}

// ## Entries

// An entry as another program might save it.
data ByHand {
  position: Int,
  cents_before: Int,
  amount_cents: Int = 0,
  selected: Bool = false,
  points: Int = 0,
  first_point: Int? = none,
  last_point: Int? = none,
}

// How far each total is from the truth.
data Miscount { entries: Int = 0, cents: Int = 0, selected: Int = 0, points: Int = 0 }

// Saves the entry and adds it to the totals, which `miscount` then puts out.
fn add_by_hand(entry: ByHand, miscount: Miscount = Miscount {}) -> sql.Statement {
  reference: Text = "by hand {entry.position}"
  """
    with counted as (
      update engagement set entry_count = entry_count + {1 + miscount.entries},
        total_cents = total_cents + {entry.amount_cents + miscount.cents},
        selected_count = selected_count + {Int(entry.selected) + miscount.selected},
        point_count = point_count + {entry.points + miscount.points}
      returning id, set_by)
    insert into entry (engagement_id, reference, description, position, cents_before, amount_cents,
      selected, points, first_point, last_point, added_by)
    select id, {reference}, '', {entry.position}, {entry.cents_before},
      {entry.amount_cents}, {entry.selected}, {entry.points}, {entry.first_point},
      {entry.last_point}, set_by
    from counted
    """
}

test "the database refuses to change a plan or an entry, or to leave a gap" {
  with_server(() => {
    ann = new_auditor("ann")
    _ = send(ann, new_engagement(ann, 100, 30), [("a", 40), ("b", 5)])

    expect is_refused("update engagement set interval_cents = 200")
    expect is_refused("update engagement set start_cents = 31")
    expect is_refused("update engagement set start_was_drawn = true")
    expect is_refused(
      "update engagement set set_by = (select id from st_member where name = 'admin')"
    )
    expect is_refused("update engagement set set_at = set_at - interval '1 day'")
    expect not is_refused("update engagement set name = 'Receivables'")

    expect is_refused("update entry set selected = false")
    expect is_refused("delete from entry where position = 2")
    for (position, cents_before) in [(2, 40), (3, 44), (3, 46), (4, 45), (0, 0)] {
      expect is_refused(add_by_hand(ByHand { position, cents_before }))
    }

    expect not is_refused(add_by_hand(ByHand { position: 3, cents_before: 45 }))
  })
}

test "the database refuses a start outside the interval, and a reference that's used twice" {
  with_server(() => {
    for cents in [0, 101] {
      expect is_refused("""
        insert into engagement (id, name, interval_cents, start_cents, start_was_drawn, set_by)
        select 'by hand', '', 100, {cents}, false, id from st_member
        """)
    }

    ann = new_auditor("ann")
    _ = send(ann, new_engagement(ann, 100, 30), [("by hand 2", 5)])
    expect is_refused(add_by_hand(ByHand { position: 2, cents_before: 5 }))
  })
}

// Saves entries of one cent in one commit, and ends the totals at the last of them.
fn add_cents_by_hand(positions: [Int], cents_before: [Int]) -> sql.Statement {
  """
    with added as (
      insert into entry (engagement_id, reference, description, position, cents_before,
        amount_cents, selected, points, added_by)
      select id, position, '', position, cents_before, 1, false, 0, set_by
      from engagement, unnest({positions}::bigint[], {cents_before}::bigint[]) cent (position, cents_before)
      returning *)
    update engagement set (entry_count, total_cents)
      = (select position, cents_before + 1 from added order by position desc limit 1)
    """
}

test "the database refuses a gap or an overlap anywhere in a batch" {
  with_server(() => {
    ann = new_auditor("ann")
    _ = send(ann, new_engagement(ann, 100, 30), [("a", 5)])

    expect is_refused(add_cents_by_hand([2, 4, 5], [5, 6, 7]))
    expect is_refused(add_cents_by_hand([3, 4, 5], [5, 6, 7]))
    for wrong in [[6, 7, 8], [4, 6, 7], [5, 5, 7], [5, 7, 7], [6, 5, 7], [5, 6, 8]] {
      expect is_refused(add_cents_by_hand([2, 3, 4], wrong))
    }

    // Moving the total first doesn't hide the gap.
    expect is_refused("""
      do $$ begin
        update engagement set total_cents = 6;
        insert into entry (engagement_id, reference, description, position, cents_before,
          amount_cents, selected, points, added_by)
        select id, 'b', '', 2, 6, 1, false, 0, set_by from engagement;
        update engagement set entry_count = 2, total_cents = 7;
      end $$
      """)

    expect not is_refused(add_cents_by_hand([2, 3, 4], [5, 6, 7]))
  })
}

test "the database refuses an entry that doesn't hold exactly the points in its stretch" {
  with_server(() => {
    ann = new_auditor("ann")
    path = new_engagement(ann, 100, 30)
    _ = send(ann, path, [("a", 30)])

    // It starts just after a point, and ends on one.
    unselected = ByHand { position: 2, cents_before: 30, amount_cents: 500 }
    large = ByHand { ..unselected, selected: true, points: 5, first_point: 130, last_point: 530 }
    for wrong in [
      unselected,
      ByHand { ..unselected, points: 5 },
      ByHand { ..large, selected: false },
      ByHand { ..large, points: 4, last_point: 430 },
      ByHand { ..large, points: 6, first_point: 30 },
      ByHand { ..large, first_point: 131, last_point: 531 },
      ByHand { ..large, first_point: none, last_point: none },
      ByHand { ..large, last_point: 430 },
      ByHand { ..large, last_point: none },
    ] {
      expect is_refused(add_by_hand(wrong))
    }

    expect not is_refused(add_by_hand(large))

    // It ends just before the next point.
    small = ByHand { position: 3, cents_before: 530, amount_cents: 99 }
    for wrong in [
      ByHand { ..small, selected: true },
      ByHand { ..small, selected: true, first_point: 630, last_point: 530 },
      ByHand { ..small, selected: true, points: 1, first_point: 630, last_point: 630 },
      ByHand { ..small, first_point: 630 },
      ByHand { ..small, last_point: 530 },
    ] {
      expect is_refused(add_by_hand(wrong))
    }

    expect not is_refused(add_by_hand(small))
    expect send(ann, path, [("b", 1)]).int_at("entries.0.place.first_point") == 630
  })
}

test "the database accepts the points of the largest intervals and amounts" {
  with_server(() => {
    (ann, most) = (new_auditor("ann"), Int.max_value())
    for (interval, start, points) in [
      (most, 1, 1),
      (most, most, 1),
      (most - 1, 1, 2),
      (1, 1, most),
    ] {
      path = new_engagement(ann, interval, start)
      expect send(ann, path, [("a", 0), ("b", most), ("c", 0)]).status() == 200
      expect totals(ann, path) == [3, most, 1, points]
    }
  })
}

// ## Engagements and their totals

test "the database refuses to swap an engagement for one with another plan" {
  with_server(() => {
    _ = new_engagement(new_auditor("ann"), 100, 30)
    expect is_refused("delete from engagement")
    expect is_refused("update engagement set id = 'set aside'")
    expect run_by_hand("truncate engagement cascade") fails _
  })
}

test "the database refuses totals that aren't the sums of the entries" {
  with_server(() => {
    ann = new_auditor("ann")
    path = new_engagement(ann, 100, 30)
    expect is_refused("update engagement set total_cents = 1")
    _ = send(ann, path, [("a", 40), ("b", 5)])

    expect is_refused("update engagement set entry_count = 0")
    expect is_refused("""
      update engagement set entry_count = 0, total_cents = 0, selected_count = 0, point_count = 0
      """)
    for by in [-1, 1] {
      expect is_refused("update engagement set entry_count = entry_count + {by}")
      expect is_refused("update engagement set total_cents = total_cents + {by}")
      expect is_refused("update engagement set selected_count = selected_count + {by}")
      expect is_refused("update engagement set point_count = point_count + {by}")
    }

    // Going back and then forward again would count the first entry twice.
    expect is_refused("""
      do $$ begin
        update engagement set entry_count = 0;
        update engagement set entry_count = 2, selected_count = 2;
      end $$
      """)

    // An entry that the totals left out would take the place that the next one is given.
    for (position, cents_before) in [(3, 45), (4, 45), (0, 0), (-1, 0)] {
      expect is_refused("""
        insert into entry (engagement_id, reference, description, position, cents_before,
          amount_cents, selected, points, added_by)
        select id, 'uncounted', '', {position}, {cents_before}, 0, false, 0, set_by from engagement
        """)
    }

    next = ByHand {
      position: 3,
      cents_before: 45,
      amount_cents: 100,
      selected: true,
      points: 1,
      first_point: 130,
      last_point: 130,
    }

    for by in [-1, 1] {
      expect is_refused(add_by_hand(next, Miscount { entries: by }))
      expect is_refused(add_by_hand(next, Miscount { cents: by }))
      expect is_refused(add_by_hand(next, Miscount { selected: by }))
      expect is_refused(add_by_hand(next, Miscount { points: by }))
    }

    expect not is_refused(add_by_hand(next))
    expect send(ann, path, [("c", 5)]).int_at("entries.0.place.position") == 4
    expect totals(ann, path) == [4, 150, 2, 2]
  })
}

fn create_by_hand(totals: Totals) -> sql.Statement {
  """
    insert into engagement (id, name, interval_cents, start_cents, start_was_drawn, set_by,
      entry_count, total_cents, selected_count, point_count)
    select 'by hand', '', 100, 30, false, id,
      {totals.entry_count}, {totals.total_cents}, {totals.selected_count}, {totals.point_count}
    from st_member
    """
}

test "the database refuses a new engagement whose totals aren't zero" {
  with_server(() => {
    expect is_refused(create_by_hand(Totals { entry_count: 1 }))
    expect is_refused(create_by_hand(Totals { total_cents: 1 }))
    expect is_refused(create_by_hand(Totals { selected_count: 1 }))
    expect is_refused(create_by_hand(Totals { point_count: 1 }))

    // Its first entry would begin at cent 6.
    expect is_refused("""
      do $$ begin
        insert into engagement (id, name, interval_cents, start_cents, start_was_drawn, set_by,
          total_cents)
        select 'by hand', '', 100, 30, false, id, 5 from st_member;
        insert into entry (engagement_id, reference, description, position, cents_before,
          amount_cents, selected, points, added_by)
        select id, 'a', '', 1, 5, 1, false, 0, set_by from engagement;
        update engagement set entry_count = 1, total_cents = 6;
      end $$
      """)

    expect not is_refused(create_by_hand(Totals {}))
  })
}

test "the database refuses to reopen a ledger, to add to it or to change who closed it" {
  with_server(() => {
    ann = new_auditor("ann")
    path = new_engagement(ann, 100, 30)
    expect is_refused("update engagement set closed_at = now()")
    expect is_refused("update engagement set closed_by = set_by")
    _ = send(ann, path, [("a", 40)])
    expect close(ann, path, 40).status() == 204

    expect is_refused("update engagement set closed_by = null, closed_at = null")
    expect is_refused("update engagement set closed_at = closed_at - interval '1 day'")
    expect is_refused(
      "update engagement set closed_by = (select id from st_member where name = 'admin')"
    )
    for amount_cents in [0, 1] {
      expect is_refused(add_by_hand(ByHand { position: 2, cents_before: 40, amount_cents }))
    }

    expect not is_refused("update engagement set name = 'Receivables'")
  })
}

// ## Findings

fn record_by_hand(position: Int, revision: Int, audited_cents: Int = 0) -> sql.Statement {
  """
    insert into finding (engagement_id, position, revision, audited_cents, note, recorded_by)
    select id, {position}, {revision}, {audited_cents}, '', set_by from engagement
    """
}

test "the database refuses to change or lose a finding, or to save one out of place" {
  with_server(() => {
    ann = new_auditor("ann")
    path = new_engagement(ann, 100, 30)
    send_amounts(ann, path, [40, 5, 100])
    expect record(ann, path, [audited(1, 35)]).status() == 204

    expect is_refused("update finding set audited_cents = 40")
    expect is_refused("update finding set note = 'Another note'")
    expect is_refused("delete from finding")
    expect run_by_hand("truncate finding") fails _
    for (position, revision) in [(1, 0), (1, 1), (1, 3), (2, 1), (3, 2)] {
      expect is_refused(record_by_hand(position, revision))
    }

    expect run_by_hand(record_by_hand(4, 1)) fails error.Error { cause: :foreign_key(_), .. }
    expect is_refused(record_by_hand(3, 1, -1))
    expect not is_refused(record_by_hand(3, 1)) and not is_refused(record_by_hand(1, 2))
    expect findings_in(ann.get("{path}/findings")) == ["1.1 ann 35", "1.2 ann 0", "3.1 ann 0"]
  })
}

// ## Teams

fn seat_by_hand(name: Str, role: Str) -> sql.Statement {
  """
    insert into st_seat (tenant, who, role)
    select engagement.id, st_member.id, {role} from engagement, st_member
    where st_member.name = {name}
    """
}

test "the database refuses a seat for someone who hasn't joined" {
  with_server(() => {
    _ = invite(new_audit().admin, "bo")
    expect is_refused(seat_by_hand("bo", "member"))
    expect not is_refused(seat_by_hand("dee", "member"))
  })
}

test "the database refuses to leave a team with no lead, or with two" {
  with_server(() => {
    _ = new_audit()
    expect is_refused(seat_by_hand("dee", "lead"))
    expect is_refused("update st_seat set role = 'lead'")
    expect is_refused("update st_seat set role = 'member'")
    expect is_refused("update st_seat set tenant = 'elsewhere' where role = 'lead'")
    expect is_refused("delete from st_seat where role = 'lead'")
    expect is_refused("delete from st_seat")

    expect not is_refused(
      "update st_seat set role = case role when 'lead' then 'member' else 'lead' end"
    )
    expect not is_refused("delete from st_seat where role = 'member'")
  })
}
