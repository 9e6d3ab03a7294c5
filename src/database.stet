// The tables, and the rules that the database enforces on them. No route should ever break
// a rule, but they also bind other programs, and changes by hand.
//
// Besides the tables' own keys and checks, these rules are in force:
// - A plan never changes: plan_is_final, engagement_is_kept and engagement_keeps_its_id.
// - An entry never changes: entry_is_final and entry_is_kept.
// - Entries lie end to end, and hold their points: position_is_positive,
//   new_entries_follow_the_total and new_entries_hold_their_points.
// - The totals are the entries' sums: those three, totals_start_at_zero and
//   totals_end_at_the_last_entry.
// - A closed ledger stays as it is: closing_is_final.
// - A finding never changes, and comes in its turn: finding_is_final, finding_is_kept and
//   finding_has_its_place.
// - A new seat is for someone who has joined: seat_is_for_someone_who_joined.
// - A team has one lead: new_seat_leaves_one_lead, changed_seat_leaves_one_lead and
//   lead_keeps_their_seat.
import server/db
import server/db_group
import server/db_rules
import server/idempotency_sql
import server/jobs_sql
import server/members_sql
import server/owned
import server/session_sql

pub type Migrations {}

// At startup the server runs any of these that it hasn't run before. To change a table, add a step
// at the end, and never edit one that has run. Every rule that's written out here is in force, so
// if you drop one, move it to the end of the file, and name it here in its place.
pub Migrations is db.Schema {
  steps = [
    // Another app has another id, so neither starts on the other's database.
    db.app_id("5e4e8043b5729c6a"),
    idempotency_sql.create_table,
    members_sql.create_table,
    session_sql.create_table,
    jobs_sql.create_calls_table,
    members_sql.create_reset_table,
    owned.create_memberships_table,
    db.step(
      "create_engagement",
      """
        create table engagement (
          id text primary key,
          name text not null,
          interval_cents bigint not null,
          start_cents bigint not null,
          start_was_drawn boolean not null,
          set_by text not null references st_member,
          set_at timestamptz not null default now(),
          entry_count bigint not null default 0,
          total_cents bigint not null default 0,
          selected_count bigint not null default 0,
          point_count bigint not null default 0,
          constraint start_is_in_first_interval check (start_cents between 1 and interval_cents))
        """,
    ),
    db_group.create_table,
    db.step(
      "create_entry",
      """
        create table entry (
          engagement_id text not null references engagement,
          reference text not null,
          description text not null,
          position bigint not null,
          cents_before bigint not null,
          amount_cents bigint not null check (amount_cents >= 0),
          selected boolean not null,
          points bigint not null,
          first_point bigint,
          last_point bigint,
          added_by text not null references st_member,
          added_at timestamptz not null default now(),
          primary key (engagement_id, reference),
          unique (engagement_id, position))
        """,
    ),
    db.step(
      "index_selection",
      "create index concurrently if not exists selection on entry (engagement_id, position) where selected",
    ),

    // Nobody can change an entry or a plan (rule 5 of NOTES.md).
    db_rules.on_update("entry_is_final", "entry", "false"),
    db_rules.on_delete("entry_is_kept", "entry", "false"),
    db_rules.on_update(
      "plan_is_final",
      "engagement",
      """
        new.interval_cents = old.interval_cents and new.start_cents = old.start_cents
          and new.start_was_drawn = old.start_was_drawn
          and new.set_by = old.set_by and new.set_at = old.set_at
        """,
    ),
    retired_entry_follows_the_last,

    // The next three make the totals the sums of the entries, without adding those up at each
    // commit. Entries have no gaps, so the last one settles all but selected_count.
    db_rules.always(
      "totals_end_at_the_last_entry",
      "engagement",
      """
        point_count = div(total_cents::numeric + interval_cents - start_cents, interval_cents)
          and coalesce(
            (select position = engagement.entry_count
                and cents_before + amount_cents = engagement.total_cents
              from entry where engagement_id = engagement.id order by position desc limit 1),
            entry_count = 0 and total_cents = 0)
        """,
    ),
    db_rules.on_insert(
      "totals_start_at_zero",
      "engagement",
      "new.entry_count = 0 and new.selected_count = 0",
    ),

    // Each entry is taken into the totals by exactly one update, which checks its points. A rule on
    // each entry would be simpler, but would run a query for each, and slow a batch by half.
    // div(cent + interval - start, interval) points lie at or before a cent.
    db_rules.on_update(
      "new_entries_hold_their_points",
      "engagement",
      """
        new.entry_count >= old.entry_count and (
          select count(*) filter (where selected) = new.selected_count - old.selected_count
            and count(*) = count(*) filter (where
              points
                = div(cents_before::numeric + amount_cents + new.interval_cents - new.start_cents,
                    new.interval_cents)
                  - div(cents_before::numeric + new.interval_cents - new.start_cents,
                    new.interval_cents)
              and selected = (points > 0)
              and first_point is not distinct from case when selected then
                new.start_cents + new.interval_cents
                  * div(cents_before::numeric + new.interval_cents - new.start_cents,
                    new.interval_cents)
                end
              and last_point is not distinct from
                first_point + (points - 1)::numeric * new.interval_cents)
          from entry
          where engagement_id = new.id
            and position > old.entry_count and position <= new.entry_count)
        """,
    ),

    // These two leave no gap or overlap between entries, with one query for a whole batch. They
    // replace entry_follows_the_last, which ran one for each entry.
    db.step(
      "position_is_positive",
      "alter table entry add constraint position_is_positive check (position >= 1) not valid",
    ),
    db_rules.on_update(
      "new_entries_follow_the_total",
      "engagement",
      """
        (old.entry_count > 0 or old.total_cents = 0) and (
          select count(*) = new.entry_count - old.entry_count
            and count(*) = count(*) filter (where added.last_cent = added.running_total)
            and new.total_cents = coalesce(max(added.running_total), old.total_cents)
          from (
            select cents_before + amount_cents as last_cent,
              old.total_cents + sum(amount_cents) over (order by position) as running_total
            from entry
            where engagement_id = new.id
              and position > old.entry_count and position <= new.entry_count) added)
        """,
    ),
    db_rules.drop("entry_follows_the_last"),

    // Otherwise a plan could be changed by putting another row in its engagement's place.
    db_rules.on_delete("engagement_is_kept", "engagement", "false"),
    db_rules.on_update("engagement_keeps_its_id", "engagement", "new.id = old.id"),

    // Until someone joins, their account is only a name, which the admin can offer to anyone.
    db_rules.on_insert(
      "seat_is_for_someone_who_joined",
      "st_seat",
      "exists (select 1 from st_member where id = new.who and login <> 'invited')",
    ),
    db.step(
      "drop_seats_of_invitees",
      "delete from st_seat where who in (select id from st_member where login = 'invited')",
    ),

    // Adding a teammate, listing the team and handing over all have to know who is disabled, which
    // members_sql can't say inside a transaction.
    db.step(
      "create_standing",
      """
        create view standing as
        select seat.tenant, seat.who, seat.role, auditor.disabled as is_disabled
        from st_seat seat join st_member auditor on auditor.id = seat.who
        """,
    ),

    // A team has one lead. These are on its seats, since each batch would run an engagement's rule.
    db_rules.on_insert(
      "new_seat_leaves_one_lead",
      "st_seat",
      "(select count(*) = 1 from st_seat where tenant = new.tenant and role = 'lead')",
    ),
    db_rules.on_update(
      "changed_seat_leaves_one_lead",
      "st_seat",
      """
        new.tenant = old.tenant
          and (select count(*) = 1 from st_seat where tenant = new.tenant and role = 'lead')
        """,
    ),
    db_rules.on_delete("lead_keeps_their_seat", "st_seat", "old.role <> 'lead'"),

    // Both columns are null while the ledger is open.
    db.step(
      "add_closing",
      """
        alter table engagement
          add column closed_by text references st_member,
          add column closed_at timestamptz,
          add constraint closing_is_whole check ((closed_by is null) = (closed_at is null))
        """,
    ),

    // This also stops a server from before closing, which would go on placing entries.
    db_rules.on_update(
      "closing_is_final",
      "engagement",
      """
        old.closed_by is null or (
          new.closed_by = old.closed_by and new.closed_at = old.closed_at
            and new.entry_count = old.entry_count and new.total_cents = old.total_cents)
        """,
    ),

    // Each revision of a finding is a row of its own.
    db.step(
      "create_finding",
      """
        create table finding (
          engagement_id text not null,
          position bigint not null,
          revision bigint not null check (revision >= 1),
          audited_cents bigint not null check (audited_cents >= 0),
          note text not null,
          recorded_by text not null references st_member,
          recorded_at timestamptz not null default now(),
          primary key (engagement_id, position, revision),
          foreign key (engagement_id, position) references entry (engagement_id, position))
        """,
    ),
    db_rules.on_update("finding_is_final", "finding", "false"),
    db_rules.on_delete("finding_is_kept", "finding", "false"),

    // A first finding is for a selected entry, and a correction follows the revision before it.
    db_rules.on_insert(
      "finding_has_its_place",
      "finding",
      """
        case when new.revision = 1 then
          (select selected from entry
            where engagement_id = new.engagement_id and position = new.position)
        else exists (
          select 1 from finding
          where engagement_id = new.engagement_id and position = new.position
            and revision = new.revision - 1)
        end
        """,
    ),

    // planner.plan_for_any_ledger has Postgres plan for a typical ledger, and this says that one
    // has 1,000 entries: a negative n_distinct is a share of the rows, so -0.001 is one engagement
    // for each 1,000. Otherwise, if every ledger so far had one entry, any index would look as
    // good.
    db.step(
      "expect_long_ledgers",
      "alter table entry alter column engagement_id set (n_distinct = -0.001)",
    ).ignorable(),
  ]
}

// ## Rules that are no longer in force

// A later step drops this, but databases have run it, so it has to stay as it is.
const retired_entry_follows_the_last = db_rules.on_insert(
  "entry_follows_the_last",
  "entry",
  """
    (new.position = 1 and new.cents_before = 0) or new.cents_before = (
      select cents_before + amount_cents from entry
      where engagement_id = new.engagement_id and position = new.position - 1)
    """,
)
