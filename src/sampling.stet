// The arithmetic of monetary-unit sampling. A ledger's cents are numbered from 1, in the order that
// its entries are placed. Nothing here knows of a request, a clock or a database.

import json { Json }
import sql { Row }

pub type Cents = Int where 0 <= it
pub type PositiveCents = Int where 1 <= it
pub type Count = Int where 0 <= it

// The sampling points are the start, the start plus the interval, and so on. A start that was past
// the first interval would leave room before it for a large entry with no point.
pub data Plan is Json, Row { interval_cents: PositiveCents, start_cents: PositiveCents }
  where start_cents <= interval_cents

// What has been placed so far.
pub data Totals is Json, Row {
  entry_count: Count = 0,
  total_cents: Cents = 0,
  selected_count: Count = 0,
  point_count: Count = 0,
}

// closed_by and closed_at are none while the ledger is open.
pub data Sample is Row {
  plan: Plan,
  totals: Totals,
  closed_by: Text? = none,
  closed_at: Moment? = none,
}

pub fn Sample.is_closed(self) -> Bool { @closed_by is not none }

// An entry's place. It covers the cents from cents_before + 1 to cents_before + amount_cents, and
// its points are an interval apart, from first_point to last_point.
pub data Placement is Row {
  position: Count,
  cents_before: Cents,
  amount_cents: Cents,
  selected: Bool,
  points: Count,
  first_point: Cents?,
  last_point: Cents?,
}

pub Placement is Json { writes_null = true }

// The running total would no longer fit in an Int.
pub data TotalTooLarge {}

// Whether this cent is start + k·interval, for some k from 0 up.
pub spec fn is_point(plan: Plan, cent: Int) -> Bool {
  cent >= plan.start_cents and (cent - plan.start_cents) % plan.interval_cents == 0
}

// Counts the sampling points from `before` + 1 to `end`, by looking at every cent.
pub spec fn points_between(plan: Plan, before: Int, end: Int) -> Int {
  range_list(before + 1, end + 1).count(cent => is_point(plan, cent))
}

// Whether `placed` is the place that SPEC.md gives to an entry that follows `earlier`.
pub spec fn is_next_place(plan: Plan, earlier: Totals, amount: Int, placed: Placement) -> Bool {
  before = earlier.total_cents
  placed.position == earlier.entry_count + 1
    and placed.cents_before == before
    and placed.amount_cents == amount
    and placed.points == points_between(plan, before, before + amount)
    and placed.selected == (placed.points > 0)
    and has_outermost_points(plan, placed)
}

// The first and last points are sampling points in the entry's stretch, with none in it before the
// one or after the other. An entry that isn't selected has neither.
spec fn has_outermost_points(plan: Plan, placed: Placement) -> Bool {
  if placed.first_point is some(first) and placed.last_point is some(last) {
    placed.selected
      and is_point(plan, first)
      and is_point(plan, last)
      and first - plan.interval_cents <= placed.cents_before < first
      and last <= placed.cents_before + placed.amount_cents < last + plan.interval_cents
  } else {
    not placed.selected and placed.first_point is none and placed.last_point is none
  }
}

// Whether `later` is `earlier` with `placed` counted exactly once.
pub spec fn is_counted_once(earlier: Totals, placed: Placement, later: Totals) -> Bool {
  later.entry_count == earlier.entry_count + 1
    and later.total_cents == earlier.total_cents + placed.amount_cents
    and later.selected_count == earlier.selected_count + Int(placed.selected)
    and later.point_count == earlier.point_count + placed.points
}

spec fn points_by_division(plan: Plan, end: Int) -> Int {
  if end < plan.start_cents { 0 } else { (end - plan.start_cents) / plan.interval_cents + 1 }
}

// Dividing finds as many points as looking at every cent does.
proof fn division_counts_points(plan: Plan, before: Int, end: Int) {
  require before <= end
  decreases end - before
  claim points_between(plan, before, end)
    == points_by_division(plan, end) - points_by_division(plan, before)

  if before < end { division_counts_points(plan, before, end - 1) }
}

// Returns how many sampling points there are from cent 1 to `end`.
fn Plan.points_up_to(self, end: Cents) -> Count {
  claim result == points_by_division(self, end)

  if end < @start_cents { 0 } else { (end - @start_cents) / @interval_cents + 1 }
}

// Gives an entry the next place in the running total.
pub fn place(plan: Plan, edit totals: Totals, amount: Cents) -> Placement {
  claim fails == ((old totals).total_cents + amount > Int.max_value())
  claim if fails { totals == old totals }
  claim if succeeds { is_next_place(plan, old totals, amount, result) }
  claim if succeeds { is_counted_once(old totals, result, totals) }

  // No large entry escapes the sample, and no entry of zero is in it.
  claim if succeeds and amount >= plan.interval_cents { result.selected }
  claim if succeeds and amount == 0 { not result.selected }

  before = totals.total_cents
  end = before.checked_add(amount) else fail TotalTooLarge {}
  (points_before, points_at_end) = (plan.points_up_to(before), plan.points_up_to(end))
  proof division_counts_points(plan, before, end)
  points = points_at_end - points_before
  selected = points > 0

  totals.entry_count += 1
  totals.total_cents = end
  totals.point_count += points
  if selected { totals.selected_count += 1 }

  Placement {
    position: totals.entry_count,
    cents_before: before,
    amount_cents: amount,
    selected,
    points,
    first_point: if selected { plan.point(points_before) } else { none },
    last_point: if selected { plan.point(points_at_end - 1) } else { none },
  }
}

fn Plan.point(self, k: Count) -> Cents { @start_cents + k * @interval_cents }
