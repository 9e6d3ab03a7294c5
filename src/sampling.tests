fn place_all(plan: Plan, amounts: [Cents]) -> List<Placement> {
  var totals = Totals {}, placed = List<Placement>()
  for amount in amounts { placed.push(place(plan, edit totals, amount)) }
  placed
}

fn points_of(interval: PositiveCents, start: PositiveCents, amounts: [Cents]) -> List<Int> {
  plan = Plan { interval_cents: interval, start_cents: start }
  place_all(plan, amounts).map(placed => Int(placed.points))
}

// The points are 30, 130, 230 and so on.
expect points_of(100, 30, [29, 1, 99, 1, 0, 250]) == [0, 1, 0, 1, 0, 2]

// An entry of exactly the interval is selected at either extreme of the start.
expect points_of(100, 1, [100, 100]) == [1, 1]
expect points_of(100, 100, [100, 99, 1]) == [1, 0, 1]
expect points_of(1, 1, [0, 1, 7]) == [0, 1, 7]

test "the running total may reach the largest Int, and is refused past it" {
  most = Int.max_value()
  expect points_of(1, 1, [most, 0]) == [most, 0]
  expect points_of(most, most, [most - 1, 1, 0]) == [0, 1, 0]
  expect points_of(most - 1, 2, [2, most - 2]) == [1, 0]
  expect points_of(100, 30, [most, 1]) fails TotalTooLarge {}
}

test "placing agrees with walking through every cent" (step: u8, offset: u8, amounts: List<u8>) {
  interval = Int(step) + 1
  start = Int(offset) % interval + 1
  plan = Plan { interval_cents: interval, start_cents: start }

  var totals = Totals {}, cent = 0, next_point = start
  for index, amount in amounts {
    placed = place(plan, edit totals, Int(amount))
    expect placed.position == index + 1 and placed.cents_before == cent

    var hits = List<Int>()
    for _ in 0..Int(amount) {
      cent += 1
      if cent == next_point {
        hits.push(cent)
        next_point += interval
      }
    }

    expect placed.points == hits.size and placed.selected == not hits.is_empty()
    expect placed.first_point == hits.first() and placed.last_point == hits.last()
  }

  expect totals.total_cents == cent
}
