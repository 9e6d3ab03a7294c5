import big { Integer }
import random

const most = Int.max_value()

// Each selected entry is given as its amount and its audited amount.
fn tally_of(
  interval: PositiveCents,
  total: Cents,
  selected: [(Int, Int)],
  trivial: Cents,
) -> Tally {
  var tally = Tally(interval, total, trivial)
  for (amount, audited) in selected { tally.add(amount, audited) }
  tally
}

fn figures(evaluation: Evaluation) -> List<Int> {
  Evaluation { found_cents, projected_cents, upper_limit_cents, understated_cents, .. } = evaluation
  [found_cents, projected_cents, upper_limit_cents, understated_cents]
}

fn at_95(
  interval: PositiveCents,
  total: Cents,
  selected: [(Int, Int)],
  trivial: Cents = 0,
) -> List<Int> {
  figures(tally_of(interval, total, selected, trivial).evaluate(Factors(95), 0))
}

// A ledger may be empty, or end before its first point.
expect at_95(1_000, 0, []) == [0, 0, 0, 0]
expect at_95(1_000, 999, []) == [0, 0, 999, 0]

// An entry of exactly the interval is large, and one of a cent less isn't.
expect at_95(1_000, 50_000, [(1_000, 0)]) == [1_000, 1_000, 4_000, 0]
expect at_95(1_000, 50_000, [(999, 0)]) == [999, 1_000, 4_750, 0]

// The sum is rounded, and not each term: 3,000 + 3.50 + 3.10 + 2.92.
expect at_95(1_000, 50_000, List.filled(3, (999, 998))) == [3, 6, 3_010, 0]

test "understatements may reach the largest Int, and are refused past it" {
  expect at_95(1, 2, [(1, most), (1, 2)]) == [0, 0, 0, most]
  expect at_95(1, 2, [(1, most), (1, 3)]) fails Refusal.total_too_large
  expect at_95(1, 3, List.filled(3, (1, most))) fails Refusal.total_too_large
}

test "only projections count toward the limit of 1,000" {
  others = List.filled(1_001, (10, 0)) + List.filled(1_001, (1, 1)) + List.filled(1_001, (1, 2))
  expect at_95(10, most, others + List.filled(1_000, (1, 0))) == [11_010, 20_010, 20_547, 1_001]
  expect at_95(10, most, List.filled(1_001, (1, 0))) fails Refusal.too_many_misstatements
  expect at_95(most, most, List.filled(1_000, (1, 0))) == [1_000, most, most, 0]
}

test "an overstatement is trivial by its own size, and otherwise counts in full" {
  // The first is overstated by 5 and projects to 50, and the second is large and overstated by 6.
  selected = [(100, 95), (1_000, 994), (100, 0)]
  expect at_95(1_000, 50_000, selected, trivial: 4) == [111, 1_056, 4_834, 0]
  expect at_95(1_000, 50_000, selected, trivial: 5) == [111, 1_006, 4_756, 0]
  expect at_95(1_000, 50_000, selected, trivial: 6) == [111, 1_000, 4_750, 0]
}

test "a trivial overstatement isn't one of the 1,000" {
  trivial = List.filled(1_001, (2, 1))
  expect at_95(10, most, trivial + List.filled(1_000, (2, 0)), trivial: 1)
    == [3_001, 10_000, 15_005, 0]
  expect at_95(
    10,
    most,
    trivial + List.filled(1_001, (2, 0)),
    trivial: 1,
  ) fails Refusal.too_many_misstatements
}

test "trivial overstatements never take a figure below what was found" {
  expect at_95(1_000, 50_000, [(1_000, 950)], trivial: 50) == [50, 50, 3_000, 0]
  expect at_95(1_000, most, List.filled(3_001, (1_000, 999)), trivial: 1)
    == [3_001, 3_001, 3_001, 0]
  expect at_95(1, most, [(most, 0)], trivial: most) == [most, most, most, 0]

  // Where a projection already covers all that was found, they add nothing.
  expect at_95(1_000, 50_000, [(1_000, 950), (500, 449)], trivial: 50) == [101, 102, 3_179, 0]
}

// The definitions, one by one, in numbers of any size. The count of trivial entries comes last.
fn plain_figures(
  interval: Int,
  unselected: Int,
  selected: [(Int, Int)],
  trivial: Int,
  f: [Int],
) -> List<Int> {
  overstated = selected.filter(entry => entry.0 > entry.1)
  found = overstated.sum(entry => entry.0 - entry.1)
  counted = overstated.filter(entry => entry.0 - entry.1 > trivial)
  large = counted.filter(entry => entry.0 >= interval).sum(entry => entry.0 - entry.1)
  projections = counted.filter(entry => entry.0 < interval).map(((amount, audited)) => {
    rounded_up(Integer.from_int(amount - audited).mul_int(interval), amount).to_int()
      else panic("fits")
  })

  p = [0] + projections.sorted().reversed()

  var projected = Integer.from_int(large)
  var limit = Integer.from_int(large).mul_int(100).add(Integer.from_int(interval).mul_int(f[0]))
  for k in 1..p.size {
    projected = projected.add_int(p[k])
    limit = limit.add(Integer.from_int(p[k]).mul_int(f[k] - f[k - 1]))
  }

  capped = [projected, rounded_up(limit, 100)].map(
    cents => min(cents.to_int() else most, found + unselected)
  )

  // Rule 11 of NOTES.md outranks passing over what's trivial.
  raised =
    capped.map(cents => if counted.size < overstated.size { max(cents, found) } else { cents })

  // The limit is never below what's projected with no threshold.
  least = if trivial == 0 { 0 } else { plain_figures(interval, unselected, selected, 0, f)[1] }
  understated = selected.sum(entry => max(entry.1 - entry.0, 0))
  [found, raised[0], max(raised[1], least), understated, overstated.size - counted.size]
}

fn rounded_up(dividend: Integer, divisor: Int) -> Integer {
  dividend.div_rounded(Integer.from_int(divisor), :ceiling) else panic("the divisor isn't 0")
}

// Small intervals give ties and entries of exactly the interval, and large ones outgrow an Int.
test "the figures follow their definitions, and rise as audited amounts are lowered" {
  (confidence, scale) = (each(50, 73, 99), each(3, 1_000, 1 << 40, most))
  has_threshold = each(false, true)
  factors = Factors(confidence)
  var rng = random.new(confidence)
  for _ in 0..100 {
    interval = rng.below(scale) + 1
    var selected = List.filled_by(rng.below(12), _ => {
      amount = rng.below(min(scale, most / 32)) + 1
      (amount, rng.below(amount + amount / 2 + 1))
    })

    unselected = rng.below(if rng.below(2) == 0 { min(scale, most / 2) } else { most / 2 })
    total = unselected + selected.sum(entry => entry.0)
    trivial = if has_threshold { rng.below(min(scale, most / 32)) } else { 0 }
    var last_limit = 0
    for _ in 0..6 {
      evaluation = tally_of(interval, total, selected, trivial).evaluate(factors, 0)
      got = figures(evaluation) + [evaluation.trivial_count]
      expect got == plain_figures(interval, unselected, selected, trivial, factors.hundredths)
      expect got[0] <= got[1] <= got[2] and last_limit <= got[2]
      last_limit = got[2]
      if selected.is_empty() { break }
      edit lowered = selected[rng.below(selected.size)]
      lowered.1 = rng.below(lowered.1 + 1)
    }
  }
}
