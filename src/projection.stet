// The arithmetic that projects a sample's overstatements onto its ledger. Nothing here knows of a
// request or a database.

import json { Json }
import ./factors { Factors, max_misstatements }
import ./sampling { Cents, PositiveCents }

pub data Evaluation is Json {
  found_cents: Cents,
  projected_cents: Cents,
  upper_limit_cents: Cents,
  understated_cents: Cents,
  is_acceptable: Bool,
}

pub type Refusal = too_many_misstatements | total_too_large

// The findings so far. Once it has every selected entry, what's unexamined is the unselected ones.
pub type Tally {
  interval_cents: PositiveCents,
  unexamined_cents: Cents,
  found_cents: Cents = 0,
  large_cents: Cents = 0,  // The overstatements of entries of at least the interval.
  projections: List<Cents> = [],
  understated_cents: i128 = 0,
}

pub fn Tally.new(interval_cents: PositiveCents, total_cents: Cents) -> Tally {
  Tally { interval_cents, unexamined_cents: total_cents }
}

// Counts one selected entry.
pub fn Tally.add(edit self, amount: Cents, audited: Cents) {
  @unexamined_cents -= amount
  if audited >= amount {
    @understated_cents += audited - amount
    return
  }

  overstatement = amount - audited
  @found_cents += overstatement
  if amount >= @interval_cents {
    @large_cents += overstatement
  } else {
    @projections.push(Int(divide_up(i128(overstatement) * @interval_cents, amount)))
  }
}

pub fn Tally.evaluate(self, factors: Factors, tolerable_cents: Cents) -> Evaluation {
  if @projections.size > max_misstatements { fail Refusal.too_many_misstatements }
  if @understated_cents > Int.max_value() { fail Refusal.total_too_large }

  f = factors.hundredths
  var projected = i128(@large_cents), hundredths = i128(f[0]) * @interval_cents
  for k, projection in @projections.sorted_by(cents => -cents) {
    projected += projection
    hundredths += i128(f[k + 1] - f[k]) * projection
  }

  // Only unexamined entries can hide more. The cap is at most the ledger's total, so it fits an
  // Int.
  cap = i128(@found_cents) + @unexamined_cents
  upper_limit_cents = Int(min(@large_cents + divide_up(hundredths, 100), cap))
  Evaluation {
    found_cents: @found_cents,
    projected_cents: Int(min(projected, cap)),
    upper_limit_cents,
    understated_cents: Int(@understated_cents),
    is_acceptable: upper_limit_cents <= tolerable_cents,
  }
}

fn divide_up(dividend: i128, divisor: PositiveCents) -> i128 { (dividend + divisor - 1) / divisor }
