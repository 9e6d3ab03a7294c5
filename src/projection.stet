// The arithmetic that projects a sample's overstatements onto its ledger. README.md defines its
// terms, under "The evaluation". Nothing here knows of a request or a database.

part whole_sample

import json { Json }
import ./factors { Factors, max_misstatements }
import ./sampling { Cents, PositiveCents }

pub data Evaluation is Json {
  found_cents: Cents,
  projected_cents: Cents,
  upper_limit_cents: Cents,
  understated_cents: Cents,
  trivial_count: Int,
  is_acceptable: Bool,
}

pub type Refusal = too_many_misstatements | total_too_large

// The findings so far. Once it has every selected entry, what's unexamined is the unselected ones.
pub type Tally {
  interval_cents: PositiveCents,
  trivial_cents: Cents,  // The threshold. An overstatement of at most this is trivial.
  unexamined_cents: Cents,
  found_cents: Cents = 0,  // All of the overstatements, including trivial ones.

  // The overstatements that aren't trivial. A large entry's counts as it is, and any other entry's
  // counts as its projection.
  large_cents: Cents = 0,
  projections: List<Cents> = [],

  // What those two would add up to with no threshold, so trivial overstatements count here.
  no_threshold_cents: i128 = 0,
  understated_cents: i128 = 0,
  trivial_count: Int = 0,
}
  claim @large_cents <= @found_cents
  claim @found_cents <= @no_threshold_cents
  claim if @trivial_count == 0 { @no_threshold_cents == @large_cents + @projections.sum() }
  claim @trivial_count >= 0 and if @trivial_cents == 0 { @trivial_count == 0 }
  claim every projection in @projections { projection <= @interval_cents }

pub fn Tally.new(interval_cents: PositiveCents, total_cents: Cents, trivial_cents: Cents) -> Tally {
  claim result.interval_cents == interval_cents and result.unexamined_cents == total_cents
  claim result.found_cents == 0 and result.understated_cents == 0 and result.projections.is_empty()
  claim result.trivial_cents == trivial_cents and result.trivial_count == 0
  claim result.no_threshold_cents == 0

  Tally { interval_cents, trivial_cents, unexamined_cents: total_cents }
}

// Counts one selected entry.
pub fn Tally.add(edit self, amount: Cents, audited: Cents) {
  spec over = max(amount - audited, 0)
  spec is_large = amount >= old @interval_cents
  spec is_trivial = 0 < over <= old @trivial_cents
  claim @interval_cents == old @interval_cents and @trivial_cents == old @trivial_cents
  claim @unexamined_cents == old @unexamined_cents - amount
  claim @found_cents == old @found_cents + over
  claim @understated_cents == old @understated_cents + max(audited - amount, 0)
  claim @trivial_count == old @trivial_count + if is_trivial { 1 } else { 0 }
  claim @large_cents == old @large_cents + if is_large and not is_trivial { over } else { 0 }
  claim @no_threshold_cents
    == old @no_threshold_cents
      + if is_large or over == 0 { over } else { (over * @interval_cents).ceil_div(amount) }
  claim if is_large or is_trivial or over == 0 {
    @projections == old @projections
  } else {
    @projections == old @projections + [(over * @interval_cents).ceil_div(amount)]
  }

  @unexamined_cents -= amount
  if audited >= amount {
    @understated_cents += audited - amount
    return
  }

  overstatement = amount - audited
  @found_cents += overstatement
  counts = overstatement > @trivial_cents
  if not counts { @trivial_count += 1 }

  if amount >= @interval_cents {  // The entry is large, so it has no projection.
    @no_threshold_cents += overstatement
    if counts { @large_cents += overstatement }
  } else {
    projection = Int(divide_up(i128(overstatement) * @interval_cents, amount))
    @no_threshold_cents += projection
    if counts { @projections.push(projection) }
  }
}

// F(0) × interval, plus (F(k) − F(k−1)) × pk for each k, in hundredths of a cent.
spec fn bound(f: [Int], interval: Int, p: [Int]) -> Int {
  if p.size >= f.size { return 0 }
  last = p.last() else return f[0] * interval
  bound(f, interval, p[..p.size - 1]) + (f[p.size] - f[p.size - 1]) * last
}

pub fn Tally.evaluate(self, factors: Factors, tolerable_cents: Cents) -> Evaluation {
  spec cap = @found_cents + @unexamined_cents
  spec capped_projected = min(@large_cents + @projections.sum(), cap)
  spec capped_limit = min(
    @large_cents
      + bound(factors.hundredths, @interval_cents, largest_first(@projections)).ceil_div(100),
    cap,
  )

  spec projected_floor = @found_cents
  spec limit_floor = min(@no_threshold_cents, cap)
  claim fails == (@projections.size > 1_000 or @understated_cents > Int.max_value())
  claim if succeeds {
    result.found_cents == @found_cents
      and result.projected_cents == max(capped_projected, projected_floor)
      and result.understated_cents == @understated_cents
      and result.trivial_count == @trivial_count
      and result.is_acceptable == (result.upper_limit_cents <= tolerable_cents)
  }

  claim if succeeds { result.upper_limit_cents == max(capped_limit, limit_floor) }

  // The floors always apply, but they only make a difference if an overstatement is trivial.
  claim if succeeds and @trivial_count == 0 {
    result.projected_cents == capped_projected and result.upper_limit_cents == capped_limit
  }

  // The limit never promises less than the sample has already shown.
  claim if succeeds {
    result.found_cents <= result.projected_cents <= result.upper_limit_cents
  }

  if @projections.size > max_misstatements { fail Refusal.too_many_misstatements }
  if @understated_cents > Int.max_value() { fail Refusal.total_too_large }

  (f, p) = (factors.hundredths, largest_first(@projections))
  var projected = i128(@large_cents), hundredths = i128(f[0]) * @interval_cents
  for k, projection in p {
    invariant projected == @large_cents + p[..k].sum()
    invariant hundredths == bound(f, @interval_cents, p[..k])

    // A step between factors can be under 1, but the earlier and larger terms make up for it.
    invariant hundredths
      >= 100 * p[..k].sum() + (f[k] - 100 * k) * if k == 0 { @interval_cents } else { p[k - 1] }

    projected += projection
    hundredths += i128(f[k + 1] - f[k]) * projection
  }

  limit = @large_cents + divide_up(hundredths, 100)

  // Each figure is capped, and then raised to its floor (rule 11 of NOTES.md).
  projected_cents = max(@capped(projected), @found_cents)
  upper_limit_cents = max(@capped(limit), @capped(@no_threshold_cents))
  Evaluation {
    found_cents: @found_cents,
    projected_cents,
    upper_limit_cents,
    understated_cents: Int(@understated_cents),
    trivial_count: @trivial_count,
    is_acceptable: upper_limit_cents <= tolerable_cents,
  }
}

// Only unexamined entries can hide more than was found. The cap is at most the ledger's total, so
// it fits an Int.
fn Tally.capped(self, cents: i128) -> Int {
  cap = i128(@found_cents) + @unexamined_cents
  Int(min(cents, cap))
}

fn largest_first(projections: [Cents]) -> List<Cents> {
  claim is_permutation(result, projections) and is_descending(result)

  projections.sorted_by(cents => -cents)
}

spec fn is_descending(p: [Int]) -> Bool {
  every j in 0..p.size {
    every i in 0..j { p[i] >= p[j] }
  }
}

fn divide_up(dividend: i128, divisor: PositiveCents) -> i128 { (dividend + divisor - 1) / divisor }
