// The proofs that lowering an audited amount never lowers the upper limit, and of what a threshold
// may change, from rule 11 of NOTES.md. The server never runs this.
part of projection

// A selected entry, with its audited amount before and after a correction, if it has one.
pub data Lowered { amount: Cents, before: Cents, after: Cents } where after <= before

// Evaluates a sample twice, with any number of its audited amounts lowered the second time.
pub fn limit_never_falls(
  interval: PositiveCents,
  total: Cents,
  trivial: Cents,
  factors: Factors,
  sample: [Lowered],
) -> ProofOnly<Bool> {
  claim if succeeds { result }

  var before = Tally(interval, total, trivial), after = Tally(interval, total, trivial)
  for entry in sample {
    invariant before.unexamined_cents == after.unexamined_cents
    invariant before.found_cents <= after.found_cents and before.large_cents <= after.large_cents
    invariant before.no_threshold_cents <= after.no_threshold_cents
    invariant every cents: Int {
      reaching(before.projections, cents) <= reaching(after.projections, cents)
    }

    before.add(entry.amount, entry.before)
    after.add(entry.amount, entry.after)
  }

  (first, second) = (before.evaluate(factors, 0), after.evaluate(factors, 0))
  spec low = largest_first(before.projections)
  spec high = largest_first(after.projections)
  proof ranks_rise(low, high)
  proof bound_rises(factors.hundredths, interval, low, high)
  proof_only(first.upper_limit_cents <= second.upper_limit_cents)
}

pub data Examined { amount: Cents, audited: Cents }

// Evaluates a sample twice, with a threshold that's no lower the second time.
pub fn raising_the_threshold(
  interval: PositiveCents,
  total: Cents,
  trivial: Cents,
  raised: Cents,
  factors: Factors,
  sample: [Examined],
) -> ProofOnly<Bool> {
  require trivial <= raised
  claim if succeeds { result }

  var before = Tally(interval, total, trivial), after = Tally(interval, total, raised)
  for entry in sample {
    invariant after.unexamined_cents == before.unexamined_cents
    invariant after.found_cents == before.found_cents and after.large_cents <= before.large_cents
    invariant after.no_threshold_cents == before.no_threshold_cents
    invariant every cents: Int {
      reaching(after.projections, cents) <= reaching(before.projections, cents)
    }

    before.add(entry.amount, entry.audited)
    after.add(entry.amount, entry.audited)
  }

  (first, second) = (before.evaluate(factors, 0), after.evaluate(factors, 0))
  spec low = largest_first(after.projections)
  spec high = largest_first(before.projections)
  proof ranks_rise(low, high)
  proof bound_rises(factors.hundredths, interval, low, high)
  proof_only(
    second.found_cents == first.found_cents
      and second.understated_cents == first.understated_cents
      and second.upper_limit_cents <= first.upper_limit_cents
  )
}

// Returns a sample's upper limit, with any threshold.
pub fn limit_covers_the_sample(
  interval: PositiveCents,
  total: Cents,
  trivial: Cents,
  factors: Factors,
  sample: [Examined],
) -> ProofOnly<Int> {
  // It's never below what's projected with no threshold, whose cap is all that wasn't vouched for.
  spec cap = total - sample.sum(entry => min(entry.amount, entry.audited))
  claim if succeeds {
    result >= min(sample.sum(entry => in_full(interval, entry)), cap)
  }

  // A sample of worthless entries condemns all the cents that it stands for.
  claim if succeeds and sample.all(entry => entry.amount > 0 and entry.audited == 0) {
    result >= min(sample.size * interval, total)
  }

  var tally = Tally(interval, total, trivial)
  for at, entry in sample {
    invariant tally.no_threshold_cents == sample[..at].sum(done => in_full(interval, done))
    invariant tally.found_cents + tally.unexamined_cents
      == total - sample[..at].sum(done => min(done.amount, done.audited))
    invariant if sample.all(one => one.amount > 0 and one.audited == 0) {
      tally.no_threshold_cents >= at * interval
        and tally.found_cents + tally.unexamined_cents == total
    }

    tally.add(entry.amount, entry.audited)
  }

  evaluation = tally.evaluate(factors, 0)
  proof_only(evaluation.upper_limit_cents)
}

// What an entry adds to the projected figure when there's no threshold.
spec fn in_full(interval: Int, entry: Examined) -> Int {
  over = max(entry.amount - entry.audited, 0)
  if over == 0 or entry.amount >= interval { return over }
  (over * interval).ceil_div(entry.amount)
}

// How many of the projections are at least this large. Sorting doesn't change that.
spec fn reaching(p: [Int], cents: Int) -> Int { p.count(projection => projection >= cents) }

// The kth largest reaches an amount just when more than k do.
proof fn rank_by_counting(p: [Int], k: Int, cents: Int) {
  require is_descending(p), 0 <= k < p.size
  claim (p[k] >= cents) == (reaching(p, cents) > k)
}

// If as many reach each amount, then the largest is no smaller, and nor is the second, and so on.
proof fn ranks_rise(low: [Int], high: [Int]) {
  require is_descending(low), is_descending(high)
  require every cents: Int { reaching(low, cents) <= reaching(high, cents) }
  claim low.size <= high.size and every k in 0..low.size { low[k] <= high[k] }

  if low.last() is some(least) { rank_by_counting(low, low.size - 1, least) }
  prove low.size <= high.size  // All of `low` reach its least, so as many of `high` do.
  prove every k in 0..low.size { low[k] <= high[k] } by {
    rank_by_counting(low, k, low[k])
    rank_by_counting(high, k, low[k])
  }
}

proof fn bound_rises(f: [Int], interval: Int, low: [Int], high: [Int]) {
  require low.size <= high.size < f.size, every k in 1..f.size { f[k - 1] <= f[k] }
  require every k in 0..low.size { low[k] <= high[k] }, every projection in high { projection >= 0 }
  decreases high.size
  claim bound(f, interval, low) <= bound(f, interval, high)

  if not high.is_empty() {
    rest = high.size - 1
    bound_rises(f, interval, low[..min(low.size, rest)], high[..rest])
  }
}
