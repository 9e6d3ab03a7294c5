// The proof that rules 1 to 3 and 9 of NOTES.md hold for a whole ledger, and not just for one step.
// The server never runs this. A Map stands in for the table of entries, and a loop for its lock.
part of ledger

pub data Arrival { entry: NewEntry, sender: Text }
pub data Closing { control_total: Int, closer: Text, now: Moment }
pub type Step = arrive(Arrival) | close(Closing)

// Takes any steps in a new engagement, including repeats and those that are refused.
pub fn stays_sound(plan: sampling.Plan, steps: [Step]) -> ProofOnly<Bool> {
  claim result

  var sample = Sample { plan, totals: sampling.Totals {} }, saved = Map<Text, SavedEntry>()
  var receipts = List<Receipt>(), control_totals = List<Int>()
  for step in steps {
    invariant sample.plan == plan
    invariant adds_up(plan, sample.totals, saved)
    invariant all_hold_their_points(plan, saved)
    invariant lie_end_to_end(sample.totals, saved)
    invariant are_honored(receipts, saved)
    invariant stays_closed_at(control_totals, sample)

    match step {
      :arrive(Arrival { entry: new, sender }) => {
        var entry: SavedEntry? = copy saved.get(new.reference)
        receipt = record(edit sample, edit entry, new, sender) catch _ { continue }
        receipts.push(receipt)
        if entry is some(placed) { saved.put(new.reference, placed) }
      }
      :close(Closing { control_total, closer, now }) => {
        close_at_total(edit sample, control_total, closer, now) catch _ { continue }
        control_totals.push(control_total)
      }
    }
  }

  proof_only(
    adds_up(plan, sample.totals, saved)
      and all_hold_their_points(plan, saved)
      and lie_end_to_end(sample.totals, saved)
      and are_honored(receipts, saved)
      and stays_closed_at(control_totals, sample)
  )
}

// The totals count each saved entry once, and the entries hold as many points as the ledger has.
spec fn adds_up(
  plan: sampling.Plan,
  totals: sampling.Totals,
  saved: Map<Text, SavedEntry>,
) -> Bool {
  totals.entry_count == saved.size
    and totals.total_cents == saved.values().sum(entry => entry.place.amount_cents)
    and totals.selected_count == saved.values().count(entry => entry.place.selected)
    and totals.point_count == saved.values().sum(entry => entry.place.points)
    and totals.point_count == sampling.points_between(plan, 0, totals.total_cents)
}

spec fn all_hold_their_points(plan: sampling.Plan, saved: Map<Text, SavedEntry>) -> Bool {
  every _, entry in saved {
    entry.place.points == sampling.points_between(plan, entry.place.cents_before, end(entry))
      and entry.place.selected == (entry.place.points > 0)
      and (entry.place.selected or entry.place.amount_cents < plan.interval_cents)
  }
}

// No two entries share a position or a cent, and none is past the totals. As their amounts add up
// to the total, that leaves no room for a gap.
spec fn lie_end_to_end(totals: sampling.Totals, saved: Map<Text, SavedEntry>) -> Bool {
  every reference, entry in saved {
    1 <= entry.place.position <= totals.entry_count
      and end(entry) <= totals.total_cents
      and every other_reference, other in saved {
        if other_reference != reference and other.place.position <= entry.place.position {
          other.place.position < entry.place.position and end(other) <= entry.place.cents_before
        }
      }
  }
}

// Each entry that was accepted still has the place that its sender was told.
spec fn are_honored(receipts: [Receipt], saved: Map<Text, SavedEntry>) -> Bool {
  every receipt in receipts {
    saved.get(receipt.reference) is some(entry) and entry.place == receipt.place
  }
}

// Once a closing has been accepted, the ledger is closed, and its total is that control total.
spec fn stays_closed_at(control_totals: [Int], sample: Sample) -> Bool {
  every total in control_totals {
    sample.closed_by is not none and sample.totals.total_cents == total
  }
}

spec fn end(entry: SavedEntry) -> Int { entry.place.cents_before + entry.place.amount_cents }
