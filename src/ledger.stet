// The one place where entries are saved, and a running total moves or is closed.
part whole_ledger

import error
import json { Json }
import sql { Row }
import server/db { Tx }
import server/db_group
import server/row
import server/row_ids
import ./access { Teammate }
import ./inputs { FreeText, StorableText }
import ./sampling { Cents, Placement, Sample }

pub type Reference = StorableText where 1 <= it.size <= 200

// An entry as the team sends it.
pub data NewEntry is Json { reference: Reference, amount_cents: Cents, description: FreeText = "" }

// is_repeat says that the entry already had this place, and wasn't counted again.
pub data Receipt is Json { reference: Text, place: Placement, is_repeat: Bool }
pub Receipt is row_ids.Searchable { skip reference }  // It only echoes the request.

data SavedEntry is Row { description: Text, place: Placement, added_by: Text }

// The rows that one arrival may change: its engagement's, and the entry that has its reference.
data Rows { sample: Sample? = none, entry: SavedEntry? = none }

type Refusal = reference_taken | closed | total_too_large

// Gives `new` its place, unless it has one.
fn record(edit sample: Sample, edit entry: SavedEntry?, new: NewEntry, sender: Str) -> Receipt {
  claim sample == Sample { ..old sample, totals: sample.totals }
  claim if (old sample).is_closed() { sample == old sample and entry == old entry }
  claim if fails { sample == old sample and entry == old entry }
  claim if succeeds {
    entry is some(saved) and result.place == saved.place and result.reference == new.reference
  }

  // An entry that has its place is never changed or counted again, and never stands in for another.
  claim if old entry is some(saved) {
    sample == old sample
      and entry == old entry
      and succeeds
        == (saved.place.amount_cents == new.amount_cents and saved.description == new.description)
  }

  // Any other gets the next place, which depends only on the plan, the totals and its amount.
  claim if old entry is none { succeeds == has_room(old sample, new.amount_cents) }

  claim if succeeds and old entry is none {
    sampling.is_next_place(sample.plan, (old sample).totals, new.amount_cents, result.place)
      and sampling.is_counted_once((old sample).totals, result.place, sample.totals)
  }

  claim if succeeds and old entry is none and new.amount_cents >= sample.plan.interval_cents {
    result.place.selected
  }

  claim if succeeds { result.is_repeat == (old entry is not none) }
  claim if succeeds and old entry is none {
    entry is some(saved) and saved.description == new.description and saved.added_by == sender
  }

  if entry is some(saved) {
    if saved.place.amount_cents != new.amount_cents or saved.description != new.description {
      fail Refusal.reference_taken
    }

    return Receipt { reference: new.reference, place: saved.place, is_repeat: true }
  }

  if sample.is_closed() { fail Refusal.closed }
  place = sampling.place(sample.plan, edit sample.totals, new.amount_cents) catch _ {
    fail Refusal.total_too_large
  }

  entry = SavedEntry { description: new.description, place, added_by: sender }
  Receipt { reference: new.reference, place, is_repeat: false }
}

// Whether the ledger is open, and its running total can take this amount.
spec fn has_room(sample: Sample, amount: Int) -> Bool {
  sample.closed_by is none and sample.totals.total_cents + amount <= Int.max_value()
}

// Whether a change that left the rows `now` kept rules 1 to 3 and 9 of NOTES.md, and saved what was
// sent.
spec fn keeps_rules(was: Rows, new: NewEntry, sender: Str, now: Rows) -> Bool {
  before = was.sample else return false
  after = now.sample else return false
  saved = now.entry else return false
  if saved.place.amount_cents != new.amount_cents or saved.description != new.description {
    return false
  }

  if was.entry is not none { return now == was }
  before.closed_by is none
    and after == Sample { ..before, totals: after.totals }
    and saved.added_by == sender
    and sampling.is_next_place(before.plan, before.totals, new.amount_cents, saved.place)
    and sampling.is_counted_once(before.totals, saved.place, after.totals)
    and (saved.place.selected or new.amount_cents < before.plan.interval_cents)
}

// Places the entries one after another, with the engagement's running total locked until the
// transaction ends. If any is refused, none is saved.
pub fn add(edit tx: Tx, sender: Teammate, entries: [NewEntry]) -> List<Receipt> {
  // The second of two would be taken for a repeat, and skipped.
  proved require every i in 0..entries.size {
    every j in 0..i { entries[j].reference != entries[i].reference }
  }

  sample_key = db_group.owned_tables(access.engagement_to_write(sender)).key([])
  entry_keys = db_group.owned_tables(access.entries_to_write(sender))
  db_group.update_each(
    edit tx,
    entries,
    Rows {},
    (rows, groups, new) => {
      groups.add(sample_key, edit rows.sample, sample_table, _ => true)
      groups.add(entry_keys.key([new.reference]), edit rows.entry, entry_table, _ => true)
    },
    (rows, new) => {
      // What this closure leaves in `rows` is what's saved.
      claim if succeeds { keeps_rules(old rows, new, sender.id, rows) }
      claim if succeeds { rows.entry is some(saved) and result.place == saved.place }
      claim if succeeds {
        result.reference == new.reference and result.is_repeat == ((old rows).entry is not none)
      }

      // It turns away no entry that could be counted.
      claim if fails and (old rows).sample is some(before) {
        if (old rows).entry is some(saved) {
          saved.place.amount_cents != new.amount_cents or saved.description != new.description
        } else {
          not has_room(before, new.amount_cents)
        }
      }

      edit sample = rows.sample else panic("a team is created along with its engagement")
      record(edit sample, edit rows.entry, new, sender.id) catch refusal {
        fail refusal.to_error(new.reference)
      }
    },
  )
}

data TotalDiffers {}

// Closes the ledger, unless it's closed already, if it agrees with the books.
fn close_at_total(edit sample: Sample, control_total: Int, closer: Str, now: Moment) {
  if control_total != sample.totals.total_cents { fail TotalDiffers {} }
  if sample.is_closed() { return }
  sample.closed_by = closer
  sample.closed_at = now
}

// This takes the lock that a batch does, so no entry is placed between the check and the closing.
pub fn close(edit tx: Tx, lead: Teammate, control_total: Int) {
  sample_key = db_group.owned_tables(access.engagement_to_close(lead)).key([])
  now = row.required(tx.one<Moment>("select now()"))  // The clock that dates entries too.
  unloaded: Sample? = none
  _ = db_group.update(
    edit tx,
    sample_key,
    unloaded,
    sample_table,
    _ => true,
    saved => {
      // What this closure leaves in `saved` is what's saved.
      claim if old saved is some(before) {
        succeeds == (before.totals.total_cents == control_total)
          and if succeeds and before.closed_by is none {
            saved == Sample { ..before, closed_by: lead.id, closed_at: now }
          } else {
            saved == before
          }
      }

      edit sample = saved else panic("a team is created along with its engagement")
      close_at_total(edit sample, control_total, lead.id, now) catch _ {
        fail error.conflict("That isn't the running total.", code: "total_differs")
      }
    },
  )
}

fn sample_table(edit sample: Sample?, edit tables: db_group.Tables) {
  tables.row("engagement (id)", edit sample)
}

fn entry_table(edit entry: SavedEntry?, edit tables: db_group.Tables) {
  tables.row("entry (engagement_id, reference)", edit entry)
  tables.lock_by(["engagement_id"])
}

// The reference goes to the client as the field's name, which keeps it out of the log.
fn Refusal.to_error(self, reference: Str) -> error.Error {
  conflict = match self {
    :reference_taken => error.conflict("already names a different entry", code: "reference_taken")
    :closed => error.conflict("is new, and the ledger is closed", code: "closed")
    :total_too_large => error.conflict("would overflow the running total", code: "total_too_large")
  }

  error.with_field(conflict, reference)
}
