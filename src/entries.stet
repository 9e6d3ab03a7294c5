// The routes that stream a ledger's entries into an engagement, and close it.
import json { Json }
import server/db { Tx }
import server/http
import server/verbs { Verbs }
import ./access { Teammate }
import ./batches { Batch }
import ./ledger { NewEntry, Receipt }

pub fn add_routes(edit router: http.Router<Text>) {
  router.with(batches.route_options, group => {
    // References make a retry safe, for good, so this needs no idempotency key.
    group.change("POST /engagements/:engagement/entries", add, key: :ignored)
  })

  router.change("POST /engagements/:engagement/close", close, key: :ignored)
}

data Arrivals is Json { entries: Batch<NewEntry> }
data Receipts is Json { entries: List<Receipt> }

fn add(caller: Teammate, edit tx: Tx, arrivals: Arrivals) -> Receipts {
  references = arrivals.entries.map(new => new.reference)
  batches.refuse_duplicates(references, index => references[index])
  Receipts { entries: ledger.add(edit tx, caller, arrivals.entries) }
}

data Books is Json { control_total_cents: Int }

fn close(caller: Teammate, edit tx: Tx, books: Books) {
  ledger.close(edit tx, caller, books.control_total_cents)
}
