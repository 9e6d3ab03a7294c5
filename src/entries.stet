// The routes that stream a ledger's entries into an engagement, and close it.
import error
import json { Json }
import server/db { Tx }
import server/http
import server/verbs { Verbs }
import ./access { Teammate }
import ./ledger { NewEntry, Receipt }

pub fn add_routes(edit router: http.Router<Text>) {
  // The largest batch fits, even if every character in it is escaped.
  router.with(http.Options { max_body: 8_000_000 }, group => {
    // References make a retry safe, for good, so this needs no idempotency key.
    group.change("POST /engagements/:engagement/entries", add, key: :ignored)
  })

  router.change("POST /engagements/:engagement/close", close, key: :ignored)
}

type Batch = List<NewEntry> where it.size <= 1_000

data Arrivals is Json { entries: Batch }
data Receipts is Json { entries: List<Receipt> }

fn add(caller: Teammate, edit tx: Tx, arrivals: Arrivals) -> Receipts {
  // Two in one request aren't a retry, so taking the second for a repeat could skip a real entry.
  var references = Set<Text>()
  for entry in arrivals.entries {
    if references.has(entry.reference) {
      fail error.with_field(error.bad_request("is in this request twice"), entry.reference)
    }

    references.add(entry.reference)
  }

  Receipts { entries: ledger.add(edit tx, caller, arrivals.entries) }
}

data Books is Json { control_total_cents: Int }

fn close(caller: Teammate, edit tx: Tx, books: Books) {
  ledger.close(edit tx, caller, books.control_total_cents)
}
