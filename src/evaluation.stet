// The route that says how far a closed ledger may be overstated.
import error
import sql { Row }
import server/db
import server/http
import server/verbs { Verbs }
import ./access { Teammate }
import ./factors { Confidence, Factors }
import ./projection { Evaluation, Refusal, Tally }
import ./sampling { Cents }
import ./stored_sample

pub fn add_routes(edit router: http.Router<Text>) {
  // A million selected entries take a few seconds, and nothing limits how many there are.
  router.with(http.Options { time_limit: forever }, group => {
    group.read("GET /engagements/:engagement/evaluation", evaluate)
  })
}

data Criteria is http.Query {
  confidence: Confidence,
  tolerable_cents: Cents,
  trivial_cents: Cents = 0,
}

fn evaluate(caller: Teammate, criteria: Criteria) -> Evaluation {
  var reader = caller
  tally = access.read_in_any_role(
    edit reader,
    admitted => tally_findings(admitted, criteria.trivial_cents),
  )
  tally.evaluate(Factors(criteria.confidence), criteria.tolerable_cents) catch refusal {
    fail to_error(refusal)
  }
}

data Selected is Row { amount_cents: Cents, audited_cents: Cents? }

// A closed ledger never changes, and one statement reads all of its findings, so they're from one
// moment. They arrive in batches, since there may be more than fit in memory.
fn tally_findings(caller: Teammate, trivial_cents: Cents) -> Tally {
  sample = stored_sample.load(caller)
  if not sample.is_closed() {
    fail error.conflict("The ledger isn't closed.", code: "not_closed")
  }

  var tally = Tally(sample.plan.interval_cents, sample.totals.total_cents, trivial_cents)
  var count = 0
  db.each_batch<Selected>(
    """
      select amount_cents, (
        select audited_cents from {access.findings(caller)} finding
        where finding.position = entry.position order by revision desc limit 1) as audited_cents
      from {access.entries(caller)} entry where selected
      """,
    batch => {
      count += batch.size
      for entry in batch {
        audited_cents = entry.audited_cents
          else fail error.conflict("A selected entry has no finding.", code: "findings_missing")
        tally.add(entry.amount_cents, audited_cents)
      }
    },
  )

  stored_sample.check_selected_count(sample, count)
  tally
}

fn to_error(refusal: Refusal) -> error.Error {
  match refusal {
    :too_many_misstatements =>
      error.conflict("Too many entries are overstated.", code: "too_many_misstatements")
    :total_too_large =>
      error.conflict("The understatements would overflow.", code: "total_too_large")
  }
}
