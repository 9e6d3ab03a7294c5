// Evaluating a closed ledger. src/projection.tests has more on the arithmetic.
import keys { KeyChecks }
import tasks
import server/scenarios { Reply, TestClient, set_peer, wait }
import /src/main { database_keys, with_server }
import ./accounts { new_auditor }
import ./closing { close, new_payables }
import ./database_rules { run_by_hand }
import ./download { rows_in }
import ./engagements { new_engagement }
import ./entries { send_amounts }
import ./findings { audited, findings_in, record }
import ./replies { outcome }
import ./teams { Audit, name_lead }

with scenarios, Keys, KeyChecks = database_keys()

pub fn evaluate(
  caller: TestClient,
  path: Str,
  confidence: Int = 95,
  tolerable: Int = 0,
  trivial: Int? = none,
) -> Reply {
  threshold = if trivial is some(cents) { "&trivial_cents={cents}" } else { "" }
  caller.get("{path}/evaluation?confidence={confidence}&tolerable_cents={tolerable}{threshold}")
}

// Returns what's found, what's projected, the upper limit, what's understated and how many entries
// have a trivial overstatement.
pub fn figures(evaluation: Reply) -> List<Int> {
  names: List<Text> = ["found", "projected", "upper_limit", "understated"]
  names.map(name => evaluation.int_at("{name}_cents")) + [evaluation.int_at("trivial_count")]
}

fn is_acceptable(evaluation: Reply) -> Bool { evaluation.json_at("is_acceptable") == "true" }

// Closes a ledger whose start is 1, and records these amounts for its first selected entries.
fn new_audited(lead: TestClient, interval: Int, amounts: [Int], audited_cents: [Int]) -> Text {
  path = new_engagement(lead, interval, 1)
  send_amounts(lead, path, amounts)
  expect close(lead, path, amounts.sum()).status() == 204

  selection = rows_in(lead.get("{path}/selection.csv"))[1..].filter_map(cells => cells[0].to_int())
  found = List.filled_by(audited_cents.size, i => audited(selection[i], audited_cents[i]))
  for batch in found.chunks(1_000) { expect record(lead, path, batch).status() == 204 }
  path
}

test "an evaluation waits for the closing and the findings, and follows each correction" {
  with_server(() => {
    Audit { admin, ann, cy, dee, path } = new_payables()
    expect record(cy, path, [audited(1, 1_150_000)]).status() == 204
    expect outcome(evaluate(cy, path)) == "409 not_closed"
    for outsider in [dee, admin] { expect evaluate(outsider, path).status() == 404 }
    expect close(ann, path, 11_200_000).status() == 204
    expect outcome(evaluate(cy, path)) == "409 findings_missing"

    batch = [audited(5, 90_000), audited(10, 50_000), audited(15, 130_000)]
      + List.filled_by(17, i => audited(20 + 5 * i, 100_000))
    expect record(cy, path, batch).status() == 204
    expect evaluate(cy, path, 95, 2_000_000).body
      == `{"found_cents":110000,"projected_cents":350000,"upper_limit_cents":2065000,`
        + `"understated_cents":30000,"trivial_count":0,"is_acceptable":false}`
    at_90 = evaluate(ann, path, 90, 2_000_000)
    expect figures(at_90) == [110_000, 350_000, 1_672_000, 30_000, 0] and is_acceptable(at_90)

    for confidence in [50, 99] { expect evaluate(cy, path, confidence).status() == 200 }
    for query in [
      "confidence=49&tolerable_cents=0",
      "confidence=100&tolerable_cents=0",
      "confidence=95.5&tolerable_cents=0",
      "confidence=95&tolerable_cents=-1",
      "confidence=95",
      "tolerable_cents=0",
    ] {
      expect cy.get("{path}/evaluation?{query}").status() == 400
      expect dee.get("{path}/evaluation?{query}").status() == 404
    }

    expect record(ann, path, [audited(10, 100_000, 2)]).status() == 204
    expect record(cy, path, batch).status() == 204
    listed = findings_in(cy.get("{path}/findings"))
    expect listed.size == 22 and listed[2..4].join(", ") == "10.1 cy 50000, 10.2 ann 100000"
    expect figures(evaluate(cy, path)) == [60_000, 100_000, 1_637_500, 30_000, 0]
    expect is_acceptable(evaluate(cy, path, 95, 1_637_500))
    expect not is_acceptable(evaluate(cy, path, 95, 1_637_499))
  })
}

test "an evaluation rounds up, and is capped at what the unselected entries could hide" {
  with_server(() => {
    (ann, most) = (new_auditor("ann"), Int.max_value())
    rounded = new_audited(ann, 1_000, List.filled(100, 300), [200] + List.filled(29, 300))
    expect figures(evaluate(ann, rounded)) == [100, 334, 3_585, 0, 0]

    capped = new_audited(ann, 1_000, [1_000, 5_000, 400, 400], [900, 5_000, 0])
    expect figures(evaluate(ann, capped)) == [500, 900, 900, 0, 0]
    largest = new_audited(ann, most, [3, most - 3], [2])
    expect figures(evaluate(ann, largest)) == [1, 3074457345618258603, 9223372036854775805, 0, 0]

    empty = evaluate(ann, new_audited(ann, 1_000, [], []))
    expect figures(empty) == [0, 0, 0, 0, 0] and is_acceptable(empty)
  })
}

test "a threshold passes over each entry's latest overstatement, for that request alone" {
  with_server(() => {
    Audit { ann, cy, path, .. } = new_payables()
    expect close(ann, path, 11_200_000).status() == 204
    batch = [audited(1, 1_199_950), audited(5, 99_900), audited(10, 50_000), audited(15, 99_899)]
      + List.filled_by(17, i => audited(20 + 5 * i, if i == 0 { 100_040 } else { 100_000 }))
    expect record(cy, path, batch).status() == 204

    // Requests with no threshold come first and last, so none can have left its own behind.
    (tolerable, in_full) = (1_938_283, [50_251, 251_055, 1_939_063, 40, 0])
    cases: List<(Int?, [Int; 5], Bool)> = [
      (none, in_full, false),
      (0, in_full, false),
      (49, in_full, false),
      (50, [50_251, 251_005, 1_939_013, 40, 1], false),
      (99, [50_251, 251_005, 1_939_013, 40, 1], false),
      (100, [50_251, 250_505, 1_938_283, 40, 2], true),
      (101, [50_251, 250_000, 1_937_500, 40, 3], true),
      (none, in_full, false),
    ]
    for (trivial, expected, acceptable) in cases {
      evaluation = evaluate(cy, path, 95, tolerable, trivial)
      expect figures(evaluation) == expected and is_acceptable(evaluation) == acceptable
    }

    expect record(ann, path, [audited(5, 99_000, 2), audited(15, 99_999, 2)]).status() == 204
    corrected = evaluate(cy, path, 95, tolerable, trivial: 100)
    expect figures(corrected) == [51_051, 255_000, 1_945_250, 40, 2]
      and not is_acceptable(corrected)
  })
}

test "a threshold is a whole number of 0 or more, and waives no closing or finding" {
  with_server(() => {
    Audit { ann, cy, dee, path, .. } = new_payables()
    for trivial in ["-1", "1.5", "abc", "", "1e2", "9223372036854775808", "1&trivial_cents=2"] {
      asked = "{path}/evaluation?confidence=95&tolerable_cents=0&trivial_cents={trivial}"
      expect outcome(cy.get(asked)) == "400 at trivial_cents" and dee.get(asked).status() == 404
    }

    most = Int.max_value()
    expect outcome(evaluate(cy, path, trivial: most)) == "409 not_closed"
    expect close(ann, path, 11_200_000).status() == 204
    expect outcome(evaluate(cy, path, trivial: most)) == "409 findings_missing"
  })
}

test "the cap includes trivial overstatements, and an entry that's right isn't one" {
  with_server(() => {
    ann = new_auditor("ann")
    capped = new_audited(ann, 1_000, [1_000, 5_000, 400, 400], [999, 5_000, 0])
    expect figures(evaluate(ann, capped, trivial: 1)) == [401, 801, 801, 0, 1]

    clean = new_audited(ann, 1_000, List.filled(100, 100), List.filled(10, 100))
    expect figures(evaluate(ann, clean, trivial: Int.max_value())) == [0, 0, 3_000, 0, 0]
  })
}

test "no threshold makes a ledger acceptable once more than the tolerable amount is found" {
  with_server(() => {
    ann = new_auditor("ann")

    // The first four are overstated by 3,600 in all, and a clean sample's limit would be 3,000.
    path = new_audited(ann, 1_000, List.filled(4, 1_000) + [1, 999], List.filled(4, 100) + [1])
    for (tolerable, acceptable) in [(3_599, false), (3_600, true)] {
      raised = evaluate(ann, path, 95, tolerable, trivial: 900)
      expect figures(raised) == [3_600, 3_600, 3_600, 0, 4] and is_acceptable(raised) == acceptable
    }
  })
}

test "no threshold makes a wholly false ledger acceptable" {
  set_time_limit(2m)
  with_server(() => {
    ann = new_auditor("ann")

    // Like test/servers.py's ledger of 20,000, this has 100 selected, each of them worth nothing.
    path = new_audited(ann, 5_000, List.filled(1_000, 500), List.filled(100, 0))
    worthless = evaluate(ann, path, tolerable: 50_000, trivial: 500)
    expect figures(worthless) == [50_000, 50_000, 500_000, 0, 100] and not is_acceptable(worthless)

    // With no threshold, these five would project to 5,000, which is over the cap.
    capped = new_audited(ann, 1_000, List.filled(41, 100), List.filled(5, 0))
    expect figures(evaluate(ann, capped, trivial: 100)) == [500, 500, 4_100, 0, 5]
  })
}

test "an evaluation is refused once its understatements pass the largest Int" {
  with_server(() => {
    (ann, most) = (new_auditor("ann"), Int.max_value())
    path = new_audited(ann, 1, [1, 1], [most, 2])
    expect figures(evaluate(ann, path)) == [0, 0, 0, most, 0]
    expect record(ann, path, [audited(2, 3, 2)]).status() == 204
    expect outcome(evaluate(ann, path)) == "409 total_too_large"
  })
}

test "too many misstatements are only reported once every finding is in" {
  set_time_limit(2m)
  with_server(() => {
    ann = new_auditor("ann")

    // The odd positions are selected, and the last of them has no finding.
    path = new_audited(ann, 2, List.filled(2_003, 1), List.filled(1_001, 0))
    expect record(ann, path, [audited(1, 0, 2)]).status() == 204
    expect outcome(evaluate(ann, path)) == "409 findings_missing"
    expect record(ann, path, [audited(2_003, 1)]).status() == 204
    expect outcome(evaluate(ann, path)) == "409 too_many_misstatements"
    expect record(ann, path, [audited(1, 1, 3)]).status() == 204
    expect figures(evaluate(ann, path)) == [1_000, 2_000, 2_001, 0, 0]
  })
}

// The 1,003 odd positions are selected. The last two are audited at the largest Int, and the rest
// at 0.
pub fn new_badly_misstated(lead: TestClient) -> Text {
  audited_cents = List.filled(1_001, 0) + List.filled(2, Int.max_value())
  new_audited(lead, 2, List.filled(2_005, 1), audited_cents)
}

test "too many misstatements are reported before understatements that are too large" {
  set_time_limit(2m)
  with_server(() => {
    ann = new_auditor("ann")
    path = new_badly_misstated(ann)
    expect outcome(evaluate(ann, path)) == "409 too_many_misstatements"
    expect outcome(evaluate(ann, path, trivial: 1)) == "409 total_too_large"

    expect record(ann, path, [audited(2_005, 1, 2)]).status() == 204
    expect figures(evaluate(ann, path, trivial: 1))
      == [1_001, 1_001, 2_002, Int.max_value() - 1, 1_001]
  })
}

test "an evaluation fails if it doesn't have as many entries as were selected" {
  with_server(() => {
    ann = new_auditor("ann")
    path = new_audited(ann, 100, [100], [100])
    run_by_hand("alter table engagement disable trigger user")
    run_by_hand("update engagement set selected_count = 2")
    expect evaluate(ann, path).status() == 500
  })
}

// Each statement takes 20 ms, so these delays put each write before, among and after the reads.
test "an evaluation sees all of a batch of corrections or none, and outlasts a handover" {
  set_time_limit(2m)
  with_server(() => {
    (ann, cy) = (new_auditor("ann"), new_auditor("cy"))
    var seen = Set<Int>()
    for delay in 0..30 {
      path = new_audited(ann, 100, [100, 100], [90, 100])
      expect ann.put("{path}/team/cy", "").status() == 204
      set_peer("sql", :slow(20ms))
      (evaluation, corrected, named) = tasks.all(
        () => {
          wait(delay * 10ms)
          evaluate(cy, path)
        },
        () => record(ann, path, [audited(1, 100, 2), audited(2, 70, 2)]),
        () => name_lead(ann, path, "cy"),
      )

      set_peer("sql", :ok)
      expect corrected.status() == 204 and named.status() == 204
      expect figures(evaluation) is [10, 10, 10, 0, 0] | [30, 30, 30, 0, 0]
      seen.add(figures(evaluation)[0])
    }

    expect seen.size == 2
  })
}
