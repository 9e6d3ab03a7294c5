// Sending a ledger's entries, from one sender or several, and whatever fails.
import json
import keys { KeyChecks }
import tasks
import server/scenarios { Reply, TestClient }
import /src/main { database_keys, with_server }
import ./accounts { log_in, new_auditor }
import ./engagements { new_engagement, try_create }
import ./lists { references_in }
import ./replies { expect_nul_in, outcome }
import ./teams { new_teammate }

with scenarios, Keys, KeyChecks = database_keys()

pub data Sent is json.Json { reference: Text, amount_cents: Int, description: Text = "" }

pub fn send_entries(sender: TestClient, path: Str, entries: [Sent]) -> Reply {
  sender.post("{path}/entries", "\{\"entries\":{json.encode(entries)}}")
}

pub fn send(sender: TestClient, path: Str, amounts: [(Str, Int)]) -> Reply {
  entries = amounts.map(((reference, amount_cents)) => Sent { reference, amount_cents })
  send_entries(sender, path, entries)
}

pub fn send_amounts(sender: TestClient, path: Str, amounts: [Int]) {
  entries =
    List.filled_by(amounts.size, i => Sent { reference: "e{i + 1}", amount_cents: amounts[i] })
  for batch in entries.chunks(1_000) { expect send_entries(sender, path, batch).status() == 200 }
}

// Returns the counts of entries, cents, selected entries and points.
pub fn totals(client: TestClient, path: Str) -> List<Int> {
  shown = client.get(path)
  names: List<Text> = ["entry_count", "total_cents", "selected_count", "point_count"]
  names.map(name => shown.int_at("totals.{name}"))
}

// ## Places and refusals

test "each entry is told its place and its points" {
  with_server(() => {
    ann = new_auditor("ann")
    path = new_engagement(ann, 100, 30)
    bo = new_teammate(ann, path, "bo")

    first = send(ann, path, [("a", 29), ("b", 1), ("c", 0)])
    expect [0, 1, 2].all(i => first.int_at("entries.{i}.place.position") == i + 1)
    expect first.json_at("entries.0.place.selected") == "false"
    expect first.json_at("entries.0.place.first_point") == "null"
    expect first.int_at("entries.1.place.first_point") == 30

    expect send(bo, path, [("d", 320)]).json_at("entries.0.place")
      == `{"position":4,"cents_before":30,"amount_cents":320,"selected":true,"points":3,`
        + `"first_point":130,"last_point":330}`
    expect totals(ann, path) == [4, 350, 2, 4]

    // Another engagement has its own references and its own running total.
    other = new_engagement(ann, 100, 30)
    expect send(ann, other, [("a", 5)]).int_at("entries.0.place.cents_before") == 0
    expect send(bo, other, [("b", 5)]).status() == 404
  })
}

test "an entry that's sent again keeps its place, whoever sends it" {
  with_server(() => {
    ann = new_auditor("ann")
    path = new_engagement(ann, 100, 30)
    first = send(ann, path, [("a", 40), ("b", 5)])
    again = send(new_teammate(ann, path, "bo"), path, [("c", 7), ("a", 40)])
    expect again.json_at("entries.1.place") == first.json_at("entries.0.place")
    expect again.json_at("entries.0.is_repeat") == "false"
    expect again.json_at("entries.1.is_repeat") == "true"
    expect totals(ann, path) == [3, 52, 1, 1]
    expect ann.get("{path}/entries").text_at("items.0.added_by") == "ann"
  })
}

test "a batch with a bad entry saves nothing, and leaves no gap" {
  with_server(() => {
    ann = new_auditor("ann")
    path = new_engagement(ann, 100, 30)
    expect send(ann, path, [("INV-1", 40)]).status() == 200

    changed = send(ann, path, [("b", 5), ("INV-1", 41)])
    expect outcome(changed) == "409 reference_taken at INV-1"
    reworded = Sent { reference: "INV-1", amount_cents: 40, description: "Another" }
    expect send_entries(ann, path, [reworded]).status() == 409
    expect send(ann, path, [("b", 5), ("b", 5)]).status() == 400
    expect send(ann, path, [("b", 5), ("credit", -1)]).status() == 400
    expect send(ann, path, [("b", 5), ("", 1)]).status() == 400
    expect send(ann, path, [("b", 5), ("nul\u{0}", 1)]).status() == 400
    fraction = `{"entries": [{"reference": "b", "amount_cents": 1.5}]}`
    expect ann.post("{path}/entries", fraction).status() == 400
    expect send(ann, path, []).status() == 200

    expect totals(ann, path) == [1, 40, 1, 1]
    expect send(ann, path, [("b", 5)]).int_at("entries.0.place.position") == 2
  })
}

test "a full batch whose last entry is refused saves nothing" {
  with_server(() => {
    ann = new_auditor("ann")
    path = new_engagement(ann, 100, 30)
    _ = send(ann, path, [("e999", 1)])
    entries = List.filled_by(1_000, i => Sent { reference: "e{i}", amount_cents: 2 })
    expect send_entries(ann, path, entries).status() == 409
    expect totals(ann, path) == [1, 1, 0, 0]
  })
}

test "the running total is exact up to the largest Int, and is refused past it" {
  with_server(() => {
    (ann, most) = (new_auditor("ann"), Int.max_value())
    path = new_engagement(ann, 1, 1)
    expect send(ann, path, [("a", most - 1)]).int_at("entries.0.place.last_point") == most - 1
    over = send(ann, path, [("b", 1), ("c", 1)])
    expect outcome(over) == "409 total_too_large at c"
    expect send(ann, path, [("b", 1)]).int_at("entries.0.place.first_point") == most
    expect totals(ann, path) == [2, most, 2, most]
  })
}

// ## Text

test "a reference has up to 200 bytes, and a description up to 1,000" {
  with_server(() => {
    ann = new_auditor("ann")
    path = new_engagement(ann, 100, 30)

    // Each é takes two bytes.
    (reference, description) = ("é".repeat(100), "é".repeat(500))
    longest = Sent { reference, amount_cents: 1, description }
    expect send_entries(ann, path, [Sent { ..longest, reference: reference + "x" }]).status() == 400
    expect send_entries(ann, path, [Sent { ..longest, description: description + "x" }]).status()
      == 400
    expect send_entries(ann, path, [longest]).status() == 200

    listed = ann.get("{path}/entries")
    expect references_in(listed) == [reference]
    expect listed.text_at("items.0.description") == description
  })
}

test "references that only look alike are separate entries" {
  with_server(() => {
    ann = new_auditor("ann")
    references: List<Text> = [
      "INV-1",
      "inv-1",
      "INV-1 ",
      " INV-1",
      "INV-01",
      "INV_1",
      "INV%",
      "1",
      "01",
      "1.0",
      "é",
      "e\u{301}",
      "e",
    ]
    entries = references.map(reference => Sent { reference, amount_cents: 5 })

    for batch_size in [1, entries.size] {
      path = new_engagement(ann, 100, 30)
      for batch in entries.chunks(batch_size) {
        expect send_entries(ann, path, batch).status() == 200
      }

      expect references_in(ann.get("{path}/entries")) == references
    }
  })
}

test "a NUL is refused with the name of its field, and nothing is saved" {
  with_server(() => {
    ann = new_auditor("ann")
    path = new_engagement(ann, 100, 30)
    batch = [
      Sent { reference: "a", amount_cents: 1 },
      Sent { reference: "b", amount_cents: 1 },
      Sent { reference: "c", amount_cents: 1, description: "Rent\u{0}" },
    ]
    expect_nul_in("entries[2].description", send_entries(ann, path, batch))
    expect_nul_in("entries[0].reference", send(ann, path, [("a\u{0}", 1)]))
    expect_nul_in("name", try_create(ann, 100, 30, "a\u{0}"))
    expect totals(ann, path) == [0, 0, 0, 0] and ann.get("/engagements").int_at("items.size") == 1
  })
}

// Either the text was saved, and `shown` reads it back, or the reply says where its NUL is.
fn expect_kept_or_named(text: Str, field: Str, reply: Reply, shown: fn() -> Text) {
  if text.has(0) { expect_nul_in(field, reply) } else { expect shown() == text }
}

test "any text that's sent to be saved is kept exactly, or is refused by its field for a NUL" {
  odd = each(
    "\u{0}",
    "\u{0}\u{0}",
    "\u{1}",
    "\u{7f}",
    "\u{100}",
    "\u{ffff}",
    "\u{10ffff}",
    `\u0000`,
  )
  with_server(() => {
    ann = new_auditor("ann")
    for at, text in ["{odd}", "{odd}é", "é{odd}é", "é{odd}"] {
      created = try_create(ann, 100, 30, text)
      expect_kept_or_named(text, "name", created, () => created.text_at("name"))

      for field in ["reference", "description"] {
        path = new_engagement(ann, 100, 30)
        var batch = List.filled_by(4, i => Sent { reference: "e{i}", amount_cents: 1 })
        if field == "reference" { batch[at].reference = text } else { batch[at].description = text }
        expect_kept_or_named(text, "entries[{at}].{field}", send_entries(ann, path, batch), () => {
          ann.get("{path}/entries").text_at("items.{at}.{field}")
        })
      }
    }
  })
}

// ## Several senders, and failures

// Checks all that's saved against a walk through the sampling points, in the order assigned.
fn expect_sound(client: TestClient, path: Str, interval: Int, start: Int, sent: [(Str, Int)]) {
  page = client.get("{path}/entries")
  references = references_in(page)
  expect references.sorted() == sent.map(((reference, _)) => "{reference}").sorted()

  var total = 0, next_point = start, selected = List<Text>(), point_count = 0
  for i, reference in references {
    amount = page.int_at("items.{i}.place.amount_cents")
    expect sent.any(one => one.0 == reference and one.1 == amount)
    expect page.int_at("items.{i}.place.position") == i + 1
    expect page.int_at("items.{i}.place.cents_before") == total
    total += amount

    var points = 0
    while next_point <= total {
      points += 1
      next_point += interval
    }

    expect page.int_at("items.{i}.place.points") == points
    if points > 0 or amount >= interval { selected.push(reference) }
    point_count += points
  }

  expect references_in(client.get("{path}/selection")) == selected
  expect totals(client, path) == [sent.size, total, selected.size, point_count]
}

// Senders take overlapping runs of these, so they race for the same references too.
const ledger_lines: [(Str, Int); 6] = [
  ("a", 29),
  ("b", 100),
  ("c", 1),
  ("d", 0),
  ("e", 250),
  ("f", 99),
]

test "teammates who send at once get one unbroken running total" {
  with_server(() => {
    ann = new_auditor("ann")
    path = new_engagement(ann, 100, 30)
    team = [ann, new_teammate(ann, path, "bo")]
    replies = tasks.map_index(5, i => send(team[i % 2], path, ledger_lines[i..i + 2]))
    expect replies.all(reply => reply.status() == 200)

    // The last entry of one batch is the first of the next, and just one of them placed it.
    for i in 0..4 {
      expect replies[i].json_at("entries.1.place") == replies[i + 1].json_at("entries.0.place")
      expect replies[i].json_at("entries.1.is_repeat")
        != replies[i + 1].json_at("entries.0.is_repeat")
    }

    expect_sound(ann, path, 100, 30, ledger_lines)
  })
}

test "a batch's new entries get consecutive positions while others are sending" {
  set_time_limit(5m)
  with_server(() => {
    admin = log_in("admin")
    path = new_engagement(admin, 100, 30)

    // Only the first to arrive places the entry that they share.
    batches = List.filled_by(
      3,
      i => ["first {i}", "shared", "second {i}", "third {i}"].map(reference => Sent {
        reference,
        amount_cents: 60,
      }),
    )
    replies =
      simulate(only: [], () => tasks.map_index(3, i => send_entries(admin, path, batches[i])))

    for reply in replies {
      new = [0, 1, 2, 3].filter(at => reply.json_at("entries.{at}.is_repeat") == "false")
      positions = new.map(at => reply.int_at("entries.{at}.place.position"))
      expect positions.size >= 3
      expect positions == List.filled_by(positions.size, i => positions[0] + i)
    }

    expect totals(admin, path) == [10, 600, 6, 6]
  })
}

test "whatever fails, a place that was given stays, and a retry counts each entry once" {
  set_time_limit(5m)
  with_server(() => {
    admin = log_in("admin")
    path = new_engagement(admin, 100, 30)
    tries =
      simulate(() => tasks.map_index(2, i => send(admin, path, ledger_lines[2 * i..2 * i + 4])))

    for i in reverse 0..2 {
      retry = send(admin, path, ledger_lines[2 * i..2 * i + 4])
      expect retry.status() == 200
      if tries[i].end is :status(200) {
        for at in 0..4 {
          expect retry.json_at("entries.{at}.place") == tries[i].json_at("entries.{at}.place")
        }
      }
    }

    expect_sound(admin, path, 100, 30, ledger_lines)
  })
}

// The power fails, and then every connection is reset while the server checks for its first admin.
test "a restart survives losing its database connection" {
  with_server(() => {
    admin = log_in("admin")
    path = new_engagement(admin, 100, 30)
    _ = simulate(
      replay: "random_fault(step, 1), random_fault(step, 2), random_fault(step, 3), order(4137370816), dice(33123553694)",
      () => tasks.map_index(2, i => send(admin, path, ledger_lines[2 * i..2 * i + 4])),
    )

    expect send(admin, path, ledger_lines).status() == 200
    expect_sound(admin, path, 100, 30, ledger_lines)
  })
}
