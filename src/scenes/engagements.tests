// Creating an engagement, and choosing its start.
import json
import keys { KeyChecks }
import server/scenarios { Reply, TestClient, anonymous }
import /src/main { database_keys, with_server }
import ./accounts { new_auditor }

with scenarios, Keys, KeyChecks = database_keys()

pub fn try_create(lead: TestClient, interval: Int, start: Int, name: Str = "Payables") -> Reply {
  plan = json.object().text("name", name).int("interval_cents", interval).int("start_cents", start)
  lead.post("/engagements", plan.finish())
}

// Returns the new engagement's path.
pub fn new_engagement(lead: TestClient, interval: Int, start: Int, name: Str = "Payables") -> Text {
  "/engagements/{try_create(lead, interval, start, name).text_at("id")}"
}

test "an engagement records its plan and who set it, and is hidden from other auditors" {
  with_server(() => {
    (ann, bo) = (new_auditor("ann"), new_auditor("bo"))
    path = new_engagement(ann, 100, 30)

    shown = ann.get(path)
    expect shown.json_at("plan") == `{"interval_cents":100,"start_cents":30}`
    expect shown.text_at("set_by") == "ann" and shown.text_at("set_at").starts_with("2027-03-01")
    expect shown.json_at("start_was_drawn") == "false"
    expect ann.get("/engagements").json_at("items") == "[{shown.body}]"

    expect bo.get(path).status() == 404 and anonymous().get(path).status() == 401
    expect bo.get("/engagements").int_at("items.size") == 0
  })
}

test "an engagement's name has 1 to 200 characters" {
  with_server(() => {
    ann = new_auditor("ann")
    expect try_create(ann, 100, 30, "").status() == 400
    expect try_create(ann, 100, 30, "é".repeat(201)).status() == 400
    for name in ["é".repeat(1), "é".repeat(200)] {
      expect try_create(ann, 100, 30, name).text_at("name") == name
    }
  })
}

test "the start has to be from 1 to the interval" {
  with_server(() => {
    ann = new_auditor("ann")
    for (interval, start) in [(100, 0), (100, 101), (100, -1), (0, 0), (0, 1), (-5, 1)] {
      expect try_create(ann, interval, start).status() == 400
    }

    for (interval, start) in [(100, 1), (100, 100), (1, 1)] {
      expect try_create(ann, interval, start).status() == 201
    }
  })
}

test "a start that's left out is drawn from the whole interval" {
  with_server(() => {
    ann = new_auditor("ann")
    var starts = Set<Int>()
    for _ in 0..40 {
      created = ann.post("/engagements", `{"name": "Payables", "interval_cents": 3}`)
      expect created.json_at("start_was_drawn") == "true"
      starts.add(created.int_at("plan.start_cents"))
    }

    expect starts.keys().sorted() == [1, 2, 3]
  })
}

test "drawn starts are spread evenly over a large interval" {
  with_server(() => {
    ann = new_auditor("ann")
    for interval in [1_000_000, Int.max_value()] {
      body = json.object().text("name", "Payables").int("interval_cents", interval).finish()
      starts = List.filled_by(100, _ => ann.post("/engagements", body).int_at("plan.start_cents"))

      // Each quarter should get 25, and a fair draw misses by over 15 about once in 3,000 times.
      for quarter in 0..4 {
        expect 10 <= starts.count(cents => (cents - 1) / interval.ceil_div(4) == quarter) <= 40
      }
    }
  })
}

test "a retry under the same key doesn't draw another start" {
  with_server(() => {
    ann = new_auditor("ann").with_header("idempotency-key", "k")
    body = `{"name": "Payables", "interval_cents": 1000000}`
    first = ann.post("/engagements", body)
    expect first.status() == 201 and ann.post("/engagements", body).body == first.body
    expect ann.get("/engagements").int_at("items.size") == 1
  })
}
