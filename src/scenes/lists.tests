// The lists of entries and of the selection, and the size of any list's pages.
import keys { KeyChecks }
import server/scenarios { Reply }
import /src/main { database_keys, with_server }
import ./accounts { new_auditor }
import ./closing { new_payables }
import ./engagements { new_engagement }
import ./entries { send, send_amounts }
import ./evaluation { new_badly_misstated }
import ./findings { audited, finding_at, record }
import ./replies { outcome }
import ./teams { Audit, new_teammate }

with scenarios, Keys, KeyChecks = database_keys()

pub fn references_in(page: Reply) -> List<Text> {
  List.filled_by(page.int_at("items.size"), i => page.text_at("items.{i}.reference"))
}

test "entries and the selection are listed in the order they were placed, a page at a time" {
  with_server(() => {
    ann = new_auditor("ann")
    path = new_engagement(ann, 100, 30)
    _ = send(ann, path, [("z", 30), ("y", 99)])
    placed = send(new_teammate(ann, path, "bo"), path, [("x", 250), ("w", 0), ("v", 51)])
    _ = send(ann, new_engagement(ann, 100, 30), [("elsewhere", 500)])
    expect references_in(ann.get("{path}/entries")) == ["z", "y", "x", "w", "v"]

    first = ann.get("{path}/selection?limit=2")
    expect references_in(first) == ["z", "x"]
    expect first.json_at("items.1.place") == placed.json_at("entries.0.place")
    expect first.text_at("items.0.added_by") == "ann" and first.text_at("items.1.added_by") == "bo"
    expect references_in(ann.get("{path}/selection?after={first.text_at("next")}")) == ["v"]
  })
}

test "the lists show each entry's latest finding, and the download shows none" {
  with_server(() => {
    Audit { ann, cy, path, .. } = new_payables()
    download = ann.get("{path}/selection.csv").body
    expect record(cy, path, [audited(1, 1_150_000), audited(10, 50_000)]).status() == 204
    expect record(ann, path, [audited(10, 100_000, 2)]).status() == 204
    expect record(cy, path, [audited(10, 50_000)]).status() == 204
    expect outcome(record(cy, path, [audited(5, 1), audited(6, 1)]))
      == "409 not_selected at findings[1].position"

    other = new_engagement(ann, 1, 1)
    send_amounts(ann, other, [1, 1, 1, 1, 1])
    expect record(ann, other, [audited(5, 1)]).status() == 204

    entries = ann.get("{path}/entries")
    expect finding_at(entries, "items.0.finding") == "1.1 cy 1150000"
    expect entries.json_at("items.9.finding") == ann.get("{path}/findings").json_at("items.2")
    for i in 1..9 { expect entries.json_at("items.{i}.finding") == "null" }

    first = ann.get("{path}/selection?limit=2")
    expect first.json_at("items") == "[{entries.json_at("items.0")},{entries.json_at("items.4")}]"
    next = ann.get("{path}/selection?after={first.text_at("next")}")
    expect finding_at(next, "items.0.finding") == "10.2 ann 100000"
    expect ann.get("{path}/selection.csv").body == download
  })
}

test "a page has up to 1,000 items, or 100 engagements" {
  set_time_limit(2m)
  with_server(() => {
    ann = new_auditor("ann")
    path = new_badly_misstated(ann)
    for list in ["entries", "selection", "findings"] {
      expect ann.get("{path}/{list}").int_at("items.size") == 1_000
      for limit in [0, 1_001] {
        expect outcome(ann.get("{path}/{list}?limit={limit}")) == "400 at limit"
      }
    }

    expect ann.get("/engagements?limit=100").status() == 200
    expect outcome(ann.get("/engagements?limit=101")) == "400 at limit"
  })
}
