#!/usr/bin/env python3
# Runs three real servers on one empty database. ENTRIES sets the size of the ledger.
import csv
import http.client
import io
import os
import random
import time
from concurrent.futures import ThreadPoolExecutor

from service import FIRST_PORT, Server, log_in

PORTS = [FIRST_PORT + i for i in range(3)]
ENTRIES = int(os.environ.get("ENTRIES", 12_000))
INTERVAL, START = 50_000, 12_345


def sheet_of(client, path):
    return list(csv.DictReader(io.StringIO(client.download(path).decode("utf-8-sig"), newline="")))


def expected_places(amounts):
    """Walks through the sampling points one at a time, as SPEC.md describes them."""
    total, point = 0, START
    for position, amount in enumerate(amounts, 1):
        held = []
        while point <= total + amount:
            held.append(point)
            point += INTERVAL
        assert held or amount < INTERVAL
        yield {
            "position": position, "cents_before": total, "amount_cents": amount,
            "selected": bool(held), "points": len(held),
            "first_point": min(held, default=None), "last_point": max(held, default=None),
        }
        total += amount


def test_racing_servers(admin, third_server):
    rng = random.Random(1)
    sizes = [0, 1, INTERVAL - 1, INTERVAL, INTERVAL + 1]
    amounts = {
        f"INV-{n}": rng.choice([rng.choice(sizes), rng.randrange(5_000), rng.randrange(3 * INTERVAL)])
        for n in range(ENTRIES)
    }
    ledger = [{"reference": reference, "amount_cents": amount} for reference, amount in amounts.items()]
    batches, at = [], 0
    while at < len(ledger):
        size = rng.choice([1, 1, 10, 200])
        batches.append(ledger[at:at + size])
        at += size

    # Each batch goes to two servers at once. The third is killed halfway, and its senders retry.
    path = admin.new_engagement(INTERVAL, START)

    def deliver(job):
        if job == len(batches):
            third_server.kill()
        port, batch = PORTS[job % 3], batches[job // 2]
        try:
            return admin.on(port).send(path, batch)
        except (ConnectionError, http.client.HTTPException):
            assert port == PORTS[2], "only the killed server may fail to answer"
            return admin.send(path, batch)

    with ThreadPoolExecutor(12) as pool:
        replies = list(pool.map(deliver, range(2 * len(batches))))
    receipts = [receipt for reply in replies for receipt in reply]

    # No other entry comes between those of a batch, and no entry is called new twice.
    for reply in replies:
        positions = [receipt["place"]["position"] for receipt in reply]
        assert positions == list(range(positions[0], positions[0] + len(reply)))
    new = [receipt["reference"] for receipt in receipts if not receipt["is_repeat"]]
    assert len(new) == len(set(new))

    entries = list(admin.items(f"{path}/entries", continue_on=PORTS[1]))
    order = [entry["reference"] for entry in entries]
    assert sorted(order) == sorted(amounts)
    places = list(expected_places(amounts[reference] for reference in order))
    assert [entry["place"] for entry in entries] == places
    place_of = dict(zip(order, places))
    assert all(receipt["place"] == place_of[receipt["reference"]] for receipt in receipts)

    selected = [place for place in places if place["selected"]]
    assert admin.on(PORTS[1]).get(path)["totals"] == {
        "entry_count": ENTRIES, "total_cents": sum(amounts.values()),
        "selected_count": len(selected), "point_count": sum(place["points"] for place in places),
    }
    columns = ["position", "amount_cents", "cents_before", "points", "first_point", "last_point"]
    sheet = sheet_of(admin.on(PORTS[1]), path)
    assert [[int(row[c]) for c in columns] for row in sheet] == [[p[c] for c in columns] for p in selected]

    # The same order through a single server gives the same selection.
    again = admin.new_engagement(INTERVAL, START)
    admin.on(PORTS[1]).send(again, [{"reference": r, "amount_cents": amounts[r]} for r in order])
    assert sheet_of(admin, again) == sheet


def test_racing_for_the_lead(admin):
    ann, rivals = admin.new_auditor("ann"), {name: admin.new_auditor(name) for name in ["cy", "dee"]}
    paths = [ann.new_engagement(INTERVAL, START) for _ in range(30)]
    for path in paths:
        for name in rivals:
            ann.expect(204, "PUT", f"{path}/team/{name}")
    admin.expect(204, "POST", "/auditors/ann/disable")

    # Each rival names themselves on a server of their own, and sends an entry through the third.
    with ThreadPoolExecutor(4) as pool:
        for path in paths:
            named, sent = {}, []
            for port, (name, rival) in zip(PORTS, rivals.items()):
                named[name] = pool.submit(rival.on(port).outcome, "PUT", f"{path}/lead", {"name": name})
                batch = {"entries": [{"reference": name, "amount_cents": 1}]}
                sent.append(pool.submit(rival.on(PORTS[2]).outcome, "POST", f"{path}/entries", batch))
            statuses = {name: reply.result() for name, reply in named.items()}
            assert sorted(statuses.values()) == [204, 403], statuses
            assert [reply.result() for reply in sent] == [200, 200]

            team = rivals["cy"].on(PORTS[2]).get(f"{path}/team")["items"]
            assert [statuses[seat["name"]] for seat in team if seat["role"] == "lead"] == [204], team


def test_racing_to_close_and_correct(admin):
    eve = admin.new_auditor("eve").on(PORTS[1])
    late = {"entries": [{"reference": "late", "amount_cents": 1}]}
    with ThreadPoolExecutor(2) as pool:
        for _ in range(30):
            path = admin.new_engagement(INTERVAL, START)
            admin.expect(204, "PUT", f"{path}/team/eve")
            admin.send(path, [{"reference": "rent", "amount_cents": INTERVAL}])

            closing = pool.submit(admin.close, path, INTERVAL)
            sending = pool.submit(eve.outcome, "POST", f"{path}/entries", late)
            ends = closing.result(), sending.result()
            shown = admin.on(PORTS[2]).get(path)
            assert (*ends, shown["closed_by"], shown["totals"]["total_cents"]) in [
                (204, "closed", "admin", INTERVAL), ("total_differs", 200, None, INTERVAL + 1),
            ], (ends, shown)

            admin.on(PORTS[2]).record(path, [{"position": 1, "audited_cents": 0}])
            rivals = {}
            for cents, caller in [(70, admin), (80, eve)]:
                correction = {"findings": [{"position": 1, "revision": 2, "audited_cents": cents}]}
                rivals[cents] = pool.submit(caller.outcome, "POST", f"{path}/findings", correction)
            cents_of = {rival.result(): cents for cents, rival in rivals.items()}
            assert set(cents_of) == {204, "wrong_revision"}, cents_of
            assert [finding["audited_cents"] for finding in admin.items(f"{path}/findings")] == [0, cents_of[204]]


def new_audited(lead, amounts, findings, interval=1_000):
    """Closes a ledger whose start is 1, and records its findings through another server."""
    path = lead.new_engagement(interval, start=1)
    lead.send(path, [{"reference": str(n), "amount_cents": amount} for n, amount in enumerate(amounts)])
    assert lead.close(path, sum(amounts)) == 204
    lead.on(PORTS[1]).record(path, findings)
    return path


def figures(client, path):
    reply = client.get(f"{path}/evaluation?confidence=95&tolerable_cents=0")
    return [reply[f"{name}_cents"] for name in ["found", "projected", "upper_limit", "understated"]]


def test_most_misstatements(admin):
    findings = [{"position": 10 * n + 1, "audited_cents": 0 if n < 1_000 else 100} for n in range(2_000)]
    path = new_audited(admin, [100] * 20_000, findings)
    assert figures(admin, path) == [100_000, 1_000_000, 1_053_610, 0]
    admin.on(PORTS[1]).record(path, [{**findings[-1], "audited_cents": 0, "revision": 2}])
    assert admin.outcome("GET", f"{path}/evaluation?confidence=95&tolerable_cents=0") == "too_many_misstatements"


def test_trivial_misstatements(admin):
    audited = [99] * 1_500 + [0] * 10 + [100] * 490
    findings = [{"position": 10 * n + 1, "audited_cents": cents} for n, cents in enumerate(audited)]
    evaluation = new_audited(admin, [100] * 20_000, findings) + "/evaluation?confidence=95&tolerable_cents=0"
    assert admin.outcome("GET", evaluation) == "too_many_misstatements"
    assert admin.get(f"{evaluation}&trivial_cents=1") == {
        "found_cents": 2_500, "projected_cents": 10_000, "upper_limit_cents": 25_000,
        "understated_cents": 0, "trivial_count": 1_500, "is_acceptable": False,
    }


def test_wholly_false_ledger(admin):
    findings = [{"position": 200 * n + 1, "audited_cents": 0} for n in range(100)]
    path = new_audited(admin, [500] * 20_000, findings, interval=100_000)

    def evaluation():
        query = "confidence=95&tolerable_cents=300000&trivial_cents=500"
        return list(admin.get(f"{path}/evaluation?{query}").values())

    assert evaluation() == [50_000, 50_000, 10_000_000, 0, 100, False]
    corrections = [{**finding, "audited_cents": 500, "revision": 2} for finding in findings[3:]]
    admin.on(PORTS[1]).record(path, corrections)
    assert evaluation() == [1_500, 1_500, 300_000, 0, 3, True]
    admin.on(PORTS[1]).record(path, [{**findings[3], "audited_cents": 499, "revision": 3}])
    assert evaluation() == [1_501, 1_501, 300_200, 0, 4, False]


def test_evaluating_during_corrections(admin):
    # Every entry is selected, and overstated by a cent. Each batch then moves a cent between the
    # first and the last, which the server reads many batches apart.
    findings = [{"position": n + 1, "audited_cents": 999} for n in range(ENTRIES)]
    path = new_audited(admin, [1_000] * ENTRIES, findings)
    with ThreadPoolExecutor(8) as pool:
        evaluations = [pool.submit(figures, admin, path) for _ in range(24)]
        revision = 1
        while not all(evaluation.done() for evaluation in evaluations):
            revision += 1
            pair = [(1, 998 + revision % 2), (ENTRIES, 1_000 - revision % 2)]
            batch = [{"position": at, "audited_cents": cents, "revision": revision} for at, cents in pair]
            admin.on(PORTS[1]).record(path, batch)
    assert all(evaluation.result() == [ENTRIES, ENTRIES, ENTRIES, 0] for evaluation in evaluations)


def test_largest_batch(admin):
    # JSON takes six bytes for each of these characters.
    batch = [
        {"reference": str(n).ljust(200, "\x01"), "amount_cents": INTERVAL, "description": "\x01" * 1_000}
        for n in range(1_001)
    ]
    path = admin.new_engagement(INTERVAL, START)
    admin.expect(400, "POST", f"{path}/entries", {"entries": batch})
    assert not any(receipt["is_repeat"] for receipt in admin.send(path, batch[:1_000]))
    assert all(receipt["is_repeat"] for receipt in admin.on(PORTS[1]).send(path, batch[:1_000]))
    assert len(list(admin.items(f"{path}/entries"))) == len(sheet_of(admin, path)) == 1_000

    note = "\x01" * 1_000
    findings = [{"position": n + 1, "audited_cents": 2**63 - 1, "note": note} for n in range(1_001)]
    admin.expect(400, "POST", f"{path}/findings", {"findings": findings})
    for port in PORTS[:2]:
        admin.on(port).record(path, findings[:1_000])
    listed = list(admin.items(f"{path}/findings"))
    assert [finding["note"] for finding in listed] == [note] * 1_000
    assert [entry["finding"] for entry in admin.items(f"{path}/selection")] == listed


def test_largest_bodies(admin):
    path = admin.new_engagement(INTERVAL, START)
    for route, body, limit, status in [
        ("entries", b'{"entries": []}', 8_000_000, 200),
        ("findings", b'{"findings": []}', 8_000_000, 204),
        ("close", b'{"control_total_cents": 0}', 65_536, 204),
    ]:
        admin.expect(413, "POST", f"{path}/{route}", body.ljust(limit + 1))
        admin.expect(status, "POST", f"{path}/{route}", body.ljust(limit))


def run(test, *arguments):
    began = time.monotonic()
    test(*arguments)
    print(f"{test.__name__} passed in {time.monotonic() - began:.1f} s")


def main():
    with Server(PORTS[0]), Server(PORTS[1]), Server(PORTS[2]) as third_server:
        admin = log_in("admin")
        for test in [
            test_largest_batch, test_largest_bodies, test_most_misstatements, test_trivial_misstatements,
            test_wholly_false_ledger, test_evaluating_during_corrections, test_racing_to_close_and_correct,
            test_racing_for_the_lead,
        ]:
            run(test, admin)
        run(test_racing_servers, admin, third_server)  # This comes last, since it kills that server.


main()
