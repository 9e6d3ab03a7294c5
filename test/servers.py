#!/usr/bin/env python3
# Runs three real servers on one database. PROGRAM is the built program, PORT is the first of
# several free ports, and DATABASE_URL is an empty database. ENTRIES sets the size of the ledger.
import csv
import http.client
import io
import json
import os
import random
import socket
import subprocess
import time
from concurrent.futures import ThreadPoolExecutor

PORTS = [int(os.environ["PORT"]) + i for i in range(3)]
ENTRIES = int(os.environ.get("ENTRIES", 12_000))
ADMIN = {"name": "admin", "password": "the password of admin"}
INTERVAL, START = 50_000, 12_345
servers = []
token = None


def start(port, **settings):
    settings |= {"PORT": str(port), "ADMIN_NAME": ADMIN["name"], "ADMIN_PASSWORD": ADMIN["password"]}
    with open(f"{port}.log", "w") as log:
        servers.append(subprocess.Popen([os.environ["PROGRAM"]], env={**os.environ, **settings}, stderr=log))
    while servers[-1].poll() is None:
        try:
            return socket.create_connection(("127.0.0.1", port)).close()
        except ConnectionRefusedError:
            time.sleep(0.05)
    raise AssertionError(open(f"{port}.log").read())


def request(port, method, path, body=None, caller=None):
    headers = {"Content-Type": "application/json"}
    if caller or token:
        headers["Authorization"] = f"Bearer {caller or token}"
    connection = http.client.HTTPConnection("127.0.0.1", port, timeout=60)
    try:
        connection.request(method, path, None if body is None else json.dumps(body), headers)
        response = connection.getresponse()
        return response.status, response.read()
    finally:
        connection.close()


def call(port, method, path, body=None, caller=None):
    status, reply = request(port, method, path, body, caller)
    assert status in (200, 201), (method, path, status, reply)
    return json.loads(reply)


def new_auditor(name):
    login = {"name": name, "password": f"the password of {name}"}
    code = call(PORTS[0], "POST", "/auditors", {"name": name})["code"]
    assert request(PORTS[0], "POST", "/join", {"code": code, "password": login["password"]})[0] == 204
    return call(PORTS[0], "POST", "/login", login)["token"]


def new_engagement(lead=None, interval=INTERVAL, start=START):
    plan = {"name": "Payables", "interval_cents": interval, "start_cents": start}
    return "/engagements/" + call(PORTS[0], "POST", "/engagements", plan, lead)["id"]


def send(port, path, batch):
    return call(port, "POST", f"{path}/entries", {"entries": batch})["entries"]


def outcome(status, body):
    return json.loads(body)["code"] if status == 409 else status


def record(port, path, findings, caller=None):
    return outcome(*request(port, "POST", f"{path}/findings", {"findings": findings}, caller))


def close(port, path, total):
    return outcome(*request(port, "POST", f"{path}/close", {"control_total_cents": total}))


def figures(port, path):
    reply = call(port, "GET", f"{path}/evaluation?confidence=95&tolerable_cents=0")
    return [reply[f"{name}_cents"] for name in ["found", "projected", "upper_limit", "understated"]]


def read_all(path):
    page = call(PORTS[0], "GET", path)
    items = page["items"]
    while page.get("next"):
        page = call(PORTS[1], "GET", f"{path}?after={page['next']}")
        items += page["items"]
    return items


def read_entries(path):
    return read_all(f"{path}/entries")


def download(port, path):
    status, body = request(port, "GET", f"{path}/selection.csv")
    assert status == 200, body
    return list(csv.DictReader(io.StringIO(body.decode("utf-8-sig"), newline="")))


def expected_places(amounts):
    """Walks through the sampling points one at a time, as SPEC.md describes them."""
    total, point = 0, START
    for position, amount in enumerate(amounts, 1):
        held = []
        while point <= total + amount:
            held.append(point)
            point += INTERVAL
        assert held or amount < INTERVAL
        yield {
            "position": position, "cents_before": total, "amount_cents": amount,
            "selected": bool(held), "points": len(held),
            "first_point": min(held, default=None), "last_point": max(held, default=None),
        }
        total += amount


def test_racing_servers():
    rng = random.Random(1)
    sizes = [0, 1, INTERVAL - 1, INTERVAL, INTERVAL + 1]
    amounts = {
        f"INV-{n}": rng.choice([rng.choice(sizes), rng.randrange(5_000), rng.randrange(3 * INTERVAL)])
        for n in range(ENTRIES)
    }
    ledger = [{"reference": reference, "amount_cents": amount} for reference, amount in amounts.items()]
    batches, at = [], 0
    while at < len(ledger):
        size = rng.choice([1, 1, 10, 200])
        batches.append(ledger[at:at + size])
        at += size

    # Each batch goes to two servers at once. The third is killed halfway, and its senders retry.
    path = new_engagement()

    def deliver(job):
        if job == len(batches):
            servers[2].kill()
        port, batch = PORTS[job % 3], batches[job // 2]
        try:
            return send(port, path, batch)
        except (ConnectionError, http.client.HTTPException):
            assert port == PORTS[2], "only the killed server may fail to answer"
            return send(PORTS[0], path, batch)

    with ThreadPoolExecutor(12) as pool:
        replies = list(pool.map(deliver, range(2 * len(batches))))
    receipts = [receipt for reply in replies for receipt in reply]

    # No other entry comes between those of a batch, and no entry is called new twice.
    for reply in replies:
        positions = [receipt["place"]["position"] for receipt in reply]
        assert positions == list(range(positions[0], positions[0] + len(reply)))
    new = [receipt["reference"] for receipt in receipts if not receipt["is_repeat"]]
    assert len(new) == len(set(new))

    entries = read_entries(path)
    order = [entry["reference"] for entry in entries]
    assert sorted(order) == sorted(amounts)
    places = list(expected_places(amounts[reference] for reference in order))
    assert [entry["place"] for entry in entries] == places
    place_of = dict(zip(order, places))
    assert all(receipt["place"] == place_of[receipt["reference"]] for receipt in receipts)

    selected = [place for place in places if place["selected"]]
    assert call(PORTS[1], "GET", path)["totals"] == {
        "entry_count": ENTRIES, "total_cents": sum(amounts.values()),
        "selected_count": len(selected), "point_count": sum(place["points"] for place in places),
    }
    columns = ["position", "amount_cents", "cents_before", "points", "first_point", "last_point"]
    sheet = download(PORTS[1], path)
    assert [[int(row[c]) for c in columns] for row in sheet] == [[p[c] for c in columns] for p in selected]

    # The same order through a single server gives the same selection.
    again = new_engagement()
    for at in range(0, ENTRIES, 1_000):
        send(PORTS[1], again, [{"reference": r, "amount_cents": amounts[r]} for r in order[at:at + 1_000]])
    assert download(PORTS[0], again) == sheet


def test_racing_for_the_lead():
    ann, rivals = new_auditor("ann"), {name: new_auditor(name) for name in ["cy", "dee"]}
    paths = [new_engagement(ann) for _ in range(30)]
    for path in paths:
        for name in rivals:
            assert request(PORTS[0], "PUT", f"{path}/team/{name}", caller=ann)[0] == 204
    assert request(PORTS[0], "POST", "/auditors/ann/disable")[0] == 204

    # Each rival names themselves on a server of their own, and sends an entry through the third.
    with ThreadPoolExecutor(4) as pool:
        for path in paths:
            named, sent = {}, []
            for port, (name, caller) in zip(PORTS, rivals.items()):
                named[name] = pool.submit(request, port, "PUT", f"{path}/lead", {"name": name}, caller)
                batch = {"entries": [{"reference": name, "amount_cents": 1}]}
                sent.append(pool.submit(request, PORTS[2], "POST", f"{path}/entries", batch, caller))
            statuses = {name: reply.result()[0] for name, reply in named.items()}
            assert sorted(statuses.values()) == [204, 403], statuses
            assert [reply.result()[0] for reply in sent] == [200, 200]

            team = call(PORTS[2], "GET", f"{path}/team", caller=rivals["cy"])["items"]
            assert [statuses[seat["name"]] for seat in team if seat["role"] == "lead"] == [204], team


def test_racing_to_close_and_correct():
    eve = new_auditor("eve")
    late = {"entries": [{"reference": "late", "amount_cents": 1}]}
    with ThreadPoolExecutor(2) as pool:
        for _ in range(30):
            path = new_engagement()
            assert request(PORTS[0], "PUT", f"{path}/team/eve")[0] == 204
            send(PORTS[0], path, [{"reference": "rent", "amount_cents": INTERVAL}])

            closing = pool.submit(close, PORTS[0], path, INTERVAL)
            sending = pool.submit(request, PORTS[1], "POST", f"{path}/entries", late, eve)
            ends = closing.result(), outcome(*sending.result())
            shown = call(PORTS[2], "GET", path)
            assert (*ends, shown["closed_by"], shown["totals"]["total_cents"]) in [
                (204, "closed", "admin", INTERVAL), ("total_differs", 200, None, INTERVAL + 1),
            ], (ends, shown)

            assert record(PORTS[2], path, [{"position": 1, "audited_cents": 0}]) == 204
            rivals = {
                cents: pool.submit(record, port, path, [{"position": 1, "revision": 2, "audited_cents": cents}], caller)
                for cents, port, caller in [(70, PORTS[0], token), (80, PORTS[1], eve)]
            }
            cents_of = {rival.result(): cents for cents, rival in rivals.items()}
            assert set(cents_of) == {204, "wrong_revision"}, cents_of
            assert [finding["audited_cents"] for finding in read_all(f"{path}/findings")] == [0, cents_of[204]]


def new_audited(amounts, findings, interval=1_000):
    """Closes a ledger whose start is 1, and records its findings."""
    path = new_engagement(interval=interval, start=1)
    entries = [{"reference": str(n), "amount_cents": amount} for n, amount in enumerate(amounts)]
    for at in range(0, len(entries), 1_000):
        send(PORTS[0], path, entries[at:at + 1_000])
    assert close(PORTS[0], path, sum(amounts)) == 204
    for at in range(0, len(findings), 1_000):
        assert record(PORTS[1], path, findings[at:at + 1_000]) == 204
    return path


def test_most_misstatements():
    findings = [{"position": 10 * n + 1, "audited_cents": 0 if n < 1_000 else 100} for n in range(2_000)]
    path = new_audited([100] * 20_000, findings)
    assert figures(PORTS[0], path) == [100_000, 1_000_000, 1_053_610, 0]
    assert record(PORTS[1], path, [{**findings[-1], "audited_cents": 0, "revision": 2}]) == 204
    reply = request(PORTS[0], "GET", f"{path}/evaluation?confidence=95&tolerable_cents=0")
    assert outcome(*reply) == "too_many_misstatements"


def test_trivial_misstatements():
    audited = [99] * 1_500 + [0] * 10 + [100] * 490
    findings = [{"position": 10 * n + 1, "audited_cents": cents} for n, cents in enumerate(audited)]
    evaluation = new_audited([100] * 20_000, findings) + "/evaluation?confidence=95&tolerable_cents=0"
    assert outcome(*request(PORTS[0], "GET", evaluation)) == "too_many_misstatements"
    assert call(PORTS[0], "GET", f"{evaluation}&trivial_cents=1") == {
        "found_cents": 2_500, "projected_cents": 10_000, "upper_limit_cents": 25_000,
        "understated_cents": 0, "trivial_count": 1_500, "is_acceptable": False,
    }


def test_wholly_false_ledger():
    findings = [{"position": 200 * n + 1, "audited_cents": 0} for n in range(100)]
    path = new_audited([500] * 20_000, findings, interval=100_000)

    def evaluation():
        query = "confidence=95&tolerable_cents=300000&trivial_cents=500"
        return list(call(PORTS[0], "GET", f"{path}/evaluation?{query}").values())

    assert evaluation() == [50_000, 50_000, 10_000_000, 0, 100, False]
    corrections = [{**finding, "audited_cents": 500, "revision": 2} for finding in findings[3:]]
    assert record(PORTS[1], path, corrections) == 204
    assert evaluation() == [1_500, 1_500, 300_000, 0, 3, True]
    assert record(PORTS[1], path, [{**findings[3], "audited_cents": 499, "revision": 3}]) == 204
    assert evaluation() == [1_501, 1_501, 300_200, 0, 4, False]


def test_evaluating_during_corrections():
    # Every entry is selected, and overstated by a cent. Each batch then moves a cent between the
    # first and the last, which the server reads many batches apart.
    findings = [{"position": n + 1, "audited_cents": 999} for n in range(ENTRIES)]
    path = new_audited([1_000] * ENTRIES, findings)
    with ThreadPoolExecutor(8) as pool:
        evaluations = [pool.submit(figures, PORTS[0], path) for _ in range(24)]
        revision = 1
        while not all(evaluation.done() for evaluation in evaluations):
            revision += 1
            pair = [(1, 998 + revision % 2), (ENTRIES, 1_000 - revision % 2)]
            batch = [{"position": at, "audited_cents": cents, "revision": revision} for at, cents in pair]
            assert record(PORTS[1], path, batch) == 204
    assert all(evaluation.result() == [ENTRIES, ENTRIES, ENTRIES, 0] for evaluation in evaluations)


def test_largest_batch():
    # JSON takes six bytes for each of these characters.
    batch = [
        {"reference": str(n).ljust(200, "\x01"), "amount_cents": INTERVAL, "description": "\x01" * 1_000}
        for n in range(1_001)
    ]
    path = new_engagement()
    assert request(PORTS[0], "POST", f"{path}/entries", {"entries": batch})[0] == 400
    assert not any(receipt["is_repeat"] for receipt in send(PORTS[0], path, batch[:1_000]))
    assert all(receipt["is_repeat"] for receipt in send(PORTS[1], path, batch[:1_000]))
    assert len(read_entries(path)) == len(download(PORTS[0], path)) == 1_000

    note = "\x01" * 1_000
    findings = [{"position": n + 1, "audited_cents": 2**63 - 1, "note": note} for n in range(1_001)]
    assert record(PORTS[0], path, findings) == 400
    assert record(PORTS[0], path, findings[:1_000]) == record(PORTS[1], path, findings[:1_000]) == 204
    listed = read_all(f"{path}/findings")
    assert [finding["note"] for finding in listed] == [note] * 1_000
    assert [entry["finding"] for entry in read_all(f"{path}/selection")] == listed


if __name__ == "__main__":
    try:
        for port in PORTS:
            start(port)
        token = call(PORTS[0], "POST", "/login", ADMIN)["token"]
        for test in [
            test_largest_batch, test_most_misstatements, test_trivial_misstatements,
            test_wholly_false_ledger, test_evaluating_during_corrections, test_racing_to_close_and_correct,
            test_racing_for_the_lead, test_racing_servers,
        ]:
            began = time.monotonic()
            test()
            print(f"{test.__name__} passed in {time.monotonic() - began:.1f} s")
    finally:
        for server in servers:
            server.kill()
            server.wait()
