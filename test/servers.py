#!/usr/bin/env python3
# Runs three real servers on one database. PROGRAM is the built program, PORT is the first of
# several free ports, and DATABASE_URL is an empty database. ENTRIES sets the size of the ledger.
import csv
import http.client
import io
import json
import os
import random
import socket
import subprocess
import time
from concurrent.futures import ThreadPoolExecutor

PORTS = [int(os.environ["PORT"]) + i for i in range(3)]
ENTRIES = int(os.environ.get("ENTRIES", 12_000))
ADMIN = {"name": "admin", "password": "the password of admin"}
INTERVAL, START = 50_000, 12_345
servers = []
token = None


def start(port):
    settings = {"PORT": str(port), "ADMIN_NAME": ADMIN["name"], "ADMIN_PASSWORD": ADMIN["password"]}
    with open(f"{port}.log", "w") as log:
        servers.append(subprocess.Popen([os.environ["PROGRAM"]], env={**os.environ, **settings}, stderr=log))
    while servers[-1].poll() is None:
        try:
            return socket.create_connection(("127.0.0.1", port)).close()
        except ConnectionRefusedError:
            time.sleep(0.05)
    raise AssertionError(open(f"{port}.log").read())


def request(port, method, path, body=None, caller=None):
    headers = {"Content-Type": "application/json"}
    if caller or token:
        headers["Authorization"] = f"Bearer {caller or token}"
    connection = http.client.HTTPConnection("127.0.0.1", port, timeout=60)
    try:
        connection.request(method, path, None if body is None else json.dumps(body), headers)
        response = connection.getresponse()
        return response.status, response.read()
    finally:
        connection.close()


def call(port, method, path, body=None, caller=None):
    status, reply = request(port, method, path, body, caller)
    assert status in (200, 201), (method, path, status, reply)
    return json.loads(reply)


def new_auditor(name):
    login = {"name": name, "password": f"the password of {name}"}
    code = call(PORTS[0], "POST", "/auditors", {"name": name})["code"]
    assert request(PORTS[0], "POST", "/join", {"code": code, "password": login["password"]})[0] == 204
    return call(PORTS[0], "POST", "/login", login)["token"]


def new_engagement(lead=None):
    plan = {"name": "Payables", "interval_cents": INTERVAL, "start_cents": START}
    return "/engagements/" + call(PORTS[0], "POST", "/engagements", plan, lead)["id"]


def send(port, path, batch):
    return call(port, "POST", f"{path}/entries", {"entries": batch})["entries"]


def read_entries(path):
    page = call(PORTS[0], "GET", f"{path}/entries")
    entries = page["items"]
    while page.get("next"):
        page = call(PORTS[1], "GET", f"{path}/entries?after={page['next']}")
        entries += page["items"]
    return entries


def download(port, path):
    status, body = request(port, "GET", f"{path}/selection.csv")
    assert status == 200, body
    return list(csv.DictReader(io.StringIO(body.decode("utf-8-sig"), newline="")))


def expected_places(amounts):
    """Walks through the sampling points one at a time, as SPEC.md describes them."""
    total, point = 0, START
    for position, amount in enumerate(amounts, 1):
        held = []
        while point <= total + amount:
            held.append(point)
            point += INTERVAL
        assert held or amount < INTERVAL
        yield {
            "position": position, "cents_before": total, "amount_cents": amount,
            "selected": bool(held), "points": len(held),
            "first_point": min(held, default=None), "last_point": max(held, default=None),
        }
        total += amount


def test_racing_servers():
    rng = random.Random(1)
    sizes = [0, 1, INTERVAL - 1, INTERVAL, INTERVAL + 1]
    amounts = {
        f"INV-{n}": rng.choice([rng.choice(sizes), rng.randrange(5_000), rng.randrange(3 * INTERVAL)])
        for n in range(ENTRIES)
    }
    ledger = [{"reference": reference, "amount_cents": amount} for reference, amount in amounts.items()]
    batches, at = [], 0
    while at < len(ledger):
        size = rng.choice([1, 1, 10, 200])
        batches.append(ledger[at:at + size])
        at += size

    # Each batch goes to two servers at once. The third is killed halfway, and its senders retry.
    path = new_engagement()

    def deliver(job):
        if job == len(batches):
            servers[2].kill()
        port, batch = PORTS[job % 3], batches[job // 2]
        try:
            return send(port, path, batch)
        except (ConnectionError, http.client.HTTPException):
            assert port == PORTS[2], "only the killed server may fail to answer"
            return send(PORTS[0], path, batch)

    with ThreadPoolExecutor(12) as pool:
        replies = list(pool.map(deliver, range(2 * len(batches))))
    receipts = [receipt for reply in replies for receipt in reply]

    # No other entry comes between those of a batch, and no entry is called new twice.
    for reply in replies:
        positions = [receipt["place"]["position"] for receipt in reply]
        assert positions == list(range(positions[0], positions[0] + len(reply)))
    new = [receipt["reference"] for receipt in receipts if not receipt["is_repeat"]]
    assert len(new) == len(set(new))

    entries = read_entries(path)
    order = [entry["reference"] for entry in entries]
    assert sorted(order) == sorted(amounts)
    places = list(expected_places(amounts[reference] for reference in order))
    assert [entry["place"] for entry in entries] == places
    place_of = dict(zip(order, places))
    assert all(receipt["place"] == place_of[receipt["reference"]] for receipt in receipts)

    selected = [place for place in places if place["selected"]]
    assert call(PORTS[1], "GET", path)["totals"] == {
        "entry_count": ENTRIES, "total_cents": sum(amounts.values()),
        "selected_count": len(selected), "point_count": sum(place["points"] for place in places),
    }
    columns = ["position", "amount_cents", "cents_before", "points", "first_point", "last_point"]
    sheet = download(PORTS[1], path)
    assert [[int(row[c]) for c in columns] for row in sheet] == [[p[c] for c in columns] for p in selected]

    # The same order through a single server gives the same selection.
    again = new_engagement()
    for at in range(0, ENTRIES, 1_000):
        send(PORTS[1], again, [{"reference": r, "amount_cents": amounts[r]} for r in order[at:at + 1_000]])
    assert download(PORTS[0], again) == sheet


def test_racing_for_the_lead():
    ann, rivals = new_auditor("ann"), {name: new_auditor(name) for name in ["cy", "dee"]}
    paths = [new_engagement(ann) for _ in range(30)]
    for path in paths:
        for name in rivals:
            assert request(PORTS[0], "PUT", f"{path}/team/{name}", caller=ann)[0] == 204
    assert request(PORTS[0], "POST", "/auditors/ann/disable")[0] == 204

    # Each rival names themselves on a server of their own, and sends an entry through the third.
    with ThreadPoolExecutor(4) as pool:
        for path in paths:
            named, sent = {}, []
            for port, (name, caller) in zip(PORTS, rivals.items()):
                named[name] = pool.submit(request, port, "PUT", f"{path}/lead", {"name": name}, caller)
                batch = {"entries": [{"reference": name, "amount_cents": 1}]}
                sent.append(pool.submit(request, PORTS[2], "POST", f"{path}/entries", batch, caller))
            statuses = {name: reply.result()[0] for name, reply in named.items()}
            assert sorted(statuses.values()) == [204, 403], statuses
            assert [reply.result()[0] for reply in sent] == [200, 200]

            team = call(PORTS[2], "GET", f"{path}/team", caller=rivals["cy"])["items"]
            assert [statuses[seat["name"]] for seat in team if seat["role"] == "lead"] == [204], team


def test_largest_batch():
    # JSON takes six bytes for each of these characters.
    batch = [
        {"reference": str(n).ljust(200, "\x01"), "amount_cents": INTERVAL, "description": "\x01" * 1_000}
        for n in range(1_001)
    ]
    path = new_engagement()
    assert request(PORTS[0], "POST", f"{path}/entries", {"entries": batch})[0] == 400
    assert not any(receipt["is_repeat"] for receipt in send(PORTS[0], path, batch[:1_000]))
    assert all(receipt["is_repeat"] for receipt in send(PORTS[1], path, batch[:1_000]))
    assert len(read_entries(path)) == len(download(PORTS[0], path)) == 1_000


try:
    for port in PORTS:
        start(port)
    token = call(PORTS[0], "POST", "/login", ADMIN)["token"]
    for test in [test_largest_batch, test_racing_for_the_lead, test_racing_servers]:
        began = time.monotonic()
        test()
        print(f"{test.__name__} passed in {time.monotonic() - began:.1f} s")
finally:
    for server in servers:
        server.kill()
        server.wait()
