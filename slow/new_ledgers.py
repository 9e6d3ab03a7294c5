#!/usr/bin/env python3
# Times sending and reading a new ledger, after millions of earlier entries. Run it after
# `stet build`, as `kit/bin/with-database slow/new_ledgers.py`. Arguments name the tests to run.
import os
import pathlib
import sys
import tempfile
import time
from concurrent.futures import ThreadPoolExecutor

PROJECT = pathlib.Path(__file__).resolve().parent.parent
os.environ.setdefault("PROGRAM", str(PROJECT / "tmp/main"))
os.environ.setdefault("PORT", "8080")
sys.path.append(str(PROJECT / "test"))
from firm import Firm, Ledger, invoices
from service import batches


def seconds(work, *arguments):
    began = time.monotonic()
    work(*arguments)
    return time.monotonic() - began


def expect_within_twice(name, taken, usual):
    print(f"{name}: {taken:.1f} s, against {usual:.1f} s", flush=True)
    assert taken <= 2 * usual, name


def send_in_turn(firm, path, numbers, give_up=float("inf")):
    began = time.monotonic()
    for batch in batches(numbers):
        firm.admin.send(path, invoices(batch))
        assert time.monotonic() - began <= give_up, f"only {batch.stop} entries in {give_up:.0f} s"


def send_at_once(firm, path, numbers):
    with ThreadPoolExecutor(8) as pool:
        list(pool.map(lambda batch: firm.admin.send(path, invoices(batch)), batches(numbers)))


def test_sending():
    with Firm() as firm:
        usual = seconds(send_in_turn, firm, firm.new_engagement(), range(150_000))
    with Firm() as firm:
        firm.add_history([Ledger(400_000)] * 4)
        path = firm.new_engagement()
        in_turn = seconds(send_in_turn, firm, path, range(150_000), 2 * usual)
        expect_within_twice("150 batches", in_turn, usual)
        at_once = seconds(send_at_once, firm, path, range(150_000, 158_000))
        expect_within_twice("eight at once", at_once, in_turn / 150 * 8)
        assert firm.admin.get(path)["totals"]["total_cents"] == 158_000_000


def history(interval):
    return [Ledger(400_000, interval)] * 8 + [Ledger(300, interval)] * 20


def test_paging():
    def read(name, count):
        assert firm.count_items(f"{path}/{name}") == count

    lists = [("entries", 250_000), ("selection", 25_000)]
    with Firm() as firm:
        firm.add_history(history(10_000))
        path = firm.new_engagement()
        send_in_turn(firm, path, range(250_000))
        as_found = [seconds(read, *listed) for listed in lists]
        firm.analyze()
        for listed, taken in zip(lists, as_found):
            expect_within_twice(f"pages of {listed[0]}", taken, seconds(read, *listed))


def test_downloading():
    def download():
        assert firm.count_downloaded(path) == 150_000

    for earlier in [history(1_000), []]:
        with Firm() as firm:
            if earlier:
                firm.add_history(earlier)
            path = firm.new_engagement(1_000)
            send_in_turn(firm, path, range(150_000))
            slowest = max(seconds(download) for _ in range(3))
            firm.analyze()
            quickest = min(seconds(download) for _ in range(3))
            expect_within_twice(f"a download after {len(earlier)} ledgers", slowest, quickest)


with tempfile.TemporaryDirectory() as logs:
    os.chdir(logs)
    for name in sys.argv[1:] or ["test_sending", "test_paging", "test_downloading"]:
        globals()[name]()
