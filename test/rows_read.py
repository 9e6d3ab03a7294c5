#!/usr/bin/env python3
# Takes a new ledger from its first batch to its evaluation, after each of many histories, and
# counts the rows that Postgres reads for it. Unlike a time, that shows in a small ledger whether a
# statement reads more than it needs, and it doesn't depend on the machine.
import json
import random

from firm import Firm, Ledger, invoices

# There are enough batches and pages that reading on to the end for each of them would show.
SIZE, BATCH = 4_000, 200


def histories():
    yield []
    yield [Ledger(1)] * 80
    yield [Ledger(30, audited=True)] * 2
    yield [Ledger(5_000)] * 4

    # Long references make their index a level deeper than the others.
    rng = random.Random(1)
    for _ in range(4):
        history = []
        for count, size in [(rng.choice([1, 8]), rng.randrange(1, 5_000)), (rng.randrange(30), 30)]:
            interval, prefix = rng.choice([1_000, 10_000]), "x" * rng.choice([4, 190])
            history += [Ledger(size, interval, prefix, audited=rng.random() < 0.5)] * count
        yield history


def audit(firm, size, interval):
    """Uses each route that reads entries or findings, and returns how many entries are selected."""
    path = firm.new_engagement(interval)
    firm.admin.send(path, invoices(range(size)), BATCH)
    assert firm.admin.close(path, size * 1_000) == 204

    selected = range(1, size + 1, interval // 1_000)
    firm.admin.record(path, [{"position": position, "audited_cents": 1_000} for position in selected], BATCH)

    assert firm.count_items(f"{path}/entries", BATCH) == size
    for name in ["selection", "findings"]:
        assert firm.count_items(f"{path}/{name}", BATCH) == len(selected)
    assert firm.count_downloaded(path) == len(selected)
    assert firm.admin.get(f"{path}/evaluation?confidence=95&tolerable_cents=0")["found_cents"] == 0
    return len(selected)


def rows_read(firm):
    """Restarts the server, since a connection may not report its counts until it closes."""
    firm.stop()
    counts = firm.sql("""
        select json_object_agg(relname, seq_tup_read + (
          select sum(idx_tup_read) from pg_stat_user_indexes indexes where indexes.relid = tables.relid))
        from pg_stat_user_tables tables where schemaname = current_schema
        """)
    firm.start()
    return json.loads(counts)


failures = []
for number, history in enumerate(histories()):
    with Firm() as firm:
        # In a large database, it can be months before autovacuum learns of a new ledger.
        firm.sql(*(f"alter table {name} set (autovacuum_enabled = off)" for name in ["entry", "finding"]))
        if history:
            firm.add_history(history)
        before = rows_read(firm)

        # Postgres may keep the plans that it makes for these, while the tables are still small.
        for _ in range(8):
            audit(firm, 1, 1_000)
        selected = audit(firm, SIZE, [1_000, 2_000][number % 2])
        after = rows_read(firm)

    # An entry is read three times as it's saved, and once in its list. A selected one is read three
    # times as its finding is saved, and in the selection, the download and the evaluation. A finding
    # is read in three lists and the evaluation.
    for table, needed in [("entry", 4 * SIZE + 6 * selected), ("finding", 4 * selected)]:
        count = after[table] - before[table]
        report = f"history {number} read {count:,} rows of {table}, and needed {needed:,}"
        print(report, flush=True)
        if not selected <= count <= 1.25 * needed:
            failures.append(report)

assert not failures, failures
