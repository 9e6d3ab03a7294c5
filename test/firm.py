# A firm whose database already has ledgers, for the scripts that measure a new one. It needs psql.
import os
import secrets
import subprocess
import time
from collections import namedtuple

from service import FIRST_PORT, Server, log_in

URL = os.environ["DATABASE_URL"]

# Its entries are of 1,000 cents, which divides its interval, and its start is 1. `audited` says
# that each selected one has a finding.
Ledger = namedtuple("Ledger", "size interval prefix audited", defaults=[10_000, "INV-", False])


def psql(*statements):
    arguments = [word for statement in statements for word in ["-c", statement]]
    return subprocess.check_output(["psql", "-XAtq", "-v", "ON_ERROR_STOP=1", *arguments, URL], text=True)


class Firm:
    """Has a server and a schema of its own, until its `with` ends. `admin` is signed in."""

    def __enter__(self):
        self.schema = f"firm_{secrets.token_hex(4)}"
        psql(f"create schema {self.schema}")
        self.start()
        self.admin = log_in("admin")
        return self

    def __exit__(self, *_):
        self.stop()
        psql("set client_min_messages = warning", f"drop schema {self.schema} cascade")

    def start(self):
        options = f"schema={self.schema}&application_name={self.schema}"
        self.server = Server(FIRST_PORT, DATABASE_URL=f"{URL}{'&' if '?' in URL else '?'}{options}")

    def stop(self):
        self.server.kill()
        while psql(f"select 1 from pg_stat_activity where application_name = '{self.schema}'"):
            time.sleep(0.05)

    def sql(self, *statements):
        return psql(f"set search_path = {self.schema}", *statements)

    def analyze(self):
        self.sql("analyze engagement, entry, finding, st_member, st_seat")

    def add_history(self, ledgers):
        """Saves earlier ledgers, far quicker than sending them, and leaves them analyzed."""
        self.stop()
        tables = ["engagement", "entry", "finding"]
        self.sql(
            *(f"alter table {table} disable trigger user" for table in tables),
            *(saving(ledger, f"tenant:{secrets.token_hex(16)}") for ledger in ledgers),
            *(f"alter table {table} enable trigger user" for table in tables),
            "vacuum entry",
        )
        self.analyze()
        self.start()

    def new_engagement(self, interval=10_000):
        return self.admin.new_engagement(interval, start=1)

    def count_items(self, path, limit=1_000):
        return sum(1 for _ in self.admin.items(path, limit))

    def count_downloaded(self, path):
        return self.admin.download(path).count(b"\n") - 1


def invoices(numbers):
    return [{"reference": f"INV-{n}", "amount_cents": 1_000} for n in numbers]


def saving(ledger, id):
    """Returns the SQL that saves a ledger under this id, as the admin, who is the only auditor."""
    size, interval, prefix, audited = ledger
    points = -(-size * 1_000 // interval)
    return f"""
        insert into engagement (id, name, interval_cents, start_cents, start_was_drawn, set_by,
          entry_count, total_cents, selected_count, point_count)
        select '{id}', 'Earlier', {interval}, 1, false, id, {size}, {size * 1_000}, {points}, {points}
        from st_member;
        insert into entry (engagement_id, reference, description, position, cents_before, amount_cents,
          selected, points, first_point, last_point, added_by)
        select '{id}', '{prefix}' || n, '', n + 1, n * 1000, 1000,
          point is not null, (point is not null)::int, point, point, st_member.id
        from st_member, generate_series(0, {size - 1}) n,
          lateral (select case when n * 1000 % {interval} = 0 then n * 1000 + 1 end as point) held;
        insert into finding (engagement_id, position, revision, audited_cents, note, recorded_by)
        select engagement_id, position, 1, 1000, '', added_by
        from entry where engagement_id = '{id}' and selected and {audited}
        """
