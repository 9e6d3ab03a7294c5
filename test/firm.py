# A firm whose database already has ledgers, for the scripts that measure a new one. It needs psql.
import os
import secrets
import subprocess
import time
from collections import namedtuple

import servers

PORT, URL = servers.PORTS[0], os.environ["DATABASE_URL"]

# Its entries are of 1,000 cents, which divides its interval, and its start is 1. `audited` says
# that each selected one has a finding.
Ledger = namedtuple("Ledger", "size interval prefix audited", defaults=[10_000, "INV-", False])


def psql(*statements):
    arguments = [word for statement in statements for word in ["-c", statement]]
    return subprocess.check_output(["psql", "-XAtq", "-v", "ON_ERROR_STOP=1", *arguments, URL], text=True)


class Firm:
    """Has a schema of its own, which is dropped as its `with` ends."""

    def __enter__(self):
        self.schema = f"firm_{secrets.token_hex(4)}"
        psql(f"create schema {self.schema}")
        self.start()
        self.token = servers.call(PORT, "POST", "/login", servers.ADMIN)["token"]
        return self

    def __exit__(self, *_):
        self.stop()
        psql("set client_min_messages = warning", f"drop schema {self.schema} cascade")

    def start(self):
        options = f"schema={self.schema}&application_name={self.schema}"
        servers.start(PORT, DATABASE_URL=f"{URL}{'&' if '?' in URL else '?'}{options}")

    def stop(self):
        while servers.servers:
            server = servers.servers.pop()
            server.kill()
            server.wait()
        while psql(f"select 1 from pg_stat_activity where application_name = '{self.schema}'"):
            time.sleep(0.05)

    def sql(self, *statements):
        return psql(f"set search_path = {self.schema}", *statements)

    def analyze(self):
        self.sql("analyze engagement, entry, finding, st_member, st_seat")

    def add_history(self, ledgers):
        """Saves earlier ledgers, far quicker than sending them, and leaves them analyzed."""
        self.stop()
        tables = ["engagement", "entry", "finding"]
        self.sql(
            *(f"alter table {table} disable trigger user" for table in tables),
            *(saving(ledger, f"tenant:{secrets.token_hex(16)}") for ledger in ledgers),
            *(f"alter table {table} enable trigger user" for table in tables),
            "vacuum entry",
        )
        self.analyze()
        self.start()

    def request(self, method, path, body=None):
        status, reply = servers.request(PORT, method, path, body, self.token)
        assert status in (200, 204), (method, path, status, reply)
        return reply

    def new_engagement(self, interval=10_000):
        return servers.new_engagement(self.token, interval, start=1)

    def send(self, path, numbers):
        entries = [{"reference": f"INV-{n}", "amount_cents": 1_000} for n in numbers]
        self.request("POST", f"{path}/entries", {"entries": entries})

    def get(self, path):
        return servers.call(PORT, "GET", path, caller=self.token)

    def count_items(self, path, limit=1_000):
        page = self.get(f"{path}?limit={limit}")
        count = len(page["items"])
        while page.get("next"):
            page = self.get(f"{path}?limit={limit}&after={page['next']}")
            count += len(page["items"])
        return count

    def count_downloaded(self, path):
        return self.request("GET", f"{path}/selection.csv").count(b"\n") - 1


def batches(numbers, size=1_000):
    return [numbers[at:at + size] for at in range(0, len(numbers), size)]


def saving(ledger, id):
    size, interval, prefix, audited = ledger
    points = -(-size * 1_000 // interval)
    return f"""
        insert into engagement
        select '{id}', 'Earlier', {interval}, 1, false, id, now(), {size}, {size * 1_000}, {points}, {points}
        from st_member;
        insert into entry
        select '{id}', '{prefix}' || n, '', n + 1, n * 1000, 1000, point is not null,
          (point is not null)::int, point, point, st_member.id
        from st_member, generate_series(0, {size - 1}) n,
          lateral (select case when n * 1000 % {interval} = 0 then n * 1000 + 1 end as point) held;
        insert into finding
        select engagement_id, position, 1, 1000, '', added_by
        from entry where engagement_id = '{id}' and selected and {audited}
        """
