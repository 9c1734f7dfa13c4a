#!/usr/bin/env -S python3 -B
# Signs off a year of sixty large clients with the built program, and times what follows.
import csv
import decimal
import io
import time

import harness
from harness import demo

demo.FIRM_LIMIT = demo.CLIENT_LIMIT = 100_000
demo.ENTRIES_PER_MONTH = 2000
demo.TOKEN_SECONDS = 3600
demo.LOCKED_OUT = demo.EDITED = None
first_entries = demo.entries
demo.entries = lambda client, month, revision: [
    {**entry, "debit_cents": entry["debit_cents"] + revision}
    for entry in first_entries(client, month, 0)
]
service = harness.serve(page_size=2000)


def timed_run(*options, exit_code, within=240):
    """Only a pull is given the four variables."""
    start = time.monotonic()
    env = {} if options else harness.ENVIRONMENT
    output, _ = harness.run(*options, env=env, exit_code=exit_code, timeout=240)
    seconds = time.monotonic() - start
    assert seconds < within, (options, seconds)
    return output


timed_run(exit_code=0)
for client in demo.CLIENTS:
    said = timed_run("--sign-off", client, exit_code=0)
    assert said == f"{client}: signed off 2026-01 to 2026-12\n"

earlier = harness.requests_logged()
table = timed_run(exit_code=0, within=10).splitlines()[-60:]
assert all(row.endswith("complete, signed-off months unchanged") for row in table), table
assert harness.requests_logged() - earlier == 60

edited = demo.CLIENTS[7]
for month in demo.MONTHS:
    service.revisions[edited, month] = 1
assert "0 added, 0 removed, 24000 edited" in timed_run(exit_code=4)

listing = timed_run("--changes", edited, exit_code=4, within=5)
rows = list(csv.DictReader(io.StringIO(listing)))
assert [(row["change"], row["id"]) for row in rows] == [
    (change, id)
    for month in demo.MONTHS
    for id in sorted(entry["id"] for entry in demo.entries(edited, month, 0))
    for change in ("was", "now")
]
assert len(rows) == 48_000

listing = timed_run("--changes", edited, "--by-account", exit_code=4, within=5)
rows = csv.DictReader(io.StringIO(listing))
assert sum(decimal.Decimal(row["debit"]) for row in rows) == decimal.Decimal("240.00")
