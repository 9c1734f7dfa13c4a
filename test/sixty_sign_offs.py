#!/usr/bin/env python3
# Signs off a year of sixty large clients with the built program, and times what follows.
import csv
import decimal
import io
import json
import os
import pathlib
import subprocess
import sys
import time

sys.dont_write_bytecode = True
sys.path.insert(0, str(pathlib.Path(__file__).resolve().parent.parent / "demo"))
import service as demo

demo.FIRM_LIMIT = demo.CLIENT_LIMIT = 100_000
demo.ENTRIES_PER_MONTH = 2000
demo.TOKEN_SECONDS = 3600
demo.LOCKED_OUT = demo.EDITED = None
first_entries = demo.entries
demo.entries = lambda client, month, revision: [
    {**entry, "debit_cents": entry["debit_cents"] + revision}
    for entry in first_entries(client, month, 0)
]

port = int(os.environ["PORT"])
service = demo.start([port, port + 1])
demo.write_plan("plan.json")
plan = pathlib.Path("plan.json")
plan.write_text(json.dumps({**json.loads(plan.read_text()), "page_size": 2000}))
settings = {
    "BOOKS_URL": f"http://127.0.0.1:{port}",
    "TOKEN_URL": f"http://127.0.0.1:{port + 1}/token",
    "TOKEN_CLIENT_ID": "firm",
    "TOKEN_CLIENT_SECRET": "placeholder",
}


def run(*options, exit_code, within=240):
    """Only a pull is given the four variables."""
    start = time.monotonic()
    done = subprocess.run(
        [os.environ["PROGRAM"], "plan.json", "books", *options],
        env={} if options else settings,
        capture_output=True,
        text=True,
        timeout=240,
    )
    seconds = time.monotonic() - start
    assert done.returncode == exit_code, done.stderr
    assert seconds < within, (options, seconds)
    return done.stdout


def requests_logged():
    return len(pathlib.Path("books/requests.jsonl").read_text().splitlines())


run(exit_code=0)
for client in demo.CLIENTS:
    assert run("--sign-off", client, exit_code=0) == f"{client}: signed off 2026-01 to 2026-12\n"

earlier = requests_logged()
table = run(exit_code=0, within=10).splitlines()[-60:]
assert all(row.endswith("complete, signed-off months unchanged") for row in table), table
assert requests_logged() - earlier == 60

edited = demo.CLIENTS[7]
for month in demo.MONTHS:
    service.revisions[edited, month] = 1
assert "0 added, 0 removed, 24000 edited" in run(exit_code=4)

rows = list(csv.DictReader(io.StringIO(run("--changes", edited, exit_code=4, within=5))))
assert [(row["change"], row["id"]) for row in rows] == [
    (change, id)
    for month in demo.MONTHS
    for id in sorted(entry["id"] for entry in demo.entries(edited, month, 0))
    for change in ("was", "now")
]
assert len(rows) == 48_000

rows = csv.DictReader(io.StringIO(run("--changes", edited, "--by-account", exit_code=4, within=5)))
assert sum(decimal.Decimal(row["debit"]) for row in rows) == decimal.Decimal("240.00")
