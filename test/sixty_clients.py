#!/usr/bin/env python3
# Pulls a year of sixty clients' books with the built program, over real sockets and in real time.
import csv
import decimal
import os
import pathlib
import subprocess
import sys

sys.dont_write_bytecode = True
sys.path.insert(0, str(pathlib.Path(__file__).resolve().parent.parent / "demo"))
import service as demo

port = int(os.environ["PORT"])
service = demo.start([port, port + 1])
demo.write_plan("plan.json")
settings = {
    "BOOKS_URL": f"http://127.0.0.1:{port}",
    "TOKEN_URL": f"http://127.0.0.1:{port + 1}/token",
    "TOKEN_CLIENT_ID": "firm",
    "TOKEN_CLIENT_SECRET": "placeholder",
}
run = subprocess.run(
    [os.environ["PROGRAM"], "plan.json", "books"],
    env={**os.environ, **settings},
    capture_output=True,
    text=True,
    timeout=240,
)

assert run.returncode == 3, run.stderr
assert "59 of 60 complete" in run.stdout, run.stdout
assert service.over_limit == 0
assert len(service.token_expiries) > 1
assert {key: n for key, n in service.reads.items() if n != 1} == {(demo.EDITED, "2026-03"): 2}

finished = [line.split()[0] for line in run.stderr.splitlines() if line.endswith("is complete")]
assert max(finished[:10]) < min(finished[-10:]), finished

ledgers = pathlib.Path("books/ledgers/2026-01_2026-12")
assert {file.stem for file in ledgers.iterdir()} == set(demo.CLIENTS) - {demo.LOCKED_OUT}
for file in ledgers.iterdir():
    saved = [
        (row["id"], row["memo"], *(decimal.Decimal(row[key]) * 100 for key in ("debit", "credit")))
        for row in csv.DictReader(file.open(newline=""))
    ]
    assert saved == [
        (entry["id"], entry["memo"], entry["debit_cents"], entry["credit_cents"])
        for month in demo.MONTHS
        for entry in demo.entries(file.stem, month, service.revisions[file.stem, month])
    ], file
