#!/usr/bin/env -S python3 -B
# Pulls a year of sixty clients' books with the built program, over real sockets and in real time.
import csv
import decimal
import pathlib

import harness
from harness import demo

service = harness.serve()
output, log = harness.run(exit_code=3, timeout=240)

assert "59 of 60 complete" in output, output
assert service.over_limit == 0
assert len(service.token_expiries) > 1
assert {key: n for key, n in service.reads.items() if n != 1} == {(demo.EDITED, "2026-03"): 2}

finished = [line.split()[0] for line in log.splitlines() if line.endswith("is complete")]
assert max(finished[:10]) < min(finished[-10:]), finished

ledgers = pathlib.Path("books/ledgers/2026-01_2026-12")
assert {file.stem for file in ledgers.iterdir()} == set(demo.CLIENTS) - {demo.LOCKED_OUT}
for file in ledgers.iterdir():
    saved = [
        (row["id"], row["memo"], *(decimal.Decimal(row[key]) * 100 for key in ("debit", "credit")))
        for row in csv.DictReader(file.open(newline=""))
    ]
    assert saved == [
        (entry["id"], entry["memo"], entry["debit_cents"], entry["credit_cents"])
        for month in demo.MONTHS
        for entry in demo.entries(file.stem, month, service.revisions[file.stem, month])
    ], file
