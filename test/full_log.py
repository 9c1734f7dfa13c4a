#!/usr/bin/env python3
# The log keeps a day's requests, which mustn't slow down a run that has little to do.
import datetime
import json
import os
import pathlib
import subprocess
import sys
import time

sys.dont_write_bytecode = True
sys.path.insert(0, str(pathlib.Path(__file__).resolve().parent.parent / "demo"))
import service as demo

LOGGED = 144_000

demo.MONTHS, demo.LOCKED_OUT = ["2026-01"], None
demo.FIRM_LIMIT, demo.CLIENT_LIMIT = 1000, 20

port = int(os.environ["PORT"])
service = demo.start([port, port + 1])
demo.write_plan("plan.json")
plan = json.loads(pathlib.Path("plan.json").read_text())
plan["firm_limit"]["seconds"] = plan["client_limit"]["seconds"] = 60
pathlib.Path("plan.json").write_text(json.dumps(plan))
settings = {
    "BOOKS_URL": f"http://127.0.0.1:{port}",
    "TOKEN_URL": f"http://127.0.0.1:{port + 1}/token",
    "TOKEN_CLIENT_ID": "firm",
    "TOKEN_CLIENT_SECRET": "placeholder",
}


def pull():
    run = subprocess.run(
        [os.environ["PROGRAM"], "plan.json", "books"],
        env={**os.environ, **settings},
        capture_output=True,
        text=True,
        timeout=120,
    )
    assert run.returncode == 0, run.stderr


pull()

# The requests are spread evenly over the clients, and from a day ago until two minutes ago.
day_ago = datetime.datetime.now(datetime.timezone.utc) - datetime.timedelta(days=1)
gap = datetime.timedelta(days=1, minutes=-2) / LOGGED
log = pathlib.Path("books/requests.jsonl")
with log.open("w") as file:
    for number in range(LOGGED):
        event = {"request": demo.CLIENTS[number % 60]}
        print(json.dumps({"at": (day_ago + gap * number).isoformat(), "event": event}), file=file)

start = time.monotonic()
pull()
taken = time.monotonic() - start
assert taken < 5, taken
assert service.over_limit == 0
assert len(log.read_text().splitlines()) == LOGGED + 60
