#!/usr/bin/env -S python3 -B
# The log keeps a day's requests, which mustn't slow down a run that has little to do.
import datetime
import json
import time

import harness
from harness import demo

LOGGED = 144_000

demo.MONTHS, demo.LOCKED_OUT = ["2026-01"], None
demo.FIRM_LIMIT, demo.CLIENT_LIMIT = 1000, 20
service = harness.serve(
    firm_limit={"requests": demo.FIRM_LIMIT, "seconds": 60},
    client_limit={"requests": demo.CLIENT_LIMIT, "seconds": 60},
)
harness.run(exit_code=0)

# The requests are spread evenly over the clients, and from a day ago until two minutes ago.
day_ago = datetime.datetime.now(datetime.timezone.utc) - datetime.timedelta(days=1)
gap = datetime.timedelta(days=1, minutes=-2) / LOGGED
with harness.REQUEST_LOG.open("w") as file:
    for number in range(LOGGED):
        event = {"request": demo.CLIENTS[number % 60]}
        print(json.dumps({"at": (day_ago + gap * number).isoformat(), "event": event}), file=file)

start = time.monotonic()
harness.run(exit_code=0)
taken = time.monotonic() - start
assert taken < 5, taken
assert service.over_limit == 0
assert harness.requests_logged() == LOGGED + 60
