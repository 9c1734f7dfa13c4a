#!/usr/bin/env -S python3 -B
# Runs the built program beside a pull of its own, with the system's real locks. The pull has many
# more clients than it may have open files, and its last is told to wait for an hour.
import re
import resource

import harness
from harness import demo, start


class WaitingHandler(demo.Handler):
    def do_GET(self):
        if self.path.split("/")[2] != waiting:
            return super().do_GET()
        self.send_response(429)
        self.send_header("Retry-After", "3600")
        self.send_header("Content-Length", "0")
        self.end_headers()


demo.Handler = WaitingHandler
demo.CLIENTS, demo.MONTHS = [f"c{number}" for number in range(300)], ["2026-01"]
demo.ENTRIES_PER_MONTH = 2
demo.LOCKED_OUT = demo.EDITED = None
finished, waiting = demo.CLIENTS[:-1], demo.CLIENTS[-1]
service = harness.serve()
demo.CLIENTS = ["other"]
demo.write_plan("other.json")


def expect_busy(process, *in_use):
    output, reason = harness.finish(process, exit_code=2, timeout=60)
    assert output == "", reason
    assert re.match(r"month-end: another run is working on (\w+)", reason)[1] in in_use, reason


def expect_signed_off(process, client):
    output, reason = harness.finish(process, exit_code=0, timeout=60)
    assert output == f"{client}: signed off 2026-01 to 2026-01\n", reason


# This leaves room for a second's connections, here and in the pull.
resource.setrlimit(resource.RLIMIT_NOFILE, (256, 256))
pull = start("--for", "2h")
try:
    left = set(finished)
    while left:
        line = pull.stderr.readline()
        assert line and "is stuck" not in line, line
        if line.endswith(" is complete\n"):
            client = line.split()[0]
            left.remove(client)
            expect_signed_off(start("--sign-off", client), client)

    # A pull that's refused mustn't get in a sign-off's way.
    for client in finished[:50]:
        other_pull = start(plan="other.json")
        expect_signed_off(start("--sign-off", client), client)
        expect_busy(other_pull, waiting, client)

    expect_busy(start(), waiting)
    expect_busy(start(plan="other.json"), waiting)
    expect_busy(start("--sign-off", waiting), waiting)
    expect_busy(start("--changes", waiting), waiting)
    assert pull.poll() is None and service.over_limit == 0
finally:
    pull.kill()
    pull.wait()

assert "no saved ledger" in harness.run("--sign-off", waiting, exit_code=2, timeout=60)[1]
