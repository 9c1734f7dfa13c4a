#!/usr/bin/env python3
# Runs the built program beside a pull of its own, with the system's real locks. The pull has many
# more clients than it may have open files, and its last is told to wait for an hour.
import os
import pathlib
import re
import resource
import subprocess
import sys

sys.dont_write_bytecode = True
sys.path.insert(0, str(pathlib.Path(__file__).resolve().parent.parent / "demo"))
import service as demo


class WaitingHandler(demo.Handler):
    def do_GET(self):
        if self.path.split("/")[2] != waiting:
            return super().do_GET()
        self.send_response(429)
        self.send_header("Retry-After", "3600")
        self.send_header("Content-Length", "0")
        self.end_headers()


demo.Handler = WaitingHandler
demo.CLIENTS, demo.MONTHS = [f"c{number}" for number in range(300)], ["2026-01"]
demo.ENTRIES_PER_MONTH = 2
demo.LOCKED_OUT = demo.EDITED = None
finished, waiting = demo.CLIENTS[:-1], demo.CLIENTS[-1]

port = int(os.environ["PORT"])
service = demo.start([port, port + 1])
demo.write_plan("plan.json")
demo.CLIENTS = ["other"]
demo.write_plan("other.json")
settings = {
    "BOOKS_URL": f"http://127.0.0.1:{port}",
    "TOKEN_URL": f"http://127.0.0.1:{port + 1}/token",
    "TOKEN_CLIENT_ID": "firm",
    "TOKEN_CLIENT_SECRET": "placeholder",
}


def start(plan, *options):
    command = [os.environ["PROGRAM"], plan, "books", *options]
    return subprocess.Popen(
        command, env=settings, stdout=subprocess.PIPE, stderr=subprocess.PIPE, text=True
    )


def result_of(process):
    output, reason = process.communicate(timeout=60)
    return process.returncode, output, reason


def expect_busy(process, *in_use):
    exit_code, output, reason = result_of(process)
    assert (exit_code, output) == (2, ""), reason
    assert re.match(r"month-end: another run is working on (\w+)", reason)[1] in in_use, reason


def expect_signed_off(process, client):
    exit_code, output, reason = result_of(process)
    assert (exit_code, output) == (0, f"{client}: signed off 2026-01 to 2026-01\n"), reason


# This leaves room for a second's connections, here and in the pull.
resource.setrlimit(resource.RLIMIT_NOFILE, (256, 256))
pull = start("plan.json", "--for", "2h")
try:
    left = set(finished)
    while left:
        line = pull.stderr.readline()
        assert line and "is stuck" not in line, line
        if line.endswith(" is complete\n"):
            client = line.split()[0]
            left.remove(client)
            expect_signed_off(start("plan.json", "--sign-off", client), client)

    # A pull that's refused mustn't get in a sign-off's way.
    for client in finished[:50]:
        other_pull = start("other.json")
        expect_signed_off(start("plan.json", "--sign-off", client), client)
        expect_busy(other_pull, waiting, client)

    expect_busy(start("plan.json"), waiting)
    expect_busy(start("other.json"), waiting)
    expect_busy(start("plan.json", "--sign-off", waiting), waiting)
    expect_busy(start("plan.json", "--changes", waiting), waiting)
    assert pull.poll() is None and service.over_limit == 0
finally:
    pull.kill()
    pull.wait()

assert "no saved ledger" in result_of(start("plan.json", "--sign-off", waiting))[2]
