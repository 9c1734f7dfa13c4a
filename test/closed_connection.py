#!/usr/bin/env python3
# An HTTP client usually repeats a GET whose reused connection is closed without an answer, and no
# limit would count that. It takes real sockets to show, since it doesn't happen with the fakes.
import os
import pathlib
import subprocess
import sys

sys.dont_write_bytecode = True
sys.path.insert(0, str(pathlib.Path(__file__).resolve().parent.parent / "demo"))
import service as demo

connections = []  # that each request came on


class ClosingHandler(demo.Handler):
    def do_GET(self):
        connections.append(self.client_address)
        if len(connections) != 2:
            return super().do_GET()
        with service.lock:
            service.answer(self.path, self.headers["Authorization"])
        self.close_connection = True


demo.Handler = ClosingHandler
demo.CLIENTS, demo.MONTHS = ["acme"], ["2026-01"]
demo.FIRM_LIMIT = demo.CLIENT_LIMIT = 2

port = int(os.environ["PORT"])
service = demo.start([port, port + 1])
demo.write_plan("plan.json")
settings = {
    "BOOKS_URL": f"http://127.0.0.1:{port}",
    "TOKEN_URL": f"http://127.0.0.1:{port + 1}/token",
    "TOKEN_CLIENT_ID": "firm",
    "TOKEN_CLIENT_SECRET": "placeholder",
}
run = subprocess.run(
    [os.environ["PROGRAM"], "plan.json", "books"],
    env={**os.environ, **settings},
    capture_output=True,
    text=True,
    timeout=120,
)

assert run.returncode == 0, run.stderr
assert connections[0] == connections[1], "the closed connection wasn't a reused one"
assert service.over_limit == 0
logged = pathlib.Path("books/requests.jsonl").read_text().splitlines()
assert len(connections) == len(logged) == 5, logged
