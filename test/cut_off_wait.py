#!/usr/bin/env python3
# A 429 asks for its wait in the headers, which count even if its body then breaks off. It takes
# real sockets to show, since the fakes always send a whole body.
import os
import pathlib
import subprocess
import sys

sys.dont_write_bytecode = True
sys.path.insert(0, str(pathlib.Path(__file__).resolve().parent.parent / "demo"))
import service as demo

asked = []  # the client of each request, or "token"


class CuttingHandler(demo.Handler):
    def reply(self, method, *arguments):
        asked.append(self.path.split("/")[2] if self.command == "GET" else "token")
        if asked[-1] != refused:
            return super().reply(method, *arguments)
        self.send_response(429)
        self.send_header("Retry-After", "600")
        self.send_header("X-Limit-Scope", scope)
        self.send_header("Content-Length", "100")
        self.end_headers()
        self.wfile.write(b"Too many")
        self.close_connection = True


demo.Handler = CuttingHandler
demo.CLIENTS, demo.MONTHS = ["acme", "birch"], ["2026-01"]
demo.FIRM_LIMIT = 1

port = int(os.environ["PORT"])
service = demo.start([port, port + 1])
service.admits = lambda client: True  # The cases would share a window.
demo.write_plan("plan.json")
settings = {
    "BOOKS_URL": f"http://127.0.0.1:{port}",
    "TOKEN_URL": f"http://127.0.0.1:{port + 1}/token",
    "TOKEN_CLIENT_ID": "firm",
    "TOKEN_CLIENT_SECRET": "placeholder",
}

for refused, scope, expected in [
    ("acme", "client", ["acme", "birch", "birch", "birch", "birch"]),
    ("acme", "firm", ["acme"]),
    ("token", "firm", []),
]:
    asked.clear()
    run = subprocess.run(
        [os.environ["PROGRAM"], "plan.json", f"{refused}-{scope}", "--for", "60s"],
        env={**os.environ, **settings},
        capture_output=True,
        text=True,
        timeout=120,
    )

    assert [who for who in asked if who != "token"] == expected, asked
    assert asked.count(refused) == 1 and run.returncode == 1, run.stderr
