#!/usr/bin/env -S python3 -B
# A 429 asks for its wait in the headers, which count even if its body then breaks off. It takes
# real sockets to show, since the fakes always send a whole body.
import harness
from harness import demo

asked = []  # the client of each request, or "token"


class CuttingHandler(demo.Handler):
    def reply(self, method, *arguments):
        asked.append(self.path.split("/")[2] if self.command == "GET" else "token")
        if asked[-1] != refused:
            return super().reply(method, *arguments)
        self.send_response(429)
        self.send_header("Retry-After", "600")
        self.send_header("X-Limit-Scope", scope)
        self.send_header("Content-Length", "100")
        self.end_headers()
        self.wfile.write(b"Too many")
        self.close_connection = True


demo.Handler = CuttingHandler
demo.CLIENTS, demo.MONTHS = ["acme", "birch"], ["2026-01"]
demo.FIRM_LIMIT = 1
service = harness.serve()
service.admits = lambda client: True  # The cases would share a window.

for refused, scope, expected in [
    ("acme", "client", ["acme", "birch", "birch", "birch", "birch"]),
    ("acme", "firm", ["acme"]),
    ("token", "firm", []),
]:
    asked.clear()
    harness.run("--for", "60s", folder=f"{refused}-{scope}", exit_code=1)
    assert [who for who in asked if who != "token"] == expected, asked
    assert asked.count(refused) == 1, asked
