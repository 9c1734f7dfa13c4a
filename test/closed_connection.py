#!/usr/bin/env -S python3 -B
# An HTTP client usually repeats a GET whose reused connection is closed without an answer, and no
# limit would count that. It takes real sockets to show, since it doesn't happen with the fakes.
import harness
from harness import demo

connections = []  # that each request came on


class ClosingHandler(demo.Handler):
    def do_GET(self):
        connections.append(self.client_address)
        if len(connections) != 2:
            return super().do_GET()
        with service.lock:
            service.answer(self.path, self.headers["Authorization"])
        self.close_connection = True


demo.Handler = ClosingHandler
demo.CLIENTS, demo.MONTHS = ["acme"], ["2026-01"]
demo.FIRM_LIMIT = demo.CLIENT_LIMIT = 2
service = harness.serve()

harness.run(exit_code=0)
assert connections[0] == connections[1], "the closed connection wasn't a reused one"
assert service.over_limit == 0
assert len(connections) == harness.requests_logged() == 5, connections
