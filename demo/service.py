"""A stand-in for both servers, with made-up books for sixty clients.

`python3 demo/service.py PLAN` writes a plan for them, and serves on ports 8601 and 8602 for ten
minutes.
"""
import collections
import datetime
import functools
import http.server
import json
import secrets
import sys
import threading
import time
import urllib.parse

CLIENTS = [f"client-{number:02}" for number in range(1, 61)]  # the most urgent first
MONTHS = [f"2026-{number:02}" for number in range(1, 13)]
FIRM_LIMIT, CLIENT_LIMIT = 100, 15  # requests a second
TOKEN_SECONDS = 6
LATENCY_SECONDS = 0.02
ENTRIES_PER_MONTH = 150

LOCKED_OUT = "client-02"  # has withdrawn the firm's access
EDITED = "client-03"  # edits March when June is first read


@functools.lru_cache(maxsize=64)
def entries(client, month, revision):
    return [
        {
            "id": f"{month}-{number}",
            "date": f"{month}-{number % 28 + 1:02}",
            "account": "Sales" if number % 2 else "Bank",
            "memo": f"Invoice {number // 2} of {client}",
            "debit_cents": 0 if number % 2 else 1999 + number // 2 + revision,
            "credit_cents": 1999 + number // 2 + revision if number % 2 else 0,
        }
        for number in range(ENTRIES_PER_MONTH)
    ]


@functools.cache
def totals(client, month, revision):
    rows = entries(client, month, revision)
    sums = {key: sum(row[key] for row in rows) for key in ("debit_cents", "credit_cents")}
    return {"month": month, "revision": str(revision), "count": len(rows), **sums}


class Service:
    def __init__(self):
        self.lock = threading.Lock()
        self.token_expiries = {}
        self.recent = []
        self.over_limit = 0
        self.revisions = collections.Counter()  # by client and month
        self.reads = collections.Counter()  # the same

    def issue_token(self):
        token = secrets.token_hex(16)
        self.token_expiries[f"Bearer {token}"] = time.monotonic() + TOKEN_SECONDS
        return 200, {"access_token": token, "expires_in": TOKEN_SECONDS}

    def admits(self, client):
        now = time.monotonic()
        self.recent = [(at, who) for at, who in self.recent if at > now - 1] + [(now, client)]
        own = sum(who == client for _, who in self.recent)
        return len(self.recent) <= FIRM_LIMIT and own <= CLIENT_LIMIT

    def answer(self, address, authorization):
        url = urllib.parse.urlsplit(address)
        _, _, client, resource = url.path.split("/")
        if not self.admits(client):
            self.over_limit += 1
            return 429, {}
        if self.token_expiries.get(authorization, 0) < time.monotonic():
            return 401, {}
        if client == LOCKED_OUT:
            return 403, {}
        if resource == "totals":
            return 200, {"months": [totals(client, m, self.revisions[client, m]) for m in MONTHS]}

        query = dict(urllib.parse.parse_qsl(url.query))
        month, offset, limit = query["month"], int(query["offset"]), int(query["limit"])
        self.reads[client, month] += offset == 0
        if (client, month) == (EDITED, "2026-06"):
            self.revisions[client, "2026-03"] = 1
        rows = entries(client, month, self.revisions[client, month])
        return 200, {"entries": rows[offset : offset + limit]}


class Handler(http.server.BaseHTTPRequestHandler):
    protocol_version = "HTTP/1.1"
    disable_nagle_algorithm = True

    def do_POST(self):
        self.rfile.read(int(self.headers["Content-Length"]))
        self.reply(Service.issue_token)

    def do_GET(self):
        self.reply(Service.answer, self.path, self.headers["Authorization"])

    def reply(self, method, *arguments):
        with self.server.service.lock:
            status, value = method(self.server.service, *arguments)
        time.sleep(LATENCY_SECONDS)
        body = json.dumps(value).encode()
        self.send_response(status)
        self.send_header("Content-Length", str(len(body)))
        self.end_headers()
        self.wfile.write(body)

    def log_message(self, *_):
        pass


class Server(http.server.ThreadingHTTPServer):
    request_queue_size = 128


def start(ports):
    service = Service()
    for port in ports:
        server = Server(("127.0.0.1", port), Handler)
        server.service = service
        threading.Thread(target=server.serve_forever, daemon=True).start()
    return service


def write_plan(path):
    now = datetime.datetime.now(datetime.timezone.utc)
    plan = {
        "first_month": MONTHS[0],
        "last_month": MONTHS[-1],
        "firm_limit": {"requests": FIRM_LIMIT, "seconds": 1},
        "client_limit": {"requests": CLIENT_LIMIT, "seconds": 1},
        "clients": [
            {"id": client, "deadline": (now + datetime.timedelta(hours=rank)).isoformat()}
            for rank, client in enumerate(CLIENTS, 1)
        ],
    }
    with open(path, "w") as file:
        json.dump(plan, file, indent=2)


if __name__ == "__main__":
    start([8601, 8602])
    write_plan(sys.argv[1])
    time.sleep(600)
