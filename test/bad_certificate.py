#!/usr/bin/env python3
# Asking again won't make a certificate acceptable, so each client is stuck at its first try. It
# takes real sockets to show, since the fakes have no TLS.
import os
import pathlib
import shutil
import ssl
import subprocess
import sys
import threading

sys.dont_write_bytecode = True
sys.path.insert(0, str(pathlib.Path(__file__).resolve().parent.parent / "demo"))
import service as demo

if not shutil.which("openssl"):
    pathlib.Path(os.environ["SKIP_FILE"]).write_text("it needs openssl to make a certificate")
    sys.exit()

self_signed = "req -x509 -newkey rsa:2048 -nodes -subj /CN=books -keyout key.pem -out cert.pem"
subprocess.run(["openssl", *self_signed.split()], check=True, capture_output=True)
context = ssl.SSLContext(ssl.PROTOCOL_TLS_SERVER)
context.load_cert_chain("cert.pem", "key.pem")

demo.CLIENTS = ["acme", "birch"]

port = int(os.environ["PORT"])
books = demo.Server(("127.0.0.1", port), demo.Handler)
books.service = demo.start([port + 1])
books.socket = context.wrap_socket(books.socket, server_side=True)
threading.Thread(target=books.serve_forever, daemon=True).start()
demo.write_plan("plan.json")
settings = {
    "BOOKS_URL": f"https://127.0.0.1:{port}",
    "TOKEN_URL": f"http://127.0.0.1:{port + 1}/token",
    "TOKEN_CLIENT_ID": "firm",
    "TOKEN_CLIENT_SECRET": "placeholder",
}
run = subprocess.run(
    [os.environ["PROGRAM"], "plan.json", "books", "--for", "10s"],
    env={**os.environ, **settings},
    capture_output=True,
    text=True,
    timeout=120,
)

assert run.returncode == 3, run.stderr
for row in run.stdout.splitlines()[-2:]:
    assert "certificate" in row.partition("stuck: ")[2], run.stdout
logged = pathlib.Path("books/requests.jsonl").read_text().splitlines()
assert len(logged) == 2, logged
