#!/usr/bin/env -S python3 -B
# Asking again won't make a certificate acceptable, so each client is stuck at its first try. It
# takes real sockets to show, since the fakes have no TLS.
import os
import pathlib
import shutil
import ssl
import subprocess
import sys
import threading

import harness
from harness import demo

if not shutil.which("openssl"):
    pathlib.Path(os.environ["SKIP_FILE"]).write_text("it needs openssl to make a certificate")
    sys.exit()

self_signed = "req -x509 -newkey rsa:2048 -nodes -subj /CN=books -keyout key.pem -out cert.pem"
subprocess.run(["openssl", *self_signed.split()], check=True, capture_output=True)
context = ssl.SSLContext(ssl.PROTOCOL_TLS_SERVER)
context.load_cert_chain("cert.pem", "key.pem")

demo.CLIENTS = ["acme", "birch"]

books = demo.Server(("127.0.0.1", harness.BOOKS_PORT), demo.Handler)
books.service = harness.serve(ports=[harness.TOKEN_PORT])
books.socket = context.wrap_socket(books.socket, server_side=True)
threading.Thread(target=books.serve_forever, daemon=True).start()

over_tls = {**harness.ENVIRONMENT, "BOOKS_URL": f"https://127.0.0.1:{harness.BOOKS_PORT}"}
output, _ = harness.run("--for", "10s", env=over_tls, exit_code=3)
for row in output.splitlines()[-2:]:
    assert "certificate" in row.partition("stuck: ")[2], output
assert harness.requests_logged() == 2
