"""What the scripts beside this share: the demo's two servers, and the built program.

A script changes what it needs of `demo`, calls `serve`, and then runs the program. Its first line
passes -B to Python, so that importing this leaves no cache in the project.
"""
import json
import os
import pathlib
import subprocess
import sys

sys.path.insert(0, str(pathlib.Path(__file__).resolve().parent.parent / "demo"))
import service as demo

BOOKS_PORT = int(os.environ["PORT"])
TOKEN_PORT = BOOKS_PORT + 1

ENVIRONMENT = {
    **os.environ,
    "BOOKS_URL": f"http://127.0.0.1:{BOOKS_PORT}",
    "TOKEN_URL": f"http://127.0.0.1:{TOKEN_PORT}/token",
    "TOKEN_CLIENT_ID": "firm",
    "TOKEN_CLIENT_SECRET": "placeholder",
}

REQUEST_LOG = pathlib.Path("books/requests.jsonl")


def serve(ports=(BOOKS_PORT, TOKEN_PORT), **plan_fields):
    """Starts the servers, and writes the demo's plan to plan.json with these fields replaced."""
    plan = pathlib.Path("plan.json")
    demo.write_plan(plan)
    plan.write_text(json.dumps({**json.loads(plan.read_text()), **plan_fields}))
    return demo.start(ports)


def start(*options, plan="plan.json", folder="books", env=ENVIRONMENT):
    command = [os.environ["PROGRAM"], plan, folder, *options]
    return subprocess.Popen(
        command, env=env, stdout=subprocess.PIPE, stderr=subprocess.PIPE, text=True
    )


def finish(process, exit_code, timeout=120):
    """Waits for it to exit with this code, and returns its standard output and error."""
    try:
        output, errors = process.communicate(timeout=timeout)
    finally:
        process.kill()
    assert process.returncode == exit_code, (process.returncode, errors)
    return output, errors


def run(*options, exit_code, timeout=120, **how):
    return finish(start(*options, **how), exit_code, timeout)


def requests_logged():
    return len(REQUEST_LOG.read_text().splitlines())
