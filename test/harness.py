"""How the scripts start the built program, call it and reach its database. This has no #! line, so
the gate doesn't run it as a script."""
import contextlib
import json
import os
import shutil
import subprocess
import sys
import time
import urllib.error
import urllib.request
from decimal import Decimal

MANAGER = "the-manager-token-for-this-script"


def port_of(copy):
    return int(os.environ["PORT"]) + copy


def wait_until_ready(copy):
    for _ in range(300):
        try:
            url = f"http://127.0.0.1:{port_of(copy)}/healthz"
            return urllib.request.urlopen(url, timeout=5).close()
        except OSError:
            time.sleep(0.1)
    raise SystemExit("the server didn't start")


@contextlib.contextmanager
def serving(copies=1, manager_token=MANAGER):
    """Runs this many copies of the program on one database, until the block ends."""
    servers = []
    try:
        for copy in range(copies):
            settings = {**os.environ, "PORT": str(port_of(copy)), "MANAGER_TOKEN": manager_token}
            with open(f"server-{copy}.log", "w") as log:
                servers.append(
                    subprocess.Popen([os.environ["PROGRAM"]], env=settings, stdout=log, stderr=log)
                )
        for copy in range(copies):
            wait_until_ready(copy)
        yield
    finally:
        for server in servers:
            server.terminate()
            server.wait()


def send(token, path, body=None, copy=0, method=None, timeout=60):
    """Returns the reply's status and its JSON. A request with a body is a POST, unless it names a
    method. A reply of over a megabyte has its size and its time printed."""
    request = urllib.request.Request(
        f"http://127.0.0.1:{port_of(copy)}{path}",
        data=None if body is None else json.dumps(body).encode(),
        headers={"authorization": f"Bearer {token}", "content-type": "application/json"},
        method=method,
    )
    began = time.monotonic()
    try:
        reply = urllib.request.urlopen(request, timeout=timeout)
    except urllib.error.HTTPError as refusal:
        reply = refusal
    with reply:
        text = reply.read()
    if len(text) > 1_000_000:
        print(f"{path}: {len(text):,} bytes in {time.monotonic() - began:.1f} s")
    return reply.status, json.loads(text, parse_float=Decimal)


def expect(status, token, path, body=None, **options):
    """Like `send`, for a reply that must have this status. Returns its JSON."""
    got, reply = send(token, path, body, **options)
    assert got == status, (path, got, str(reply)[:200])
    return reply


def hire(name, role):
    """Returns the new person's token."""
    person = expect(201, MANAGER, "/people", {"name": name, "role": role})
    return expect(201, MANAGER, f"/people/{person['id']}/token", {})["token"]


def skip_without_psql():
    if not shutil.which("psql"):
        with open(os.environ["SKIP_FILE"], "w") as reason:
            reason.write("psql isn't installed")
        sys.exit()


def run_sql(statements):
    """Returns what they select, a row to a line."""
    options = ["--quiet", "--tuples-only", "--no-align", "--set=ON_ERROR_STOP=1"]
    psql = ["psql", *options, os.environ["DATABASE_URL"]]
    done = subprocess.run(psql, input=statements, stdout=subprocess.PIPE, text=True, check=True)
    return done.stdout
