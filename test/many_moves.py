#!/usr/bin/env python3
"""Works with issues whose moves all have the longest reasons: a full page of them with 20 moves
each, and one with 10,000, as a build without that limit could leave."""
import json
import os
import shutil
import subprocess
import sys
import time
import urllib.error
import urllib.request
from decimal import Decimal

MANAGER = "the-manager-token-for-this-script"
URL = f"http://127.0.0.1:{os.environ['PORT']}"
EMOJI = "\U0001F48D" * 2000
CONTROLS = "\x01" * 2000  # These are longer still in JSON, at six bytes each.
METAL = {"alloy_id": 1, "grams": 20}


def call(token, path, body=None, status=200):
    """Returns the JSON of a reply that must have this status. A call with a body is a POST."""
    request = urllib.request.Request(
        URL + path,
        data=None if body is None else json.dumps(body).encode(),
        headers={"authorization": f"Bearer {token}", "content-type": "application/json"},
    )
    began = time.monotonic()
    try:
        reply = urllib.request.urlopen(request, timeout=120)
    except urllib.error.HTTPError as refusal:
        reply = refusal
    with reply:
        text = reply.read()
    if len(text) > 1_000_000:
        print(f"{path}: {len(text):,} bytes in {time.monotonic() - began:.1f} s")
    assert reply.status == status, (path, reply.status, text[:200])
    return json.loads(text, parse_float=Decimal)


def hire(role):
    person = call(MANAGER, "/people", {"name": role, "role": role}, 201)
    return call(MANAGER, f"/people/{person['id']}/token", {}, 201)["token"]


def write_moves(issues, count, reason):
    """Moves each issue between jobs 1 and 2, without the rules, which would refuse a 21st move."""
    rows = f"""
      begin;
      alter table issue disable trigger user;
      alter table issue_move disable trigger user;
      update issue set move_count = {count} where id = any(array{issues});
      insert into issue_move
          (issue_id, goldsmith_id, number, from_job_id, to_job_id, reason, moved_by)
        select id, goldsmith_id, n, 2 - n % 2, 1 + n % 2,
          repeat(chr({ord(reason[0])}), {len(reason)}), 1
        from issue, generate_series(1, {count}) n where id = any(array{issues});
      alter table issue enable trigger user;
      alter table issue_move enable trigger user;
      commit;
    """
    psql = ["psql", "--quiet", "--set=ON_ERROR_STOP=1", os.environ["DATABASE_URL"]]
    subprocess.run(psql, input=rows, text=True, check=True)


def reasons(issue):
    return [move["reason"] for move in issue["moves"]]


def check_full_page(keeper, reason):
    goldsmith, issues = hire("goldsmith"), []
    for _ in range(100):
        issues.append(call(goldsmith, "/issues", {"job_id": 1, **METAL}, 201)["id"])
        call(goldsmith, f"/issues/{issues[-1]}/cancel", {})
    write_moves(issues, 20, reason)
    assert [reasons(issue) for issue in call(keeper, "/issues")["items"]] == [[reason] * 20] * 100


def check_old_issue(keeper):
    """It can be shown, returned and settled, so that its goldsmith gets more metal."""
    goldsmith = hire("goldsmith")
    id = call(goldsmith, "/issues", {"job_id": 1, **METAL}, 201)["id"]
    path = f"/issues/{id}"
    write_moves([id], 10_000, EMOJI)
    call(keeper, f"{path}/confirm", METAL, 201)

    assert reasons(call(goldsmith, path)) == [EMOJI] * 10_000
    assert len(call(keeper, "/issues")["items"]) == 100
    refusal = call(keeper, f"{path}/move", {"job_id": 2, "reason": EMOJI}, 409)
    assert refusal["code"] == "too_many_moves", refusal

    piece = {"alloy_id": 1, "grams": 18}
    back = call(goldsmith, f"{path}/returns", {"kind": "finished", **piece}, 201)["id"]
    call(keeper, f"/returns/{back}/confirm", piece, 201)
    call(MANAGER, f"{path}/settlements", {"missing_fine": 1.5, "reason": "paid for"}, 201)
    call(goldsmith, "/issues", {"job_id": 1, **METAL}, 201)


def wait_until_ready():
    for _ in range(300):
        try:
            return urllib.request.urlopen(f"{URL}/healthz", timeout=5).close()
        except OSError:
            time.sleep(0.1)
    raise SystemExit("the server didn't start")


if not shutil.which("psql"):
    with open(os.environ["SKIP_FILE"], "w") as reason:
        reason.write("psql isn't installed")
    sys.exit()

with open("server.log", "w") as log:
    settings = {**os.environ, "MANAGER_TOKEN": MANAGER}
    server = subprocess.Popen([os.environ["PROGRAM"]], env=settings, stdout=log, stderr=log)
try:
    wait_until_ready()
    call(MANAGER, "/alloys", {"name": "18k", "share": 0.75}, 201)
    for name in ["ring", "chain"]:
        call(MANAGER, "/jobs", {"name": name, "allowed_loss_percent": 2}, 201)
    keeper = hire("storekeeper")
    check_full_page(keeper, CONTROLS)
    check_full_page(keeper, EMOJI)
    check_old_issue(keeper)
finally:
    server.terminate()
    server.wait()
