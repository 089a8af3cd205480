#!/usr/bin/env python3
"""Races two copies of the built program on one database."""
import json
import os
import subprocess
import time
import urllib.error
import urllib.request
from concurrent.futures import ThreadPoolExecutor
from decimal import Decimal

MANAGER = "the-manager-token-for-this-script"
PORTS = [int(os.environ["PORT"]), int(os.environ["PORT"]) + 1]
GOLDSMITHS, ROUNDS, AT_ONCE = 6, 10, 4


def call(token, path, body=None, copy=0, method=None):
    """Returns the status and the JSON. A call with a body is a POST, unless it names a method."""
    request = urllib.request.Request(
        f"http://127.0.0.1:{PORTS[copy % 2]}{path}",
        data=None if body is None else json.dumps(body).encode(),
        headers={"authorization": f"Bearer {token}", "content-type": "application/json"},
        method=method,
    )
    try:
        reply = urllib.request.urlopen(request, timeout=60)
    except urllib.error.HTTPError as refusal:
        reply = refusal
    with reply:
        return reply.status, json.loads(reply.read(), parse_float=Decimal)


def created(token, path, body):
    status, reply = call(token, path, body)
    assert status == 201, (path, status, reply)
    return reply


def hire(name, role):
    person = created(MANAGER, "/people", {"name": name, "role": role})
    return created(MANAGER, f"/people/{person['id']}/token", {})["token"]


def wait_until_ready(port):
    for _ in range(300):
        try:
            return urllib.request.urlopen(f"http://127.0.0.1:{port}/healthz", timeout=5).close()
        except OSError:
            time.sleep(0.1)
    raise SystemExit("the server didn't start")


def race(token, path, body):
    """Sends one request to both copies at once. Exactly one must be taken, and is returned."""
    with ThreadPoolExecutor(AT_ONCE) as pool:
        replies = list(pool.map(lambda copy: call(token, path, body, copy), range(AT_ONCE)))
    assert sorted(status for status, _ in replies) == [201] + [409] * (AT_ONCE - 1), (path, replies)
    return next(reply for status, reply in replies if status == 201)


def work(goldsmith, keeper):
    request = {"job_id": 1, "alloy_id": 1, "grams": 10}
    for _ in range(ROUNDS):
        issue = race(goldsmith, "/issues", request)["id"]
        race(keeper, f"/issues/{issue}/confirm", {"alloy_id": 1, "grams": 10})
        piece = {"alloy_id": 1, "grams": 9.9}
        back = created(goldsmith, f"/issues/{issue}/returns", {"kind": "finished", **piece})["id"]
        assert call(goldsmith, "/issues", request, copy=1)[1]["code"] == "metal_withheld"
        race(keeper, f"/returns/{back}/confirm", piece)


def together(first, second):
    """Sends a different request to each copy at once."""
    with ThreadPoolExecutor(2) as pool:
        sent = [pool.submit(call, copy=n, **request) for n, request in enumerate([first, second])]
    return [reply.result() for reply in sent]


def outcome(reply):
    return reply[1]["code"] if reply[0] == 409 else reply[0]


def race_unlike_requests(name, keeper):
    """Each race has two fair endings, and the record has to agree with the one that was told."""
    goldsmith = hire(name, "goldsmith")
    alloy = created(MANAGER, "/alloys", {"name": name, "share": 0.5})["id"]
    metal = {"alloy_id": alloy, "grams": 10}

    def correction(weighing, grams):
        body = {**metal, "grams": grams, "reason": "misread"}
        return dict(token=keeper, path=f"/weighings/{weighing['id']}/corrections", body=body)

    # A new share, against the alloy's first weighing.
    issue = created(goldsmith, "/issues", {"job_id": 1, **metal})["id"]
    changed, confirmed = together(
        dict(token=MANAGER, path=f"/alloys/{alloy}", body={"name": name, "share": 1}, method="PUT"),
        dict(token=keeper, path=f"/issues/{issue}/confirm", body=metal),
    )
    share = {200: 1, "share_in_use": 0.5}[outcome(changed)]
    assert confirmed[1]["weighing"]["fine_grams"] == 10 * share, (changed, confirmed)

    # New metal, against a correction that reopens the first issue.
    back = created(goldsmith, f"/issues/{issue}/returns", {"kind": "unused", **metal})["id"]
    weighing = created(keeper, f"/returns/{back}/confirm", metal)["weighing"]
    second = created(goldsmith, "/issues", {"job_id": 1, **metal})["id"]
    confirmed, corrected = together(
        dict(token=keeper, path=f"/issues/{second}/confirm", body=metal), correction(weighing, 8)
    )
    stage = {201: "confirmed", "metal_withheld": "pending"}[outcome(confirmed)]
    assert call(keeper, f"/issues/{second}")[1]["stage"] == stage, confirmed
    assert corrected[1]["issue"]["balance"]["standing"] == "outstanding", corrected

    # A settlement, against a correction that makes the shortfall smaller.
    settlement = {"missing_fine": 2 * share, "reason": "paid for"}
    settled, corrected = together(
        dict(token=MANAGER, path=f"/issues/{issue}/settlements", body=settlement),
        correction(corrected[1]["weighing"], 9),
    )
    standing = {201: "settled", "wrong_amount": "outstanding"}[outcome(settled)]
    balance = call(keeper, f"/issues/{issue}")[1]["balance"]
    assert (balance["missing_fine"], balance["standing"]) == (share, standing), (settled, balance)


def race_new_tokens(name):
    """Managers each make one person a token at once. Only the newest entry's token works."""
    managers = [hire(f"{name} manager {n}", "manager") for n in range(AT_ONCE)]
    ids = [call(manager, "/me")[1]["id"] for manager in managers]
    person = created(MANAGER, "/people", {"name": name, "role": "storekeeper"})["id"]
    with ThreadPoolExecutor(AT_ONCE) as pool:
        path = f"/people/{person}/token"
        replies = list(pool.map(lambda n: call(managers[n], path, {}, n), range(AT_ONCE)))
    holders = [id for id, (_, made) in zip(ids, replies) if call(made["token"], "/me")[0] == 200]
    entries = call(MANAGER, f"/token-changes?person_id={person}")[1]["items"]
    makers = [entry["changed_by"] for entry in entries]
    assert sorted(makers) == ids and holders == makers[:1], (holders, entries)


def race_most_lots(keeper):
    """Ten lots go out and come back, and each confirmation weighs all of them once."""
    goldsmith = hire("many lots", "goldsmith")
    alloys = [created(MANAGER, "/alloys", {"name": f"lot {n}", "share": 1}) for n in range(10)]
    lots = [{"alloy_id": alloy["id"], "grams": 100_000} for alloy in alloys]
    issue = race(goldsmith, "/issues", {"job_id": 1, "lots": lots})["id"]
    race(keeper, f"/issues/{issue}/confirm", {"lots": lots})
    back = created(goldsmith, f"/issues/{issue}/returns", {"kind": "unused", "lots": lots})["id"]
    lots[-1]["grams"] = 99_999
    balance = race(keeper, f"/returns/{back}/confirm", {"lots": lots})["issue"]["balance"]
    assert [part["missing_fine"] for part in balance["by_alloy"]] == [0] * 9 + [1], balance
    weighings = call(keeper, f"/weighings?issue_id={issue}")[1]["items"]
    assert [weighing["lot"] for weighing in weighings] == list(range(10, 0, -1)) * 2, weighings


def race_moves(name, keeper):
    """One issue is moved to several jobs at once. Each move starts where the last one ended."""
    metal = {"alloy_id": 1, "grams": 20}
    issue = created(hire(name, "goldsmith"), "/issues", {"job_id": 1, **metal})["id"]
    balance = created(keeper, f"/issues/{issue}/confirm", metal)["issue"]["balance"]
    details = {"name": name, "allowed_loss_percent": 2}
    jobs = [created(MANAGER, "/jobs", details)["id"] for _ in range(AT_ONCE)]

    def move(n):
        body = {"job_id": jobs[n], "reason": "\U0001F48D" * 2000}  # the longest reason
        return call(keeper, f"/issues/{issue}/move", body, copy=n)[0]

    with ThreadPoolExecutor(AT_ONCE) as pool:
        assert list(pool.map(move, range(AT_ONCE))) == [200] * AT_ONCE
    moved = call(keeper, f"/issues/{issue}")[1]
    starts = [move["from_job_id"] for move in moved["moves"]]
    ends = [move["to_job_id"] for move in moved["moves"]]
    assert starts + [moved["job_id"]] == [1] + ends and sorted(ends) == jobs, (starts, ends)
    assert moved["balance"] == balance, moved["balance"]


def check():
    created(MANAGER, "/alloys", {"name": "22k", "share": 0.9167})
    created(MANAGER, "/jobs", {"name": "ring", "allowed_loss_percent": 1})
    keeper = hire("keeper", "storekeeper")
    goldsmiths = [hire(f"goldsmith {n}", "goldsmith") for n in range(GOLDSMITHS)]
    with ThreadPoolExecutor(GOLDSMITHS) as pool:
        list(pool.map(lambda goldsmith: work(goldsmith, keeper), goldsmiths))

    _, report = call(MANAGER, "/reports/losses?from=2000-01-01&to=9999-12-31")
    lost = [goldsmith["totals"]["lost_fine"] for goldsmith in report["goldsmiths"]]
    assert lost == [Decimal("0.09167") * ROUNDS] * GOLDSMITHS, lost

    race_most_lots(keeper)

    for n in range(3 * ROUNDS):
        race_unlike_requests(f"racer {n}", keeper)

    for n in range(ROUNDS):
        race_new_tokens(f"keeper {n}")
        race_moves(f"mover {n}", keeper)

    # The largest body that any route takes, and one over the server's limit.
    largest = {"alloy_id": 1, "grams": 1_000_000, "reason": "\U0001F48D" * 2000}
    path = f"/weighings/{call(keeper, '/weighings')[1]['items'][0]['id']}/corrections"
    assert created(keeper, path, largest)["weighing"]["fine_grams"] == 916_700
    assert call(keeper, path, {**largest, "reason": "x" * 70_000})[0] == 413


servers = []
try:
    for port in PORTS:
        settings = {**os.environ, "PORT": str(port), "MANAGER_TOKEN": MANAGER}
        with open(f"server-{port}.log", "w") as log:
            servers.append(
                subprocess.Popen([os.environ["PROGRAM"]], env=settings, stdout=log, stderr=log)
            )
    for port in PORTS:
        wait_until_ready(port)
    check()
finally:
    for server in servers:
        server.terminate()
        server.wait()
