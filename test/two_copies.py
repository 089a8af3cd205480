#!/usr/bin/env python3
"""Races two copies of the built program on one database."""
from concurrent.futures import ThreadPoolExecutor
from decimal import Decimal

from harness import MANAGER, expect, hire, send, serving

GOLDSMITHS, ROUNDS, AT_ONCE = 6, 10, 4


def race(token, path, body):
    """Sends one request to both copies at once. Exactly one must be taken, and is returned."""
    with ThreadPoolExecutor(AT_ONCE) as pool:
        replies = list(pool.map(lambda n: send(token, path, body, copy=n % 2), range(AT_ONCE)))
    assert sorted(status for status, _ in replies) == [201] + [409] * (AT_ONCE - 1), (path, replies)
    return next(reply for status, reply in replies if status == 201)


def work(goldsmith, keeper):
    request = {"job_id": 1, "alloy_id": 1, "grams": 10}
    for _ in range(ROUNDS):
        issue = race(goldsmith, "/issues", request)["id"]
        race(keeper, f"/issues/{issue}/confirm", {"alloy_id": 1, "grams": 10})
        piece = {"alloy_id": 1, "grams": 9.9}
        back = expect(201, goldsmith, f"/issues/{issue}/returns", {"kind": "finished", **piece})
        assert send(goldsmith, "/issues", request, copy=1)[1]["code"] == "metal_withheld"
        race(keeper, f"/returns/{back['id']}/confirm", piece)


def together(first, second):
    """Sends a different request to each copy at once."""
    with ThreadPoolExecutor(2) as pool:
        sent = [pool.submit(send, copy=n, **request) for n, request in enumerate([first, second])]
    return [reply.result() for reply in sent]


def outcome(reply):
    return reply[1]["code"] if reply[0] == 409 else reply[0]


def race_unlike_requests(name, keeper):
    """Each race has two fair endings, and the record has to agree with the one that was told."""
    goldsmith = hire(name, "goldsmith")
    alloy = expect(201, MANAGER, "/alloys", {"name": name, "share": 0.5})["id"]
    metal = {"alloy_id": alloy, "grams": 10}

    def correction(weighing, grams):
        body = {**metal, "grams": grams, "reason": "misread"}
        return dict(token=keeper, path=f"/weighings/{weighing['id']}/corrections", body=body)

    # A new share, against the alloy's first weighing.
    issue = expect(201, goldsmith, "/issues", {"job_id": 1, **metal})["id"]
    changed, confirmed = together(
        dict(token=MANAGER, path=f"/alloys/{alloy}", body={"name": name, "share": 1}, method="PUT"),
        dict(token=keeper, path=f"/issues/{issue}/confirm", body=metal),
    )
    share = {200: 1, "share_in_use": 0.5}[outcome(changed)]
    assert confirmed[1]["weighing"]["fine_grams"] == 10 * share, (changed, confirmed)

    # New metal, against a correction that reopens the first issue.
    back = expect(201, goldsmith, f"/issues/{issue}/returns", {"kind": "unused", **metal})["id"]
    weighing = expect(201, keeper, f"/returns/{back}/confirm", metal)["weighing"]
    second = expect(201, goldsmith, "/issues", {"job_id": 1, **metal})["id"]
    confirmed, corrected = together(
        dict(token=keeper, path=f"/issues/{second}/confirm", body=metal), correction(weighing, 8)
    )
    stage = {201: "confirmed", "metal_withheld": "pending"}[outcome(confirmed)]
    assert send(keeper, f"/issues/{second}")[1]["stage"] == stage, confirmed
    assert corrected[1]["issue"]["balance"]["standing"] == "outstanding", corrected

    # A settlement, against a correction that makes the shortfall smaller.
    settlement = {"missing_fine": 2 * share, "reason": "paid for"}
    settled, corrected = together(
        dict(token=MANAGER, path=f"/issues/{issue}/settlements", body=settlement),
        correction(corrected[1]["weighing"], 9),
    )
    standing = {201: "settled", "wrong_amount": "outstanding"}[outcome(settled)]
    balance = send(keeper, f"/issues/{issue}")[1]["balance"]
    assert (balance["missing_fine"], balance["standing"]) == (share, standing), (settled, balance)


def race_new_tokens(name):
    """Managers each make one person a token at once. Only the newest entry's token works."""
    managers = [hire(f"{name} manager {n}", "manager") for n in range(AT_ONCE)]
    ids = [send(manager, "/me")[1]["id"] for manager in managers]
    person = expect(201, MANAGER, "/people", {"name": name, "role": "storekeeper"})["id"]
    with ThreadPoolExecutor(AT_ONCE) as pool:
        path = f"/people/{person}/token"
        replies = list(pool.map(lambda n: send(managers[n], path, {}, copy=n % 2), range(AT_ONCE)))
    holders = [id for id, (_, made) in zip(ids, replies) if send(made["token"], "/me")[0] == 200]
    entries = send(MANAGER, f"/token-changes?person_id={person}")[1]["items"]
    makers = [entry["changed_by"] for entry in entries]
    assert sorted(makers) == ids and holders == makers[:1], (holders, entries)


def race_most_lots(keeper):
    """Ten lots go out and come back, and each confirmation weighs all of them once."""
    goldsmith = hire("many lots", "goldsmith")
    alloys = [expect(201, MANAGER, "/alloys", {"name": f"lot {n}", "share": 1}) for n in range(10)]
    lots = [{"alloy_id": alloy["id"], "grams": 100_000} for alloy in alloys]
    issue = race(goldsmith, "/issues", {"job_id": 1, "lots": lots})["id"]
    race(keeper, f"/issues/{issue}/confirm", {"lots": lots})
    back = expect(201, goldsmith, f"/issues/{issue}/returns", {"kind": "unused", "lots": lots})
    lots[-1]["grams"] = 99_999
    balance = race(keeper, f"/returns/{back['id']}/confirm", {"lots": lots})["issue"]["balance"]
    assert [part["missing_fine"] for part in balance["by_alloy"]] == [0] * 9 + [1], balance
    weighings = send(keeper, f"/weighings?issue_id={issue}")[1]["items"]
    assert [weighing["lot"] for weighing in weighings] == list(range(10, 0, -1)) * 2, weighings


def race_moves(name, keeper):
    """One issue is moved to several jobs at once. Each move starts where the last one ended."""
    metal = {"alloy_id": 1, "grams": 20}
    issue = expect(201, hire(name, "goldsmith"), "/issues", {"job_id": 1, **metal})["id"]
    balance = expect(201, keeper, f"/issues/{issue}/confirm", metal)["issue"]["balance"]
    details = {"name": name, "allowed_loss_percent": 2}
    jobs = [expect(201, MANAGER, "/jobs", details)["id"] for _ in range(AT_ONCE)]

    def move(n):
        body = {"job_id": jobs[n], "reason": "\U0001F48D" * 2000}  # the longest reason
        return send(keeper, f"/issues/{issue}/move", body, copy=n % 2)[0]

    with ThreadPoolExecutor(AT_ONCE) as pool:
        assert list(pool.map(move, range(AT_ONCE))) == [200] * AT_ONCE
    moved = send(keeper, f"/issues/{issue}")[1]
    starts = [move["from_job_id"] for move in moved["moves"]]
    ends = [move["to_job_id"] for move in moved["moves"]]
    assert starts + [moved["job_id"]] == [1] + ends and sorted(ends) == jobs, (starts, ends)
    assert moved["balance"] == balance, moved["balance"]


def check():
    expect(201, MANAGER, "/alloys", {"name": "22k", "share": 0.9167})
    expect(201, MANAGER, "/jobs", {"name": "ring", "allowed_loss_percent": 1})
    keeper = hire("keeper", "storekeeper")
    goldsmiths = [hire(f"goldsmith {n}", "goldsmith") for n in range(GOLDSMITHS)]
    with ThreadPoolExecutor(GOLDSMITHS) as pool:
        list(pool.map(lambda goldsmith: work(goldsmith, keeper), goldsmiths))

    _, report = send(MANAGER, "/reports/losses?from=2000-01-01&to=9999-12-31")
    lost = [goldsmith["totals"]["lost_fine"] for goldsmith in report["goldsmiths"]]
    assert lost == [Decimal("0.09167") * ROUNDS] * GOLDSMITHS, lost

    race_most_lots(keeper)

    for n in range(3 * ROUNDS):
        race_unlike_requests(f"racer {n}", keeper)

    for n in range(ROUNDS):
        race_new_tokens(f"keeper {n}")
        race_moves(f"mover {n}", keeper)

    # The largest body that any route takes, and one over the server's limit.
    largest = {"alloy_id": 1, "grams": 1_000_000, "reason": "\U0001F48D" * 2000}
    path = f"/weighings/{send(keeper, '/weighings')[1]['items'][0]['id']}/corrections"
    assert expect(201, keeper, path, largest)["weighing"]["fine_grams"] == 916_700
    assert send(keeper, path, {**largest, "reason": "x" * 70_000})[0] == 413


with serving(copies=2):
    check()
