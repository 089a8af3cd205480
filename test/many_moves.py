#!/usr/bin/env python3
"""Works with issues whose moves all have the longest reasons: a full page of them with 20 moves
each, and one with 10,000, as a build without that limit could leave."""
from harness import MANAGER, expect, hire, run_sql, serving, skip_without_psql

EMOJI = "\U0001F48D" * 2000
CONTROLS = "\x01" * 2000  # These are longer still in JSON, at six bytes each.
METAL = {"alloy_id": 1, "grams": 20}


def write_moves(issues, count, reason):
    """Moves each issue between jobs 1 and 2, without the rules, which would refuse a 21st move."""
    run_sql(f"""
      begin;
      alter table issue disable trigger user;
      alter table issue_move disable trigger user;
      update issue set move_count = {count} where id = any(array{issues});
      insert into issue_move
          (issue_id, goldsmith_id, number, from_job_id, to_job_id, reason, moved_by)
        select id, goldsmith_id, n, 2 - n % 2, 1 + n % 2,
          repeat(chr({ord(reason[0])}), {len(reason)}), 1
        from issue, generate_series(1, {count}) n where id = any(array{issues});
      alter table issue enable trigger user;
      alter table issue_move enable trigger user;
      commit;
    """)


def reasons(issue):
    return [move["reason"] for move in issue["moves"]]


def check_full_page(keeper, reason):
    goldsmith, issues = hire("goldsmith", "goldsmith"), []
    for _ in range(100):
        issues.append(expect(201, goldsmith, "/issues", {"job_id": 1, **METAL})["id"])
        expect(200, goldsmith, f"/issues/{issues[-1]}/cancel", {})
    write_moves(issues, 20, reason)
    page = expect(200, keeper, "/issues")["items"]
    assert [reasons(issue) for issue in page] == [[reason] * 20] * 100


def check_old_issue(keeper):
    """It can be shown, returned and settled, so that its goldsmith gets more metal."""
    goldsmith = hire("goldsmith", "goldsmith")
    id = expect(201, goldsmith, "/issues", {"job_id": 1, **METAL})["id"]
    path = f"/issues/{id}"
    write_moves([id], 10_000, EMOJI)
    expect(201, keeper, f"{path}/confirm", METAL)

    assert reasons(expect(200, goldsmith, path)) == [EMOJI] * 10_000
    assert len(expect(200, keeper, "/issues")["items"]) == 100
    refusal = expect(409, keeper, f"{path}/move", {"job_id": 2, "reason": EMOJI})
    assert refusal["code"] == "too_many_moves", refusal

    piece = {"alloy_id": 1, "grams": 18}
    back = expect(201, goldsmith, f"{path}/returns", {"kind": "finished", **piece})["id"]
    expect(201, keeper, f"/returns/{back}/confirm", piece)
    expect(201, MANAGER, f"{path}/settlements", {"missing_fine": 1.5, "reason": "paid for"})
    expect(201, goldsmith, "/issues", {"job_id": 1, **METAL})


skip_without_psql()
with serving():
    expect(201, MANAGER, "/alloys", {"name": "18k", "share": 0.75})
    for name in ["ring", "chain"]:
        expect(201, MANAGER, "/jobs", {"name": name, "allowed_loss_percent": 2})
    keeper = hire("storekeeper", "storekeeper")
    check_full_page(keeper, CONTROLS)
    check_full_page(keeper, EMOJI)
    check_old_issue(keeper)
