#!/usr/bin/env python3
"""Asks for a report on 100,000 issues. Each has a job of its own and lots of different alloys, so
that every lot makes a line. There are three to an issue, unless an argument says how many."""
import sys
from decimal import Decimal

from harness import MANAGER, expect, run_sql, serving, skip_without_psql

ISSUES, GOLDSMITHS = 100_000, 50
LOTS = int(sys.argv[1]) if len(sys.argv) > 1 else 3

# Requests would take half an hour, so this writes the rows that they would. Nothing else will
# write to this database, so it does without the rules and the foreign keys, which take minutes.
# An issue is 10 g of each alloy, and comes back as the first, 0.5 g short. The second is charged.
TABLES = ["issue", "metal_return", "lot", "weighing", "issue_part"]
ROWS = f"""
  begin;
  {"".join(f"alter table {table} disable trigger user;" for table in TABLES)}
  select format('alter table %s drop constraint %I', conrelid::regclass, conname)
    from pg_constraint where contype = 'f' \\gexec
  insert into person (name, role) values ('keeper', 'storekeeper');
  insert into person (name, role)
    select 'goldsmith ' || n, 'goldsmith' from generate_series(1, {GOLDSMITHS}) n;
  insert into alloy (name, share) select 'alloy ' || n, 0.5 from generate_series(1, {LOTS}) n;
  insert into job (name, allowed_loss_percent)
    select 'A signet ring in two colours, order ' || n, 2 from generate_series(1, {ISSUES}) n;
  insert into issue (goldsmith_id, job_id, lot_count, allowed_loss_percent, stage, issued_fine,
      returned_fine, standing)
    select 3 + id % {GOLDSMITHS}, id, {LOTS}, 2, 'confirmed', {5 * LOTS}, {5 * LOTS - 0.25},
      'matched' from job;
  insert into metal_return (issue_id, goldsmith_id, kind, declared_by, stage)
    select id, goldsmith_id, 'finished', 2, 'confirmed' from issue;
  insert into lot (issue_id, goldsmith_id, return_id, number, alloy_id, grams)
    select issue.id, goldsmith_id, null, alloy.id, alloy.id, 10 from issue, alloy
    union all select issue_id, goldsmith_id, id, 1, 1, {10 * LOTS - 0.5} from metal_return;
  insert into weighing
      (issue_id, goldsmith_id, return_id, lot, alloy_id, share, grams, fine_grams, weighed_by)
    select issue_id, goldsmith_id, return_id, number, alloy_id, 0.5, grams, grams * 0.5, 2 from lot;
  insert into issue_part
    select issue.id, goldsmith_id, alloy.id, 5, case alloy.id when 2 then 0.25 else 0 end
    from issue, alloy;
  commit;
  analyze person, alloy, job, {", ".join(TABLES)};
"""


def check_report(query, lots):
    """Every goldsmith has the same share of the issues, and `lots` lines for each."""
    path = f"/reports/losses?from=2000-01-01&to=9999-12-31&{query}"
    goldsmiths = expect(200, MANAGER, path, timeout=300)["goldsmiths"]
    issues = ISSUES // GOLDSMITHS
    assert len(goldsmiths) == GOLDSMITHS
    for goldsmith in goldsmiths:
        totals = goldsmith["totals"]
        assert len(goldsmith["by_job_and_alloy"]) == issues * lots
        assert (totals["issues"], totals["issued_fine"]) == (issues, 5 * issues * lots), totals
        assert totals["lost_fine"] == Decimal("0.25") * issues, totals


skip_without_psql()
with serving():
    run_sql(ROWS)
    check_report("alloy_id=2", 1)
    check_report("rank=lost", LOTS)
    check_report("rank=missing", LOTS)
