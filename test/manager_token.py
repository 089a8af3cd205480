#!/usr/bin/env python3
"""The program doesn't start, or touch the database, until MANAGER_TOKEN has at least 16 bytes."""
import os
import subprocess

from harness import expect, run_sql, serving, skip_without_psql


def check_refused(setting):
    others = {name: value for name, value in os.environ.items() if name != "MANAGER_TOKEN"}
    ended = subprocess.run(
        [os.environ["PROGRAM"]], env={**others, **setting}, capture_output=True, timeout=60
    )
    assert ended.returncode == 2 and b"MANAGER_TOKEN" in ended.stderr, ended
    tables = run_sql("select tablename from pg_tables where schemaname = 'public'")
    assert tables == "", tables


skip_without_psql()
check_refused({})
check_refused({"MANAGER_TOKEN": "x" * 15})
with serving(manager_token="x" * 16):
    assert expect(200, "x" * 16, "/me") == {"id": 1, "name": "Manager", "role": "manager"}
