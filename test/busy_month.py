#!/usr/bin/env python3
"""Takes the built server through one month: a race, the largest requests, and a kill."""
import json
import os
from concurrent.futures import ThreadPoolExecutor

from desk import (
    DATA, MAX_AMOUNT, MAX_BODY, MAX_LINES, OWNER, Server, call, compact, expect, read_log, record, report,
)

DATE = "2026-01-15"


def race_for_one_invoice(pool):
    record("invoices", "wanted", 5, DATE)
    for n in range(32):
        record("lines", f"racer-{n}", 5, DATE)
    claims = [compact({"line": f"racer-{n}", "invoices": ["wanted"]}) for n in range(32)]
    statuses = pool.map(lambda claim: call("POST", "/matches", claim)[0], claims)
    assert sorted(statuses) == [201] + [409] * 31


def import_largest_statement():
    def statement(count, description):
        rows = (f"{n:0100},2026-01-20,{MAX_AMOUNT},{description}\n" for n in range(count))
        return "id,date,amount,description\n" + "".join(rows)

    expect(413, "POST", "/statements", statement(MAX_LINES + 1, ""))
    imported = expect(200, "POST", "/statements", statement(MAX_LINES, "x" * 500))
    assert json.loads(imported)["added"] == MAX_LINES


def add_largest_match(pool):
    ids = [f"{n:020}" for n in range((MAX_BODY - 100) // 23)]
    list(pool.map(lambda id: record("invoices", id, 1, DATE), ids))
    record("lines", "payout", len(ids), DATE)
    return json.loads(expect(201, "POST", "/matches", compact({"line": "payout", "invoices": ids})))["id"]


os.umask(0o022)
with Server() as server:
    with ThreadPoolExecutor(32) as threads:
        race_for_one_invoice(threads)
        match_id = add_largest_match(threads)
    import_largest_statement()

    reviewed = report("2026-01")
    assert b'"unmatched_lines":100000000000055.00' in reviewed
    expect(201, "POST", "/months/2026-01/lock", token=OWNER)
    expect(201, "POST", f"/matches/{match_id}/reversal", "{}")

    server.crash_and_restart()
    assert report("2026-01") == reviewed
    assert len(json.loads(report("2026-02"))["reversals"]) == 1

    server.stop()
    saved = [os.path.join(folder, name) for folder, _, names in os.walk(DATA) for name in names]
    assert saved and all(os.stat(path).st_mode & 0o077 == 0 for path in saved), "others can read the books"
    assert "0123456789abcdef" not in read_log(), "a token is in the log"
