#!/usr/bin/env python3
"""Tries the built server on real sockets and files: a race, the largest requests, and a kill."""
import json
import os
from concurrent.futures import ThreadPoolExecutor

from desk import OWNER, call, compact, expect, start

MAX_LINES, MAX_BODY, MAX_AMOUNT = 10_000, 256 << 10, "9999999999.99"


def record(collection, id, amount):
    expect(201, "POST", f"/{collection}", compact({"id": id, "date": "2026-01-15", "amount": amount}))


def race_for_one_invoice(pool):
    record("invoices", "wanted", 5)
    for n in range(32):
        record("lines", f"racer-{n}", 5)
    claims = [compact({"line": f"racer-{n}", "invoices": ["wanted"]}) for n in range(32)]
    statuses = pool.map(lambda claim: call("POST", "/matches", claim)[0], claims)
    assert sorted(statuses) == [201] + [409] * 31


def import_largest_statement():
    def statement(count, description):
        rows = (f"{n:0100},2026-01-20,{MAX_AMOUNT},{description}\n" for n in range(count))
        return "id,date,amount,description\n" + "".join(rows)

    expect(413, "POST", "/statements", statement(MAX_LINES + 1, ""))
    imported = expect(200, "POST", "/statements", statement(MAX_LINES, "x" * 500))
    assert json.loads(imported)["added"] == MAX_LINES


def add_largest_match(pool):
    ids = [f"{n:020}" for n in range((MAX_BODY - 100) // 23)]
    list(pool.map(lambda id: record("invoices", id, 1), ids))
    record("lines", "payout", len(ids))
    return json.loads(expect(201, "POST", "/matches", compact({"line": "payout", "invoices": ids})))["id"]


os.umask(0o022)
server = start()
try:
    with ThreadPoolExecutor(32) as threads:
        race_for_one_invoice(threads)
        match_id = add_largest_match(threads)
    import_largest_statement()

    reviewed = expect(200, "GET", "/months/2026-01/report")
    assert b'"unmatched_lines":100000000000055.00' in reviewed
    expect(201, "POST", "/months/2026-01/lock", token=OWNER)
    expect(201, "POST", f"/matches/{match_id}/reversal", "{}")

    server.kill()
    server.wait()
    server = start()
    assert expect(200, "GET", "/months/2026-01/report") == reviewed
    assert len(json.loads(expect(200, "GET", "/months/2026-02/report"))["reversals"]) == 1

    server.terminate()
    assert server.wait(30) == 0

    saved = [os.path.join(folder, name) for folder, _, names in os.walk(os.environ.get("DATA", "data")) for name in names]
    assert saved and all(os.stat(path).st_mode & 0o077 == 0 for path in saved), "others can read the books"
    with open("server.log") as log:
        assert "0123456789abcdef" not in log.read(), "a token is in the log"
finally:
    server.kill()
