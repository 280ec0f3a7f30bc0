#!/usr/bin/env python3
"""Corrects entries on the built server: in an older version's books, at the limits and in a race."""
import hashlib
import json
from concurrent.futures import ThreadPoolExecutor

from desk import MAX_BODY, Server, call, compact, expect, get, read_everything, read_log, record, report

# The last version without corrections saved these books, and gave a report with this hash. October
# 2026 is locked. Its line L-1 is matched to P1, a part of November's INV-1, and F-1 is November's.
OLD_BOOKS = "books_before_corrections.tar.gz"
OLD_REPORT_HASH = "54ba17e379f8e6d214ec77778134ba166bf21e431710169cb3171208b2460235"


def correct(status, path, **fields):
    return json.loads(expect(status, "PATCH", path, compact(fields)))


def correct_old_books():
    fee = correct(200, "/fees/F-1", amount=8.7)
    assert (fee["amount"], fee["description"]) == (8.7, "Card")
    assert correct(200, "/invoices/INV-1", description="Acme Ltd")["outstanding"] == 700
    assert correct(200, "/invoices/P1", description="Deposit")["match_id"]
    assert correct(409, "/invoices/P1", amount=501)["error"] == "part"
    assert correct(409, "/lines/L-1", description="")["error"] == "locked"


def make_largest_correction():
    whole = "w" * 100
    path = f"/invoices/{whole}"
    record("invoices", whole, 1)
    body = compact({"amount": 9_999_999_900, "description": "\x01" * 500})
    expect(413, "PATCH", path, body.ljust(MAX_BODY + 1))
    expect(200, "PATCH", path, body.ljust(MAX_BODY))
    parts = [{"id": f"{n:w>100}", "amount": 99_999_999} for n in range(100)]
    expect(201, "POST", f"{path}/split", compact({"parts": parts}))
    assert expect(200, "PATCH", path, compact({"description": "\x02" * 500})) == expect(200, "GET", path)


def race_to_correct_and_match(pool, id):
    record("invoices", id, 10)
    record("lines", id, 10)
    requests = [("PATCH", f"/invoices/{id}", compact({"amount": 12}))] * 7
    requests.insert(3, ("POST", "/matches", compact({"line": id, "invoices": [id]})))
    statuses = sorted(pool.map(lambda request: call(*request)[0], requests))
    amount = get(f"/invoices/{id}")["amount"]
    assert (statuses, amount) in (([201] + [409] * 7, 10), ([200] * 7 + [422], 12))


with Server(OLD_BOOKS) as server:
    correct_old_books()
    make_largest_correction()
    with ThreadPoolExecutor(8) as threads:
        for n in range(20):
            race_to_correct_and_match(threads, f"raced-{n}")

    before = read_everything()
    server.crash_and_restart()
    assert read_everything() == before
    assert hashlib.sha256(report("2026-10")).hexdigest() == OLD_REPORT_HASH
    assert "PATCH /fees/:id caller ann on F-1" in read_log(), "the log doesn't say who corrected it"
