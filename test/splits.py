#!/usr/bin/env python3
"""Splits invoices on the built server: in an older version's books, deeply, widely and in a race."""
import json
from concurrent.futures import ThreadPoolExecutor

from desk import Server, call, compact, expect, get, read_everything, record, report

# The last version without splits saved these books, and gave this report. They have the line L-1
# and the invoice INV-1, and October 2026 is locked.
OLD_BOOKS = "books_before_splits.tar.gz"
OLD_REPORT = (
    b'{"month":"2026-10","totals":{"lines":500.00,"matched":0.00,"reversed":0.00,"unmatched_line'
    b's":500.00,"unmatched_invoices":1200.00,"unmatched_fees":0.00},"unmatched":{"lines":[{"id":'
    b'"L-1","date":"2026-10-15","month":"2026-10","amount":500.00,"description":""}],"invoices":'
    b'[{"id":"INV-1","date":"2026-10-02","month":"2026-10","amount":1200.00,"description":""}],"'
    b'fees":[]},"lines":[{"id":"L-1","date":"2026-10-15","month":"2026-10","amount":500.00,"desc'
    b'ription":""}],"matches":[],"reversals":[]}'
)


def split(id, parts):
    body = compact({"parts": [{"id": part, "amount": amount} for part, amount in parts]})
    return "POST", f"/invoices/{id}/split", body


def match(line, invoice):
    return "POST", "/matches", compact({"line": line, "invoices": [invoice]})


def split_in_old_books():
    assert json.loads(expect(201, *split("INV-1", [("P1", 500), ("P2", 700)])))["month"] == "2026-11"
    expect(201, *match("L-1", "P1"))
    assert get("/months/2026-11/report")["totals"]["unmatched_invoices"] == 700
    assert report("2026-10") == OLD_REPORT


def pay_in_a_thousand_installments():
    record("invoices", "LOAN", 2000)
    left = "LOAN"
    for n in range(1, 1001):
        expect(201, *split(left, [(f"paid-{n}", 1), (f"left-{n}", 2000 - n)]))
        record("lines", f"payment-{n}", 1)
        expect(201, *match(f"payment-{n}", f"paid-{n}"))
        left = f"left-{n}"
    assert get("/invoices/LOAN")["outstanding"] == 1000
    chain = [item for item in get("/invoices?limit=1000")["items"] if item["id"].startswith("left-")]
    assert len(chain) > 900 and all(item["outstanding"] == 1000 for item in chain)


def add_largest_split():
    whole = "w" * 100
    record("invoices", whole, 9_999_999_900, description="x" * 500)
    expect(201, *split(whole, [(f"{n:w>100}", 99_999_999) for n in range(100)]))
    assert get(f"/invoices/{whole}")["outstanding"] == 9_999_999_900


def race_to_split_and_match():
    record("invoices", "wanted", 10)
    requests = []
    for n in range(8):
        record("lines", f"racer-{n}", 10)
        requests += [split("wanted", [(f"four-{n}", 4), (f"six-{n}", 6)]), match(f"racer-{n}", "wanted")]
    with ThreadPoolExecutor(16) as pool:
        assert sorted(pool.map(lambda request: call(*request)[0], requests)) == [201] + [409] * 15


with Server(OLD_BOOKS) as server:
    split_in_old_books()
    pay_in_a_thousand_installments()
    add_largest_split()
    race_to_split_and_match()

    before = read_everything()
    server.crash_and_restart()
    assert read_everything() == before and report("2026-10") == OLD_REPORT
