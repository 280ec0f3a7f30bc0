#!/usr/bin/env python3
"""Checks totals and the log on the built server: in older books, at the limits and in a race."""
import hashlib
import json
import re
from concurrent.futures import ThreadPoolExecutor

from desk import MAX_AMOUNT, MAX_LINES, MAX_STATEMENT, Server, compact, expect, read_log, record, report

# The last version without matched_invoices saved these books, and gave October's locked report and
# the list of lines with these hashes. L-1 and L-2 were imported with line breaks in their
# descriptions. In November, L-3 is matched to an invoice of 200 less a fee of 5.
OLD_BOOKS = "books_before_totals.tar.gz"
OLD_REPORT_HASH = "cd943f79072480ee711f42cc378c82e65214dd084bfefdea3fdc4b514501d4e8"
OLD_LINES_HASH = "4a5712d6d644a752ba14aa0368b808f8e3ba4e0cae44da9fa8341a752b55f979"


def read_old_books():
    assert hashlib.sha256(report("2026-10")).hexdigest() == OLD_REPORT_HASH
    lines = expect(200, "GET", "/lines")
    assert hashlib.sha256(lines).hexdigest() == OLD_LINES_HASH
    assert json.loads(lines)["items"][0]["description"] == "Acme\nsecond line"
    november = report("2026-11")
    assert b'"matched":195.00,"matched_invoices":200.00,"matched_fees":5.00,' in november


def import_largest_statement():
    rows = (f"{n:0100},2026-12-01,{'x' * 500},{'y,' * 96}{MAX_AMOUNT}" for n in range(MAX_LINES))
    file = ("id,date,description," + "other," * 96 + "amount\n" + "\n".join(rows)).ljust(MAX_STATEMENT)
    path = "/statements?total=99999999999900.00"
    refusal = expect(422, "POST", path, file.rstrip()[:-1])
    assert b"99999999999899.91" in refusal and b"99999999999900.00" in refusal
    assert json.loads(expect(200, "POST", path, file))["added"] == MAX_LINES


def race_to_correct(pool, id):
    record("lines", id, 0)
    path = "/lines/" + id.replace(" ", "%20")
    list(pool.map(lambda n: expect(200, "PATCH", path, compact({"amount": n})), range(1, 201)))
    expect(204, "DELETE", path)


def check_log(log, id):
    """Follows the line from its first amount, through every correction, to its deletion."""
    changes = re.findall(rf'line "{id}" corrected by ann from (\S+) to (\S+)\n', log)
    assert len(changes) == 200
    following, amount = dict(changes), "0.00"
    for _ in changes:
        amount = following.pop(amount)
    assert log.count(f'line "{id}" dated 2026-11-04 for {amount} deleted by ann\n') == 1


with Server(OLD_BOOKS) as server:
    read_old_books()
    import_largest_statement()
    longest_id = "a " + "w" * 98
    with ThreadPoolExecutor(8) as threads:
        race_to_correct(threads, longest_id)

    server.stop()
    check_log(read_log(), longest_id)
