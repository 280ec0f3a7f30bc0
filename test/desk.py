"""Helpers for the scripts, which start the built server and call it."""
import json
import os
import subprocess
import tarfile
import urllib.error
import urllib.request

OWNER, BOOKKEEPER = "olga-0123456789abcdef", "ann-0123456789abcdef"
MAX_BODY, MAX_STATEMENT, MAX_LINES, MAX_AMOUNT = 256 << 10, 8 << 20, 10_000, "9999999999.99"
DATA, LOG = os.environ.get("DATA", "data"), "server.log"


class Server:
    """Runs the server for a `with` block, on new books or on those in an archive in this folder."""

    def __init__(self, old_books=None):
        if old_books:
            with tarfile.open(os.path.join(os.path.dirname(os.path.abspath(__file__)), old_books)) as books:
                books.extractall(DATA)

    def __enter__(self):
        self.start()
        return self

    def __exit__(self, *_):
        self.kill()

    def start(self):
        tokens = {"OWNER_TOKENS": f"olga:{OWNER}", "BOOKKEEPER_TOKENS": f"ann:{BOOKKEEPER}"}
        with open(LOG, "a") as log:
            self.process = subprocess.Popen(
                [os.environ["PROGRAM"]], env={**os.environ, **tokens}, stdout=subprocess.PIPE, stderr=log
            )
        assert self.process.stdout.readline(), "the server didn't start"

    def kill(self):
        self.process.kill()
        self.process.wait()

    def stop(self):
        self.process.terminate()
        assert self.process.wait(30) == 0

    def crash_and_restart(self):
        self.kill()
        self.start()


def read_log():
    with open(LOG) as log:
        return log.read()


def compact(value):
    return json.dumps(value, separators=(",", ":"))


def call(method, path, body="", token=BOOKKEEPER):
    content_type = "text/csv" if path.startswith("/statements") else "application/json"
    headers = {"authorization": f"Bearer {token}", "content-type": content_type}
    request = urllib.request.Request(os.environ["URL"] + path, body.encode() or None, headers, method=method)
    try:
        with urllib.request.urlopen(request, timeout=60) as reply:
            return reply.status, reply.read()
    except urllib.error.HTTPError as refusal:
        return refusal.code, refusal.read()


def expect(status, *request, **options):
    got, body = call(*request, **options)
    assert got == status, (request[:2], got, body[:300])
    return body


def get(path):
    return json.loads(expect(200, "GET", path))


def report(month):
    """Returns the report's exact bytes."""
    return expect(200, "GET", f"/months/{month}/report")


def record(collection, id, amount, date="2026-11-04", **others):
    expect(201, "POST", f"/{collection}", compact({"id": id, "date": date, "amount": amount, **others}))


def read_everything():
    """Returns the reports of the months that the old books use, and every page of every list."""
    bodies = [report(month) for month in ("2026-10", "2026-11", "2026-12")]
    for collection in ("lines", "invoices", "fees"):
        cursor = ""
        while cursor is not None:
            bodies.append(expect(200, "GET", f"/{collection}?limit=1000&from={cursor}"))
            cursor = json.loads(bodies[-1])["next"]
    return bodies
