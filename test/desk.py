"""Helpers for the scripts, which start the built server and call it."""
import json
import os
import subprocess
import urllib.error
import urllib.request

OWNER, BOOKKEEPER = "olga-0123456789abcdef", "ann-0123456789abcdef"


def start():
    tokens = {"OWNER_TOKENS": f"olga:{OWNER}", "BOOKKEEPER_TOKENS": f"ann:{BOOKKEEPER}"}
    with open("server.log", "a") as log:
        started = subprocess.Popen(
            [os.environ["PROGRAM"]], env={**os.environ, **tokens}, stdout=subprocess.PIPE, stderr=log
        )
    assert started.stdout.readline(), "the server didn't start"
    return started


def compact(value):
    return json.dumps(value, separators=(",", ":"))


def call(method, path, body="", token=BOOKKEEPER):
    content_type = "text/csv" if path.startswith("/statements") else "application/json"
    headers = {"authorization": f"Bearer {token}", "content-type": content_type}
    request = urllib.request.Request(os.environ["URL"] + path, body.encode() or None, headers, method=method)
    try:
        with urllib.request.urlopen(request, timeout=60) as reply:
            return reply.status, reply.read()
    except urllib.error.HTTPError as refusal:
        return refusal.code, refusal.read()


def expect(status, *request, **options):
    got, body = call(*request, **options)
    assert got == status, (request[:2], got, body[:300])
    return body
