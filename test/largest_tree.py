#!/usr/bin/env python3
"""Draws the largest tree through the built server, and reads it back after a restart."""
import contextlib
import json
import os
import subprocess
import tempfile
import time
import uuid
from urllib.error import HTTPError
from urllib.request import HTTPCookieProcessor, ProxyHandler, Request, build_opener

EXPLANATIONS, CAUSES_EACH, FINDINGS_EACH = 23, 12, 4  # With the fault, that's 300 boxes.


@contextlib.contextmanager
def server(data):
    settings = {"DATA": data, "ADMIN_EMAIL": "lead@example.com", "ADMIN_PASSWORD": "a-long-password"}
    quiet = {"stdout": subprocess.DEVNULL, "stderr": subprocess.DEVNULL}
    process = subprocess.Popen([os.environ["PROGRAM"]], env=os.environ | settings, **quiet)
    try:
        yield signed_in(os.environ["URL"])
    finally:
        process.kill()
        process.wait()


def signed_in(origin):
    """Waits for the server, and returns a function that calls an export as the lead."""
    opener = build_opener(ProxyHandler({}), HTTPCookieProcessor())

    def call(export, **arguments):
        headers = {"content-type": "application/json", "origin": origin,
                   "idempotency-key": str(uuid.uuid4())}
        request = Request(f"{origin}/_calls/{export}", json.dumps(arguments).encode(), headers)
        return json.load(opener.open(request, timeout=30))

    for _ in range(300):
        with contextlib.suppress(OSError):
            opener.open(f"{origin}/healthz")
            break
        time.sleep(0.1)
    call("account/sign_in", email="lead@example.com", password="a-long-password")
    return call


def fill(call):
    """Rules out each explanation's first cause, which fells the 11 that need all of theirs."""
    id = call("investigations/open", title="Reset")
    fault = call("investigations/standing", id=id)["tree"]["branches"][0]["id"]
    seen = 0
    for e in range(EXPLANATIONS):
        explanation = call("drawing/add", id=id, parent_id=fault, title=f"Explanation {e}")
        if e % 2 == 1:
            call("drawing/set_gate", id=id, branch_id=explanation, gate="needs_all")
        for c in range(CAUSES_EACH):
            title = f"Cause {e}.{c}"
            cause = call("drawing/add", id=id, parent_id=explanation, title=title)
            for _ in range(FINDINGS_EACH):
                call("evidence/attach", id=id, cause_id=cause, title=title, stance="against",
                     summary="A finding", details="x" * 4000)
                seen += 1
            if c == 0:
                call("rulings/rule", id=id, cause_id=cause, question={"title": title},
                     seen_through=seen, verdict="ruled_out", reason="It held")
    return id, fault


with tempfile.TemporaryDirectory() as folder:
    with server(f"{folder}/data") as call:
        id, fault = fill(call)
    with server(f"{folder}/data") as call:
        progress = call("investigations/summary", id=id)["progress"]
        expected = {"open": 12 * 11, "confirmed": 0, "ruled_out": 23, "moot": 11 * 11, "marked": 0}
        assert progress == expected, progress
        assert len(call("evidence/list", id=id)) == 23 * 12 * 4
        try:
            call("drawing/add", id=id, parent_id=fault, title="One too many")
            raise AssertionError("a 301st box was accepted")
        except HTTPError as refusal:
            assert "up to 300 boxes" in json.load(refusal)["message"]
