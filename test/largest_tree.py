#!/usr/bin/env python3
"""Draws the largest tree through the built server, and reads it back after a restart."""
import json
import tempfile
from urllib.error import HTTPError

from built_server import server

EXPLANATIONS, CAUSES_EACH, FINDINGS_EACH = 23, 12, 4  # With the fault, that's 300 boxes.


def fill(call):
    """Rules out each explanation's first cause, which fells the 11 that need all of theirs."""
    id = call("investigations/open", title="Reset")
    fault = call("investigations/standing", id=id)["tree"]["branches"][0]["id"]
    seen = 0
    for e in range(EXPLANATIONS):
        explanation = call("drawing/add", id=id, parent_id=fault, title=f"Explanation {e}")
        if e % 2 == 1:
            call("drawing/set_gate", id=id, branch_id=explanation, gate="needs_all")
        for c in range(CAUSES_EACH):
            title = f"Cause {e}.{c}"
            cause = call("drawing/add", id=id, parent_id=explanation, title=title)
            for _ in range(FINDINGS_EACH):
                call("evidence/attach", id=id, cause_id=cause, title=title, stance="against",
                     summary="A finding", details="x" * 4000)
                seen += 1
            if c == 0:
                call("rulings/rule", id=id, cause_id=cause, question={"title": title},
                     seen_through=seen, verdict="ruled_out", reason="It held")
    return id, fault


with tempfile.TemporaryDirectory() as folder:
    with server(folder) as call:
        id, fault = fill(call)
    with server(folder) as call:
        progress = call("investigations/summary", id=id)["progress"]
        expected = {"open": 12 * 11, "confirmed": 0, "ruled_out": 23, "moot": 11 * 11, "marked": 0}
        assert progress == expected, progress
        assert len(call("evidence/list", id=id)) == 23 * 12 * 4
        try:
            call("drawing/add", id=id, parent_id=fault, title="One too many")
            raise AssertionError("a 301st box was accepted")
        except HTTPError as refusal:
            assert "up to 300 boxes" in json.load(refusal)["message"]
