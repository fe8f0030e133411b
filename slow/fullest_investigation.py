#!/usr/bin/env python3
"""Reaches every limit at once, with the longest texts, and then reads, redraws and concludes.

It takes a few minutes, so the gate doesn't run it. After `stet build`:

    PROGRAM=tmp/main PORT=8090 URL=http://127.0.0.1:8090 slow/fullest_investigation.py
"""
import sys
import tempfile
from pathlib import Path

sys.path.append(str(Path(__file__).parent.parent / "test"))
from built_server import server

BOXES, FINDINGS, RULINGS = 300, 2_000, 2_000


def fill_and_use(call, letter):
    title, notes, reason = letter * 120, letter * 4000, letter * 2000
    id = call("investigations/open", title=title, notes=notes)
    fault = call("investigations/standing", id=id)["tree"]["branches"][0]["id"]

    def add_cause():
        cause = call("drawing/add", id=id, parent_id=fault, title=title)
        call("drawing/reword", id=id, branch_id=cause,
             change={"was": {"title": title, "notes": ""}, "now": {"title": title, "notes": notes}})
        return cause

    # The whole record goes on one cause, which takes the most memory to sum up.
    cause = [add_cause() for _ in range(BOXES - 1)][0]

    def rule(made, seen):
        call("rulings/rule", id=id, cause_id=cause, seen_through=seen, verdict="ruled_out",
             reason=reason, question={"title": title, "replaces": made or None})

    for made in range(RULINGS - 1):
        rule(made, 0)
    for _ in range(FINDINGS):
        call("evidence/attach", id=id, cause_id=cause, title=title, stance="against",
             summary=letter * 240, details=notes, link="https://a.example/".ljust(2000, "x"))
    for number in range(1, FINDINGS + 1):
        call("evidence/withdraw", id=id, number=number, reason=reason)
    rule(RULINGS - 1, 2 * FINDINGS)

    call("drawing/set_gate", id=id, branch_id=fault, gate="needs_all")
    [summary] = call("investigations/list")
    assert summary["progress"]["moot"] == BOXES - 2, summary["progress"]
    call("conclusion/conclude", id=id, revision=summary["revision"], text=reason)
    assert len(call("investigations/standing", id=id)["tallies"]) == BOXES - 1
    for only in [None, cause]:
        assert len(call("evidence/list", id=id, cause_id=only)) == 2 * FINDINGS
        assert len(call("rulings/list", id=id, cause_id=only)) == RULINGS


# The first takes the most memory, and the second the most room in a reply.
for letter in ["\N{SATELLITE}", "\x01"]:
    with tempfile.TemporaryDirectory() as folder, server(folder) as call:
        fill_and_use(call, letter)
