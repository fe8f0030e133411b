#!/usr/bin/env python3
"""Fills the record with uses through the built server, and withdraws them after a restart."""
import json
import tempfile
from urllib.error import HTTPError

from built_server import server

CAUSES, FINDINGS = 299, 2_000
FULL = "An investigation can have up to 2,000 pieces of evidence."


class Case:
    def __init__(self, call, causes):
        self.id = call("investigations/open", title="Reset")
        fault = call("investigations/standing", id=self.id)["tree"]["branches"][0]["id"]
        self.causes = [call("drawing/add", id=self.id, parent_id=fault, title="Cause")
                       for _ in range(causes)]

    def attach(self, call, cause):
        call("evidence/attach", id=self.id, cause_id=self.causes[cause], title="Cause",
             stance="against", summary="A finding")

    def use(self, call, number, cause):
        call("evidence/reuse", id=self.id, number=number, cause_id=self.causes[cause],
             title="Cause", stance="in_favor")

    def tallies(self, call):
        tallies = call("investigations/standing", id=self.id)["tallies"]
        return [(tallies[it]["in_favor"], tallies[it]["against"]) for it in self.causes]


def refusal_of(send):
    try:
        send()
    except HTTPError as refusal:
        return json.load(refusal)["message"]


def a_use_counts_toward_the_limit(call):
    case = Case(call, 4)
    case.attach(call, 0)
    case.use(call, 1, 1)
    for _ in range(FINDINGS - 2):
        case.attach(call, 2)
    assert refusal_of(lambda: case.attach(call, 2)) == FULL
    assert refusal_of(lambda: case.use(call, 1, 3)) == FULL
    call("evidence/withdraw", id=case.id, number=1, reason="A slip")
    assert case.tallies(call) == [(0, 0), (0, 0), (0, FINDINGS - 2), (0, 0)]


def on_every_cause(call):
    """Six findings are on all the causes, and a seventh is on the first 206."""
    case = Case(call, CAUSES)
    for made in range(FINDINGS):
        if made % CAUSES == 0:
            case.attach(call, 0)
        else:
            case.use(call, made - made % CAUSES + 1, made % CAUSES)
    for cause in case.causes:
        call("rulings/rule", id=case.id, cause_id=cause, question={"title": "Cause"},
             seen_through=FINDINGS, verdict="open", reason="Too soon")
    return case


with tempfile.TemporaryDirectory() as folder:
    with server(folder) as call:
        a_use_counts_toward_the_limit(call)
        case = on_every_cause(call)
    with server(folder) as call:
        assert case.tallies(call) == [(0, 7)] + [(7, 0)] * 205 + [(6, 0)] * 93
        call("evidence/withdraw", id=case.id, number=6 * CAUSES + 1, reason="A slip")
        assert case.tallies(call) == [(0, 6)] + [(6, 0)] * 298
        assert call("investigations/summary", id=case.id)["progress"]["marked"] == 206
        exhibits = call("evidence/list", id=case.id)
        assert len(exhibits) == FINDINGS + 206
        assert len(exhibits[-1]["other_branch_ids"]) == CAUSES - 1
