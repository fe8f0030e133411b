#!/usr/bin/env python3
"""Gives one cause as many places as a tree has room for, and reads it back after a restart."""
import json
import tempfile
from urllib.error import HTTPError

from built_server import server

PLACES = 150  # One is just under the fault, and each of the others has an explanation to itself.
NOTES = "\N{SATELLITE}" * 4000


def fill(call):
    """Leaves a finding on each explanation, and rules the cause out on all but the last."""
    id = call("investigations/open", title="Reset")
    fault = call("investigations/standing", id=id)["tree"]["branches"][0]["id"]
    cause = call("drawing/add", id=id, parent_id=fault, title="Cold bay")
    above = [call("drawing/add", id=id, parent_id=fault, title="Why") for _ in range(PLACES - 1)]
    for explanation in above:
        call("evidence/attach", id=id, cause_id=explanation, title="Why", stance="against",
             summary="A finding")
        call("drawing/share", id=id, parent_id=explanation, cause_id=cause)
    call("drawing/reword", id=id, branch_id=cause, change={
        "was": {"title": "Cold bay", "notes": ""}, "now": {"title": "Cold deck", "notes": NOTES}})
    call("rulings/rule", id=id, cause_id=cause, question={"title": "Cold deck", "broader": above},
         seen_through=len(above) - 1, verdict="ruled_out", reason="It held")
    return id, cause


with tempfile.TemporaryDirectory() as folder:
    with server(folder) as call:
        id, cause = fill(call)
    with server(folder) as call:
        board = call("investigations/standing", id=id)
        branches = board["tree"]["branches"]
        assert len(branches) == 300 and sum(it["notes"] == NOTES for it in branches) == PLACES
        assert list(board["tallies"]) == [cause] and board["tallies"][cause]["unseen"] == 1
        progress = call("investigations/summary", id=id)["progress"]
        expected = {"open": 0, "confirmed": 0, "ruled_out": 1, "moot": 0, "marked": 1}
        assert progress == expected, progress
        try:
            last = branches[-1]["id"]
            call("drawing/remove", id=id, branch_id=last, seen=[last], staying=[cause])
            raise AssertionError("removing a place cleared a mark")
        except HTTPError as refusal:
            assert "which evidence bears on “Cold deck”" in json.load(refusal)["message"]

        call("drawing/remove", id=id, branch_id=cause, seen=[cause], staying=[cause])
        assert len(call("evidence/list", id=id, cause_id=cause)) == PLACES - 1
