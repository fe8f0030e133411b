#!/usr/bin/env python3
"""A stranger fills an investigation with all that the server will take, and adds someone to it."""
import json
import tempfile
from urllib.error import HTTPError

from built_server import joined, server

WIDEST = "\N{SATELLITE}"  # Texts are limited in characters, and this takes four bytes.


def until_refused(send):
    """Returns how many calls worked, and why the next didn't."""
    for count in range(7_000):
        try:
            send(count)
        except HTTPError as refusal:
            return count, json.load(refusal).get("message")


with tempfile.TemporaryDirectory() as folder, server(folder) as victim:
    stranger = joined(folder, "mal")
    victim("investigations/open", title="Reset")
    id = stranger("investigations/open", title="Junk")
    stranger("team/add", id=id, emails=["lead@example.com"], seat="observer")
    fault = stranger("investigations/standing", id=id)["tree"]["branches"][0]["id"]
    cause = stranger("drawing/add", id=id, parent_id=fault, title="Cause")
    wording = {"title": "Cause", "notes": WIDEST * 4000}  # Each ruling is saved with these.
    stranger("drawing/reword", id=id, branch_id=cause,
             change={"was": wording | {"notes": ""}, "now": wording})
    ruled = until_refused(lambda made: stranger(
        "rulings/rule", id=id, cause_id=cause, seen_through=0, verdict="open", reason="Too soon",
        question={"title": "Cause", "replaces": made or None}))
    attached = until_refused(lambda _: stranger(
        "evidence/attach", id=id, cause_id=cause, title="Cause", stance="against",
        summary=WIDEST * 240, details=WIDEST * 4000, link="https://a.example/".ljust(2000, "x")))

    assert [it["title"] for it in victim("investigations/list")] == ["Junk", "Reset"]
    assert ruled == (2_000, "An investigation can have up to 2,000 rulings."), ruled
    assert attached == (2_000, "An investigation can have up to 2,000 pieces of evidence."), attached
    stranger("evidence/withdraw", id=id, number=1, reason="A slip")
    assert len(victim("evidence/list", id=id)) == 2_001

    stranger("drawing/reword", id=id, branch_id=cause,
             change={"was": wording, "now": wording | {"notes": WIDEST * 3999}})
    assert [it["notes_have_changed"] for it in victim("rulings/list", id=id)] == [True] * 2_000
    assert victim("history/page", id=id)["events"][0]["done"]["quote"] == wording["notes"]
