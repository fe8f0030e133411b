#!/usr/bin/env python3
"""Reaches every limit at once, with the longest texts, and then reads, redraws and concludes.

It takes about twenty minutes, so the gate doesn't run it. After `stet build`:

    PROGRAM=tmp/main PORT=8090 URL=http://127.0.0.1:8090 slow/fullest_investigation.py
"""
import sys
import tempfile
from pathlib import Path

sys.path.append(str(Path(__file__).parent.parent / "test"))
from built_server import server

BOXES, LEVELS, FINDINGS, RULINGS = 300, 10, 2_000, 2_000


class Fullest:
    """An investigation in which every text is as long as it can be."""

    def __init__(self, call, letter):
        self.letter, self.title = letter, letter * 120
        self.notes, self.reason = letter * 4000, letter * 2000
        id = call("investigations/open", title=self.title, notes=self.notes)
        self.list = lambda: call("investigations/list")
        self.call = lambda export, **arguments: call(export, id=id, **arguments)
        self.fault = self.call("investigations/standing")["tree"]["branches"][0]["id"]
        self.made, self.in_force = 0, {}

    def reword(self, branch, was, now):
        self.call("drawing/reword", branch_id=branch, change={"was": was, "now": now})

    def add(self, parent):
        branch = self.call("drawing/add", parent_id=parent, title=self.title)
        self.reword(branch, {"title": self.title, "notes": ""},
                    {"title": self.title, "notes": self.notes})
        return branch

    def retitle(self, branch):
        self.reword(branch, {"title": self.title, "notes": self.notes},
                    {"title": self.title[1:], "notes": self.notes})

    def rule(self, cause, seen, broader=()):
        question = {"title": self.title, "replaces": self.in_force.get(cause), "broader": broader}
        self.call("rulings/rule", cause_id=cause, seen_through=seen, verdict="ruled_out",
                  reason=self.reason, question=question)
        self.made += 1
        self.in_force[cause] = self.made

    def attach_all(self, cause, count=FINDINGS):
        for _ in range(count):
            self.call("evidence/attach", cause_id=cause, title=self.title, stance="against",
                      summary=self.letter * 240, details=self.notes,
                      link="https://a.example/".ljust(2000, "x"))

    def withdraw_all(self):
        for number in range(1, FINDINGS + 1):
            self.call("evidence/withdraw", number=number, reason=self.reason)

    def conclude(self):
        [summary] = self.list()
        self.call("conclusion/conclude", revision=summary["revision"], text=self.reason)
        return summary["progress"]


def on_one_cause(it):
    """The whole record goes on one cause, which takes the most memory to sum up."""
    cause = [it.add(it.fault) for _ in range(BOXES - 1)][0]
    for _ in range(RULINGS - 1):
        it.rule(cause, 0)
    it.attach_all(cause)
    it.withdraw_all()
    it.rule(cause, 2 * FINDINGS)

    it.retitle(cause)
    it.call("drawing/set_gate", branch_id=it.fault, gate="needs_all")
    assert it.conclude()["moot"] == BOXES - 2
    assert len(it.call("investigations/standing")["tallies"]) == BOXES - 1
    for only in [None, cause]:
        exhibits = it.call("evidence/list", cause_id=only)
        assert len(exhibits) == 2 * FINDINGS and exhibits[-1]["old_title"] == it.title
        rulings = it.call("rulings/list", cause_id=only)
        assert len(rulings) == RULINGS and rulings[-1]["old_title"] == it.title


def above_every_cause(it):
    """All the evidence is at the top of the deepest tree, so it bears on every ruling."""
    levels = [it.add(it.fault)]
    top = levels[0]
    it.attach_all(top)
    while len(levels) < LEVELS - 1:
        levels.append(it.add(levels[-1]))
    causes = [it.add(levels[-1]) for _ in range(BOXES - LEVELS)]
    for made in range(RULINGS - len(causes)):
        it.rule(causes[made % len(causes)], FINDINGS, [top])
    it.withdraw_all()

    it.call("drawing/move", to={"id": levels[-1], "parent": top})
    assert it.list()[0]["progress"]["marked"] == len(causes)
    for cause in causes:
        it.rule(cause, 2 * FINDINGS, [top])
    assert it.conclude()["ruled_out"] == len(causes)
    assert len(it.call("evidence/list", cause_id=causes[0])) == 2 * FINDINGS


def shared_at_every_level(it):
    """Every level has evidence, and each cause has a place at every level."""
    levels = [it.add(it.fault)]
    while len(levels) < LEVELS:
        it.attach_all(levels[-1], FINDINGS // (LEVELS - 1))
        levels.append(it.add(levels[-1]))
    causes = [levels.pop()]
    it.attach_all(causes[0], FINDINGS % (LEVELS - 1))
    causes += [it.add(levels[-1]) for _ in range((BOXES - LEVELS) // LEVELS - 1)]
    for cause in causes:
        for parent in [it.fault] + levels[:-1]:
            it.call("drawing/share", parent_id=parent, cause_id=cause)
    for made in range(RULINGS - len(causes)):
        it.rule(causes[made % len(causes)], FINDINGS, levels)
    it.withdraw_all()

    assert it.list()[0]["progress"]["marked"] == len(causes)
    for cause in causes:
        it.rule(cause, 2 * FINDINGS, levels)
    last = it.call("investigations/standing")["tree"]["branches"][-1]["id"]
    it.call("drawing/remove", branch_id=last, seen=[last], staying=[causes[-1]])
    it.call("drawing/share", parent_id=levels[-2], cause_id=causes[-1])
    it.retitle(causes[0])
    assert len(it.call("investigations/standing")["tree"]["branches"]) == BOXES
    assert it.conclude()["ruled_out"] == len(causes)
    assert len(it.call("evidence/list", cause_id=causes[0])) == 2 * FINDINGS


def used_on_every_cause(it):
    """A few findings are used until the record is full, so each is listed hundreds of times."""
    levels = [it.add(it.fault)]
    while len(levels) < LEVELS - 1:
        levels.append(it.add(levels[-1]))
    causes = [it.add(levels[-1]) for _ in range(BOXES - LEVELS)]
    numbers = range(1, FINDINGS + 1, len(causes))
    for number in numbers:
        it.attach_all(causes[0], 1)
        for cause in causes[1:FINDINGS + 1 - number]:
            it.call("evidence/reuse", number=number, cause_id=cause, title=it.title,
                    stance="in_favor")
    for made in range(RULINGS - len(causes)):
        it.rule(causes[made % len(causes)], FINDINGS)
    for number in numbers:
        it.call("evidence/withdraw", number=number, reason=it.reason)

    assert it.list()[0]["progress"]["marked"] == len(causes)
    for cause in causes:
        it.rule(cause, FINDINGS + len(numbers))
        it.retitle(cause)
    assert it.conclude()["ruled_out"] == len(causes)
    assert len(it.call("evidence/list")) == 2 * FINDINGS
    assert len(it.call("evidence/list", cause_id=causes[1])) == 2 * len(numbers)


# The first letter takes the most memory, and the second the most room in a reply.
for fill_and_use in [on_one_cause, above_every_cause, shared_at_every_level, used_on_every_cause]:
    for letter in ["\N{SATELLITE}", "\x01"]:
        with tempfile.TemporaryDirectory() as folder, server(folder) as call:
            fill_and_use(Fullest(call, letter))
