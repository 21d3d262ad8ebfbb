#!/usr/bin/env python3
"""Checks that the built server keeps a clue of 300 characters, and refuses a longer one.

The page stops a longer one before it's sent, so this calls the server directly.
"""
import urllib.error

from built_server import running, signed_in

CLUE = "🫖" * 300
LINES = [{"id": id, "text": text, "after": [], "block_ends": []} for id, text in enumerate(["hop", "rest"])]
FORM = {"title": "Longest", "task": "Any order will do.", "lines": LINES, "decoys": [], "clue": CLUE}


def check_refused(mentor, route, **arguments):
    try:
        mentor(route, **arguments)
        raise AssertionError(f"{route} took a clue of 301 characters")
    except urllib.error.HTTPError as refusal:
        reason = refusal.read().decode()
        assert refusal.code == 400 and "Keep the clue to 300 characters" in reason, reason


with running():
    mentor = signed_in("admin")
    id = mentor("puzzles/add", form=FORM)
    longer = FORM | {"title": "Longer", "clue": CLUE + "!"}
    check_refused(mentor, "puzzles/add", form=longer)
    check_refused(mentor, "puzzles/update", id=id, change={"was": FORM, "now": longer})
    assert mentor("puzzles/get", id=id)["form"] == FORM
    assert len(mentor("results/overview")) == 1
