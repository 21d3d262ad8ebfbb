#!/usr/bin/env python3
"""Starts the built server on a club's data from the last release without clues.

Its one puzzle has two blocks. Ann solved it with help, Bo is stuck, and Cy solved it unaided.
"""
from built_server import running, signed_in
from old_club import OldClub

CLUE = "Finish one loop first."

club = OldClub("before_clues")

with running():
    club.check_replies()

    # Adding a clue changes nothing but the form, and what each learner is told of the clue.
    was = club.puzzle["form"]
    club.puzzle["form"] = was | {"clue": CLUE}
    signed_in("admin")("puzzles/update", id=club.id, change={"was": was, "now": club.puzzle["form"]})
    for board, clue in zip(club.boards, [{"shown": CLUE}, "ready", {"shown": CLUE}], strict=True):
        board["clue"] = clue
    club.check_replies()
    signed_in("bo")("practice/show_clue", id=club.id)

with running():
    assert signed_in("bo")("practice/board", id=club.id)["clue"] == {"shown": CLUE}
