#!/usr/bin/env python3
"""Starts the built server on a club's data from the last release without blocks.

Its one puzzle has two loops, and Ann solved it, with help, by putting one inside the other.
"""
import itertools

from built_server import running, signed_in
from old_club import OldClub

club = OldClub("before_blocks")
lines = club.puzzle["form"]["lines"]
for line in lines:
    line["block_ends"] = []

with running():
    club.check_replies()

    # These are all the ways to weave the two loops together, and each is still accepted.
    texts = [line["text"] for line in lines]
    woven = set()
    for places in itertools.combinations(range(6), 3):
        first, second = iter(texts[:3]), iter(texts[3:])
        woven.add(tuple(next(first if at in places else second) for at in range(6)))
    assert len(woven) == 14
    ann = signed_in("ann")
    for program in woven:
        assert "hint" not in ann("practice/try_out", id=club.id, program=program)
