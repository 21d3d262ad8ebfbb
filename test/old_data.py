#!/usr/bin/env python3
"""Starts the built server on a club's data from before blocks existed.

The last build without blocks wrote before_blocks.tar.gz, and gave the replies in before_blocks.json.
Its one puzzle has two loops, and Ann solved it, with help, by putting one inside the other.
"""
import itertools
import json
import pathlib
import tarfile

from built_server import running, signed_in

HERE = pathlib.Path(__file__).parent
old_replies = json.loads((HERE / "before_blocks.json").read_text())
puzzle = old_replies["puzzles/get"]
id, ann_id = puzzle["id"], old_replies["results/of_puzzle"]["learners"][0]["id"]
for line in puzzle["form"]["lines"]:
    line["block_ends"] = []

# The replies have since gained fields for clues, of which this club has none.
puzzle["form"]["clue"] = ""
old_replies["results/of_puzzle"]["learners"][0] |= {"has_asked_for_clue": False, "help_used": 1}
old_replies["practice/board"] |= {"clue": "no_clue", "has_asked_for_clue": False}

with tarfile.open(HERE / "before_blocks.tar.gz") as store:
    store.extractall()

with running():
    mentor, ann = signed_in("admin"), signed_in("ann")
    assert mentor("puzzles/get", id=id) == puzzle
    assert mentor("results/of_puzzle", id=id) == old_replies["results/of_puzzle"]
    assert mentor("results/history", id=id, learner_id=ann_id) == old_replies["results/history"]
    assert ann("practice/board", id=id) == old_replies["practice/board"]

    # These are all the ways to weave the two loops together, and each is still accepted.
    texts = [line["text"] for line in puzzle["form"]["lines"]]
    woven = set()
    for places in itertools.combinations(range(6), 3):
        first, second = iter(texts[:3]), iter(texts[3:])
        woven.add(tuple(next(first if at in places else second) for at in range(6)))
    assert len(woven) == 14
    for program in woven:
        assert "hint" not in ann("practice/try_out", id=id, program=program)
