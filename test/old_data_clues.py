#!/usr/bin/env python3
"""Starts the built server on a club's data from before clues existed.

The last build without clues wrote before_clues.tar.gz, and gave the replies in before_clues.json.
Its one puzzle has two blocks. Ann solved it with help, Bo is stuck, and Cy solved it unaided.
"""
import json
import pathlib
import tarfile

from built_server import running, signed_in

CLUE = "Finish one loop first."
NAMES = ["ann", "bo", "cy"]
HERE = pathlib.Path(__file__).parent
old_replies = json.loads((HERE / "before_clues.json").read_text())
puzzle, results = old_replies["puzzles/get"], old_replies["results/of_puzzle"]
id = puzzle["id"]
puzzle["form"]["clue"] = ""
for learner in results["learners"]:
    learner |= {"has_asked_for_clue": False, "help_used": learner["decoys_removed"]}


def check_club(mentor, learners, clues):
    """Everything has to be as it was, apart from what each learner is told of the clue."""
    assert mentor("puzzles/get", id=id) == puzzle
    assert mentor("results/of_puzzle", id=id) == results
    for learner, history in zip(results["learners"], old_replies["results/history"], strict=True):
        assert mentor("results/history", id=id, learner_id=learner["id"]) == history
    for learner, board, clue in zip(learners, old_replies["practice/board"], clues, strict=True):
        assert learner("practice/board", id=id) == board | {"clue": clue, "has_asked_for_clue": False}


with tarfile.open(HERE / "before_clues.tar.gz") as store:
    store.extractall()

with running():
    mentor, learners = signed_in("admin"), [signed_in(name) for name in NAMES]
    check_club(mentor, learners, ["no_clue"] * 3)

    with_clue = puzzle["form"] | {"clue": CLUE}
    mentor("puzzles/update", id=id, change={"was": puzzle["form"], "now": with_clue})
    puzzle["form"] = with_clue
    check_club(mentor, learners, [{"shown": CLUE}, "ready", {"shown": CLUE}])
    learners[1]("practice/show_clue", id=id)

with running():
    assert signed_in("bo")("practice/board", id=id)["clue"] == {"shown": CLUE}
