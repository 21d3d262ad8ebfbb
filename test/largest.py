#!/usr/bin/env python3
"""Has a learner solve the slowest puzzles that the built server allows, and times each call.

They have up to 16 identical lines of full length and hardly any constraints, so the search has to
keep as many sets of steps as their blocks allow.
"""
from built_server import new_browser, running, signed_in, wait_for_log

LINE = "é" * 120
OTHER = "é" * 119 + "è"
CLUE = "🫖" * 300

# Each is a list of blocks, which are given by their first and last positions.
SHAPES = [
    [],
    [(0, 15)],
    [(0, 15), (0, 14), (0, 13)],
    [(0, last) for last in range(1, 16)],
    [(first, first + size - 1) for size in (2, 4, 8, 16) for first in range(0, 16, size)],
]


def join_learner():
    learner = new_browser()
    account = {"name": "Ann", "email": "ann@example.com", "password": "a-long-password"}
    learner("account/join", **account)
    learner("account/join", code=wait_for_log(r"mail: +(\w{4}-\w{4}-\w{4})")[1], **account)
    return learner


def publish_puzzle(mentor, blocks, last_line=LINE, last_after=()):
    lines = [{"id": id, "text": LINE, "after": [], "block_ends": []} for id in range(16)]
    lines[15] |= {"text": last_line, "after": list(last_after)}
    for first, last in blocks:
        lines[first]["block_ends"].append(last)
    form = {
        "title": "Largest",
        "task": "Any order will do.",
        "lines": lines,
        "decoys": [{"id": id, "text": LINE} for id in range(8)],
        "clue": CLUE,
    }
    id = mentor("puzzles/add", form=form)
    mentor("puzzles/set_published", id=id, is_published=True)
    return id


def solve(learner, id):
    learner("practice/check", id=id, program=[LINE] * 24)
    learner("practice/show_clue", id=id)
    assert learner("practice/board", id=id)["clue"] == {"shown": CLUE}
    learner("practice/remove_decoy", id=id)
    learner("practice/check", id=id, program=[LINE] * 16)
    assert learner("practice/board", id=id)["standing"] == "helped"


def misplace(mentor, learner, id):
    """Goes wrong halfway, where there are the most ways to read the lines above."""
    learner("practice/check", id=id, program=[LINE] * 7 + [OTHER] + [LINE] * 8)
    assert learner("practice/board", id=id)["latest"]["hint"] == {"misplaced": 7}
    assert len(mentor("results/of_puzzle", id=id)["mistakes"]) == 1


def rename_and_copy(mentor, id):
    saved = mentor("puzzles/get", id=id)["form"]
    renamed = saved | {"title": "Renamed"}
    assert mentor("puzzles/update", id=id, change={"was": saved, "now": renamed}) == renamed
    assert mentor("puzzles/get", id=mentor("puzzles/duplicate", id=id))["form"]["clue"] == CLUE


with running():
    mentor, learner = signed_in("admin"), join_learner()
    for blocks in SHAPES:
        print(f"blocks: {blocks}")
        solve(learner, publish_puzzle(mentor, blocks))
        misplace(mentor, learner, publish_puzzle(mentor, blocks, OTHER, range(15)))
    rename_and_copy(mentor, publish_puzzle(mentor, []))
    assert len(mentor("results/overview")) == 2 * len(SHAPES) + 2
