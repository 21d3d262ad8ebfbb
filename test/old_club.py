"""A club's data as an earlier release saved it, and the replies that it should still give.

For each release, RELEASE.tar.gz is a store that it wrote, and RELEASE.json has its replies about
that store's one puzzle.
"""
import json
import pathlib
import tarfile

from built_server import signed_in

HERE = pathlib.Path(__file__).parent


def as_list(reply):
    """A club with one learner has her reply alone, where a larger one has a list."""
    return reply if isinstance(reply, list) else [reply]


class OldClub:
    def __init__(self, release):
        """Unpacks the store where the server will find it."""
        with tarfile.open(HERE / f"{release}.tar.gz") as store:
            store.extractall()
        replies = json.loads((HERE / f"{release}.json").read_text())
        self.puzzle, self.results = replies["puzzles/get"], replies["results/of_puzzle"]
        self.histories, self.boards = as_list(replies["results/history"]), as_list(replies["practice/board"])
        self.id = self.puzzle["id"]

        # The replies have since gained fields for clues, of which the club has none.
        self.puzzle["form"]["clue"] = ""
        for learner in self.results["learners"]:
            learner |= {"has_asked_for_clue": False, "help_used": learner["decoys_removed"]}
        for board in self.boards:
            board |= {"clue": "no_clue", "has_asked_for_clue": False}

    def check_replies(self):
        mentor = signed_in("admin")
        assert mentor("puzzles/get", id=self.id) == self.puzzle
        assert mentor("results/of_puzzle", id=self.id) == self.results
        for learner, history, board in zip(self.results["learners"], self.histories, self.boards, strict=True):
            assert mentor("results/history", id=self.id, learner_id=learner["id"]) == history
            assert signed_in(learner["name"].lower())("practice/board", id=self.id) == board
