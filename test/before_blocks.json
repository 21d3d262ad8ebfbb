{
  "puzzles/get": {"id": "0664a01d9dc600bb2357b4350a0c5936", "form": {"title": "Two loops", "task": "Clap and jump.", "lines": [{"id": 0, "text": "repeat 3 times:", "after": []}, {"id": 1, "text": "clap", "after": [0]}, {"id": 2, "text": "end repeat", "after": [1]}, {"id": 3, "text": "repeat 2 times:", "after": []}, {"id": 4, "text": "jump", "after": [3]}, {"id": 5, "text": "end repeat", "after": [4]}], "decoys": [{"id": 0, "text": "sit"}]}, "is_published": true, "has_been_tried": true},
  "results/of_puzzle": {"tally": {"unaided": 0, "helped": 1, "trying": 0}, "learners": [{"id": "m0664a01d9d9cea0f78762d26cde7f03e", "name": "Ann", "email": "ann@example.com", "standing": "helped", "tries": 4, "decoys_removed": 1, "last_try": "2027-01-09T09:58:34.696Z"}], "mistakes": [{"slip": {"used_decoy": "sit"}, "learners": 1, "times": 1}, {"slip": {"too_few_copies": "end repeat"}, "learners": 1, "times": 1}, {"slip": {"too_early": ["jump", "repeat 2 times:"]}, "learners": 1, "times": 1}]},
  "results/history": {"name": "Ann", "standing": "helped", "tries": [{"number": 1, "at": "2027-01-09T09:58:34.691Z", "program": ["sit"], "hint": {"misplaced": 0}, "slip": {"used_decoy": "sit"}, "removed": ["sit"]}, {"number": 2, "at": "2027-01-09T09:58:34.694Z", "program": ["repeat 3 times:", "clap", "repeat 2 times:", "jump", "end repeat"], "hint": {"missing": "end repeat"}, "slip": {"too_few_copies": "end repeat"}, "removed": []}, {"number": 3, "at": "2027-01-09T09:58:34.695Z", "program": ["repeat 3 times:", "jump", "clap", "end repeat", "repeat 2 times:", "end repeat"], "hint": {"misplaced": 1}, "slip": {"too_early": ["jump", "repeat 2 times:"]}, "removed": []}, {"number": 4, "at": "2027-01-09T09:58:34.696Z", "program": ["repeat 3 times:", "clap", "repeat 2 times:", "jump", "end repeat", "end repeat"], "removed": []}], "removed_after_dropped": []},
  "practice/board": {"title": "Two loops", "task": "Clap and jump.", "pile": {"stacks": [{"line": "repeat 2 times:", "copies": 1}, {"line": "repeat 3 times:", "copies": 1}, {"line": "end repeat", "copies": 2}, {"line": "jump", "copies": 1}, {"line": "clap", "copies": 1}], "needed": 6}, "standing": "helped", "tries": 4, "latest": {"program": ["repeat 3 times:", "clap", "repeat 2 times:", "jump", "end repeat", "end repeat"]}, "removed": ["sit"], "help": "no_decoys_left"}
}
