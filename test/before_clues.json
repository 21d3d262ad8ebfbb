{
  "puzzles/get": {"id": "0664a0b226a148b8af761c3036d551bf", "form": {"title": "Two loops", "task": "Clap and jump.", "lines": [{"id": 0, "text": "repeat 3 times:", "after": [], "block_ends": [2]}, {"id": 1, "text": "clap", "after": [0], "block_ends": []}, {"id": 2, "text": "end repeat", "after": [1], "block_ends": []}, {"id": 3, "text": "repeat 2 times:", "after": [], "block_ends": [5]}, {"id": 4, "text": "jump", "after": [3], "block_ends": []}, {"id": 5, "text": "end repeat", "after": [4], "block_ends": []}], "decoys": [{"id": 0, "text": "sit"}]}, "is_published": true, "has_been_tried": true},
  "results/of_puzzle": {"tally": {"unaided": 1, "helped": 1, "trying": 1}, "learners": [{"id": "m0664a0b2231570d4b0436202a3f8c6cc", "name": "Ann", "email": "ann@example.com", "standing": "helped", "tries": 3, "decoys_removed": 1, "last_try": "2027-01-09T10:40:06.690Z"}, {"id": "m0664a0b224cc2afdafd373242f9a2e10", "name": "Bo", "email": "bo@example.com", "standing": "trying", "tries": 1, "decoys_removed": 0, "last_try": "2027-01-09T10:40:06.691Z"}, {"id": "m0664a0b2267d37d09bb17f33df91aef7", "name": "Cy", "email": "cy@example.com", "standing": "unaided", "tries": 1, "decoys_removed": 0, "last_try": "2027-01-09T10:40:06.691Z"}], "mistakes": [{"slip": {"interrupts": ["repeat 2 times:", "repeat 3 times:"]}, "learners": 2, "times": 2}, {"slip": {"used_decoy": "sit"}, "learners": 1, "times": 1}]},
  "results/history": [{"name": "Ann", "standing": "helped", "tries": [{"number": 1, "at": "2027-01-09T10:40:06.687Z", "program": ["sit"], "hint": {"misplaced": 0}, "slip": {"used_decoy": "sit"}, "removed": ["sit"]}, {"number": 2, "at": "2027-01-09T10:40:06.689Z", "program": ["repeat 3 times:", "clap", "repeat 2 times:", "jump", "end repeat", "end repeat"], "hint": {"misplaced": 2}, "slip": {"interrupts": ["repeat 2 times:", "repeat 3 times:"]}, "removed": []}, {"number": 3, "at": "2027-01-09T10:40:06.690Z", "program": ["repeat 3 times:", "clap", "end repeat", "repeat 2 times:", "jump", "end repeat"], "removed": []}], "removed_after_dropped": []}, {"name": "Bo", "standing": "trying", "tries": [{"number": 1, "at": "2027-01-09T10:40:06.691Z", "program": ["repeat 3 times:", "clap", "repeat 2 times:", "jump", "end repeat", "end repeat"], "hint": {"misplaced": 2}, "slip": {"interrupts": ["repeat 2 times:", "repeat 3 times:"]}, "removed": []}], "removed_after_dropped": []}, {"name": "Cy", "standing": "unaided", "tries": [{"number": 1, "at": "2027-01-09T10:40:06.691Z", "program": ["repeat 3 times:", "clap", "end repeat", "repeat 2 times:", "jump", "end repeat"], "removed": []}], "removed_after_dropped": []}],
  "practice/board": [{"title": "Two loops", "task": "Clap and jump.", "pile": {"stacks": [{"line": "clap", "copies": 1}, {"line": "repeat 2 times:", "copies": 1}, {"line": "jump", "copies": 1}, {"line": "repeat 3 times:", "copies": 1}, {"line": "end repeat", "copies": 2}], "needed": 6}, "standing": "helped", "tries": 3, "latest": {"program": ["repeat 3 times:", "clap", "end repeat", "repeat 2 times:", "jump", "end repeat"]}, "removed": ["sit"], "help": "no_decoys_left"}, {"title": "Two loops", "task": "Clap and jump.", "pile": {"stacks": [{"line": "clap", "copies": 1}, {"line": "sit", "copies": 1}, {"line": "end repeat", "copies": 2}, {"line": "repeat 2 times:", "copies": 1}, {"line": "jump", "copies": 1}, {"line": "repeat 3 times:", "copies": 1}], "needed": 6}, "standing": "trying", "tries": 1, "latest": {"program": ["repeat 3 times:", "clap", "repeat 2 times:", "jump", "end repeat", "end repeat"], "hint": {"misplaced": 2}}, "removed": [], "help": "ready"}, {"title": "Two loops", "task": "Clap and jump.", "pile": {"stacks": [{"line": "sit", "copies": 1}, {"line": "repeat 3 times:", "copies": 1}, {"line": "end repeat", "copies": 2}, {"line": "repeat 2 times:", "copies": 1}, {"line": "clap", "copies": 1}, {"line": "jump", "copies": 1}], "needed": 6}, "standing": "unaided", "tries": 1, "latest": {"program": ["repeat 3 times:", "clap", "end repeat", "repeat 2 times:", "jump", "end repeat"]}, "removed": [], "help": "after_next_try"}]
}
