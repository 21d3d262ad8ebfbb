import ./solution {
  cinema, clap_and_loop, correct_programs, counting, lines_at, two_loops, Sketch, sketched, Step,
  tea, texts, Word,
}

test "each order that meets the constraints is accepted" {
  expect accepts(tea, ["fill kettle", "boil kettle", "bag in cup", "pour"])
  expect accepts(tea, ["fill kettle", "bag in cup", "boil kettle", "pour"])
  expect accepts(tea, ["bag in cup", "fill kettle", "boil kettle", "pour"])
  expect accepted_programs(tea, 10).size == 3 and accepted_programs(tea, 2).size == 2
}

test "a broken constraint, a missing line, a repeat or a decoy isn't accepted" {
  expect not accepts(tea, ["boil kettle", "fill kettle", "bag in cup", "pour"])
  expect not accepts(tea, ["fill kettle", "boil kettle", "bag in cup"])
  expect not accepts(tea, ["fill kettle", "boil kettle", "bag in cup", "bag in cup"])
  expect not accepts(tea, ["fill kettle", "boil kettle", "bag in cup", "pour", "freeze"])
  expect not accepts(tea, [])
}

test "an identical line is read as whichever step makes the rest work" {
  answer = Solution {
    steps: [Step { text: "hop" }, Step { text: "hop" }, Step { text: "clap", after: [1] }],
  }

  expect accepts(answer, ["hop", "clap", "hop"]) and accepts(answer, ["hop", "hop", "clap"])
  expect not accepts(answer, ["clap", "hop", "hop"])
  expect accepted_programs(answer, 10).size == 2
}

test "blocks keep one loop out of another" {
  expect accepted_programs(Solution { ..two_loops, blocks: [] }, 100).size == 14
  expect accepted_programs(two_loops, 100)
    == [lines_at(two_loops, [1, 2, 3, 4, 5, 6]), lines_at(two_loops, [4, 5, 6, 1, 2, 3])]
}

test "a block can't be begun while one of its lines is waiting for a line outside it" {
  expect accepted_programs(counting, 100) == [lines_at(counting, [1, 2, 3, 4])]
  expect fit(counting, lines_at(counting, [2, 1, 3, 4])).size == 0
}

test "nested blocks are each kept together, and only the constraints order what's in them" {
  orders = [
    [1, 2, 3, 4, 5, 6, 7],
    [1, 5, 2, 3, 4, 6, 7],
    [7, 1, 2, 3, 4, 5, 6],
    [7, 1, 5, 2, 3, 4, 6],
  ]
  expect accepted_programs(cinema, 100) == orders.map(order => lines_at(cinema, order))
}

test "identical lines are interchangeable across blocks" {
  expect accepted_programs(clap_and_loop, 100) == [
    ["clap", "repeat 2 times:", "clap", "end repeat"],
    ["repeat 2 times:", "clap", "end repeat", "clap"],
  ]
}

test "the most identical lines that a puzzle can have are judged in good time" {
  hops = List.filled(15, Step { text: "hop" })
  answer = Solution { steps: hops + [Step { text: "rest", after: List.filled_by(15, it => it) }] }
  expect accepts(answer, List.filled(15, Text("hop")) + ["rest"])
  expect fit(answer, List.filled(14, Text("hop")) + ["rest", "hop"]).size == 14
}

test "the search agrees with trying every order" (sketches: List<Sketch>, words: List<Word>) {
  (answer, program) = (sketched(sketches), texts(words))
  correct = correct_programs(answer)
  expect correct.all(it => accepts(answer, it))
  expect accepts(answer, program) == correct.has(program)
  expect fit(answer, program).size == correct.map(it => it.common_prefix(program).size).max()
  expect accepted_programs(answer, 1000).sorted() == correct.keys().sorted()
}
