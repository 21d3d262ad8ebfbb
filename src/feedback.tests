import ../share/solution {
  cinema, clap_and_loop, correct_orders, two_loops, correct_programs, counting, lines_at, numbered,
  Sketch, sketched, Step, tea, texts, two_claps, Word,
}

test "a correct program has no mistake, even in an order that the mentor didn't write" {
  expect find_mistake(tea, ["bag in cup", "fill kettle", "boil kettle", "pour"]) is none
}

test "the first line that comes too early is pointed out" {
  expect find_mistake(tea, ["fill kettle", "bag in cup", "pour", "boil kettle"])
    == Mistake.too_early(2, "boil kettle")
  expect find_mistake(tea, ["pour", "bag in cup", "boil kettle", "fill kettle"])
    == Mistake.too_early(0, "bag in cup")
}

test "a decoy is pointed out, even after a whole correct program" {
  expect find_mistake(tea, ["fill kettle", "freeze", "bag in cup", "pour"]) == Mistake.spare(1)
  expect find_mistake(tea, ["fill kettle", "boil kettle", "bag in cup", "pour", "add salt"])
    == Mistake.spare(4)
}

test "a line isn't blamed when the one that it waits for was left out" {
  expect find_mistake(tea, ["fill kettle", "bag in cup", "pour"]) == Mistake.missing("boil kettle")
}

test "which missing line is named doesn't depend on the mentor's order" {
  expect find_mistake(tea, []) == Mistake.missing("bag in cup")
}

test "a decoy that's identical to a needed line is only wrong as a copy too many" {
  answer = Solution { steps: [Step { text: "hop" }, Step { text: "rest" }], decoys: ["hop"] }
  expect find_mistake(answer, ["hop", "rest"]) is none
  expect find_mistake(answer, ["hop", "hop", "rest"]) == Mistake.spare(1)
}

test "a line isn't said to wait for a copy that's already above it" {
  steps = [
    Step { text: "stand" },
    Step { text: "hop" },
    Step { text: "hop" },
    Step { text: "clap", after: [0, 2] },
  ]

  expect find_mistake(Solution { steps }, ["hop", "clap", "stand", "hop"])
    == Mistake.too_early(1, "stand")
}

test "no line is named if either of two would do" {
  expect find_mistake(two_claps, ["clap", "jump", "hop", "clap"]) == Mistake.out_of_order(0)
  expect find_mistake(two_claps, ["jump", "clap", "clap", "hop"]) == Mistake.too_early(2, "hop")
}

test "the awaited line is found among the most identical lines that a puzzle can have" {
  hops = List.filled(14, Step { text: "hop" })
  answer = Solution {
    steps: [Step { text: "stand" }] + hops + [Step { text: "clap", after: [0, 14] }],
  }

  half = List.filled(7, Text("hop"))
  expect find_mistake(answer, half + ["clap", "stand"] + half) == Mistake.too_early(7, "stand")
}

test "a line that begins a block is too early if the block has to wait" {
  expect find_mistake(counting, lines_at(counting, [2, 1, 3, 4]))
    == Mistake.too_early(0, "set count to 0")
}

test "a line that comes after one line of a block waits for all of it" {
  answer = numbered([("hop", []), ("clap", []), ("rest", [1])], [(1, 2)])
  expect find_mistake(answer, ["rest", "hop", "clap"]) == Mistake.too_early(0, "clap")
}

test "a line from outside interrupts a block, unless another is missing or it's spare" {
  expect find_mistake(two_loops, lines_at(two_loops, [1, 2, 4, 5, 3, 6]))
    == Mistake.interrupts(2, "repeat 3 times:")
  expect find_mistake(two_loops, lines_at(two_loops, [1, 2, 4, 5, 3]))
    == Mistake.missing("end repeat")
  expect find_mistake(two_loops, lines_at(two_loops, [1, 2, 2, 3, 4, 5, 6])) == Mistake.spare(2)
}

test "a block's own line that comes too early doesn't interrupt it" {
  expect find_mistake(two_loops, lines_at(two_loops, [1, 3, 2, 4, 5, 6]))
    == Mistake.too_early(1, "clap")
}

test "the innermost block that's interrupted is named" {
  expect find_mistake(cinema, lines_at(cinema, [1, 2, 7, 3, 4, 5, 6]))
    == Mistake.interrupts(2, "for each seat:")
  expect find_mistake(cinema, lines_at(cinema, [1, 2, 3, 4, 7, 5, 6]))
    == Mistake.interrupts(4, "for each row:")
}

test "a block is named by the mentor's first line, whichever the learner began it with" {
  answer = numbered([("hop", []), ("clap", []), ("rest", [])], [(1, 2)])
  expect find_mistake(answer, ["clap", "rest", "hop"]) == Mistake.interrupts(1, "hop")
}

test "a line interrupts a block that has had its own copy" {
  expect find_mistake(clap_and_loop, ["repeat 2 times:", "clap", "clap", "end repeat"])
    == Mistake.interrupts(2, "repeat 2 times:")
}

test "no block is named if identical lines leave it in doubt" {
  maybe_outside = numbered([("hop", []), ("clap", []), ("hop", []), ("rest", [2])], [(1, 2)])
  expect find_mistake(maybe_outside, ["hop", "rest", "clap", "hop"]) == Mistake.too_early(1, "clap")

  lines: [(Str, [Int])] = [("hop", []), ("clap", []), ("clap", []), ("jump", []), ("rest", [])]
  either_block = numbered(lines, [(1, 2), (3, 4)])
  expect find_mistake(either_block, ["clap", "rest", "hop", "clap", "jump"])
    == Mistake.out_of_order(1)
}

test "two blocks that begin with the same words leave no doubt of what to say" {
  lines: [(Str, [Int])] = [
    ("twice:", []),
    ("hop", [1]),
    ("twice:", []),
    ("clap", [3]),
    ("rest", []),
  ]
  expect find_mistake(numbered(lines, [(1, 2), (3, 4)]), [
    "twice:", "rest", "hop", "twice:", "clap",
  ]) == Mistake.interrupts(1, "twice:")
}

test "the pointer is the same for a decoy as for a line that's too early" {
  expect Mistake.spare(2).hint() == Mistake.too_early(2, "boil kettle").hint()
  expect Mistake.spare(2).hint() == Mistake.out_of_order(2).hint()
  expect Mistake.spare(2).hint() == Mistake.interrupts(2, "repeat 3 times:").hint()
}

// She can work out the decoys from this, as NOTES.md says.
test "in a program that's too short, only a spare line is called misplaced" {
  for line in tea.decoys {
    expect find_mistake(tea, [line])?.hint() == Hint.misplaced(0)
  }

  for step in tea.steps {
    expect find_mistake(tea, [step.text])?.hint() is some(:missing(_))
  }
}

test "every hint agrees with trying every order" (sketches: List<Sketch>, words: List<Word>) {
  answer = sketched(sketches)
  correct = correct_programs(answer)

  // Random words are seldom the right lines, so the right lines are tried backward too.
  program = each(texts(words), answer.steps.map(step => step.text).reversed())
  match find_mistake(answer, program)?.hint() {
    none => expect correct.has(program)
    some(:misplaced(at)) => {
      expect correct.any(it => it.starts_with(program[..at]))
      expect not correct.any(it => it.starts_with(program[..at + 1]))
    }
    some(:missing(line)) => expect correct.all(it => copies(it, line) > copies(program, line))
  }
}

// The slow model of an interruption. It has what to call the block, for each way to read `above`.
fn interrupted_openings(answer: Solution, above: [Text], line: Text) -> Set<Text?> {
  readings = correct_orders(answer).filter(order => {
    order.map(step => answer.steps[step].text).starts_with(above)
  })

  Set.of(readings.map(order => {
    interrupted = answer.blocks.filter(block => {
      left = order[above.size..].filter(step => block.first <= step <= block.last)
      0 < left.size <= block.last - block.first
        and left.all(step => answer.steps[step].text != line)
    })

    interrupted.map(block => block.first).max().map(first => answer.steps[first].text)
  }))
}

test "a block is named just when it's surely interrupted, and else a line that's surely awaited" (
  sketches: List<Sketch>,
) {
  answer = sketched(sketches)
  correct = correct_programs(answer).keys()
  unconstrained = Solution { steps: answer.steps.map(step => Step { text: step.text }) }
  for program in correct_programs(unconstrained) {
    some(mistake) = find_mistake(answer, program) else continue
    :misplaced(at) = mistake.hint() else panic("the program has every line")

    // What each correct program that begins as this one does has before it gets to that line.
    detours = correct.filter(it => it.starts_with(program[..at])).map(it => {
      it[at..][..it[at..].find(program[at]) else panic("it has every line too")].list()
    })

    if interrupted_openings(answer, program[..at], program[at]).keys() is [some(opening)] {
      expect mistake == Mistake.interrupts(at, opening)
      continue
    }

    awaited = program.filter(line => detours.all(it => it.has(line)))
    match mistake {
      :too_early(_, needs) => expect awaited.has(needs)
      else => expect mistake == Mistake.out_of_order(at) and awaited.is_empty()
    }
  }
}
