import ../share/solution { correct_programs, Sketch, sketched, Step, tea, texts, Word }

test "a correct program has no mistake, even in an order that the mentor didn't write" {
  expect find_mistake(tea, ["bag in cup", "fill kettle", "boil kettle", "pour"]) is none
}

test "the first line that comes too early is pointed out" {
  expect find_mistake(tea, ["fill kettle", "bag in cup", "pour", "boil kettle"])
    == Mistake.too_early(2, "boil kettle")
  expect find_mistake(tea, ["pour", "bag in cup", "boil kettle", "fill kettle"])
    == Mistake.too_early(0, "bag in cup")
}

test "a decoy is pointed out, even after a whole correct program" {
  expect find_mistake(tea, ["fill kettle", "freeze", "bag in cup", "pour"]) == Mistake.spare(1)
  expect find_mistake(tea, ["fill kettle", "boil kettle", "bag in cup", "pour", "add salt"])
    == Mistake.spare(4)
}

test "a line isn't blamed when the one that it waits for was left out" {
  expect find_mistake(tea, ["fill kettle", "bag in cup", "pour"]) == Mistake.missing("boil kettle")
}

test "which missing line is named doesn't depend on the mentor's order" {
  expect find_mistake(tea, []) == Mistake.missing("bag in cup")
}

test "a decoy that's identical to a needed line is only wrong as a copy too many" {
  answer = Solution { steps: [Step { text: "hop" }, Step { text: "rest" }], decoys: ["hop"] }
  expect find_mistake(answer, ["hop", "rest"]) is none
  expect find_mistake(answer, ["hop", "hop", "rest"]) == Mistake.spare(1)
}

test "a learner can't tell a decoy from a line that's too early" {
  expect Mistake.spare(2).hint() == Mistake.too_early(2, "boil kettle").hint()
}

test "every hint agrees with trying every order" (sketches: List<Sketch>, words: List<Word>) {
  answer = sketched(sketches)
  correct = correct_programs(answer)

  // Random words are seldom the right lines, so the right lines are tried backward too.
  program = each(texts(words), answer.steps.map(step => step.text).reversed())
  match find_mistake(answer, program)?.hint() {
    none => expect correct.has(program)
    some(:misplaced(at)) => {
      expect correct.any(it => it.starts_with(program[..at]))
      expect not correct.any(it => it.starts_with(program[..at + 1]))
    }
    some(:missing(line)) => expect correct.all(it => copies(it, line) > copies(program, line))
  }
}
