import ../share/solution { correct_programs, Sketch, sketched, Step, tea, texts, Word }

fn lines_of(pile: Pile) -> List<Text> { pile.stacks.map(stack => stack.line) }

test "identical lines are stacked, and a program can't use more than there are" {
  answer = Solution { steps: [Step { text: "hop" }, Step { text: "rest" }], decoys: ["hop"] }
  pile = deal(answer, [], "ann")
  expect pile.stacks.has(Stack { line: "hop", copies: 2 }) and pile.needed == 2
  expect pile.can_make(["hop", "rest", "hop"])
  expect not pile.can_make(["rest", "rest"]) and not pile.can_make(["jump"])
  expect not deal(answer, ["hop"], "ann").can_make(["hop", "hop"])
}

test "the shuffle doesn't show the mentor's order, or which lines are decoys" {
  other = Solution {
    steps: ["add salt", "pour", "freeze", "bag in cup"].map(text => Step { text }),
    decoys: ["boil kettle", "fill kettle"],
  }

  seed = each("ann", "bo", "cy")
  expect deal(other, [], seed) == deal(tea, [], seed)
}

test "each learner has her own shuffle, which help doesn't disturb" {
  anns = lines_of(deal(tea, [], "ann"))
  expect anns != lines_of(deal(tea, [], "bo"))
  expect lines_of(deal(tea, ["freeze"], "ann")) == anns.filter(line => line != "freeze")
}

test "a decoy that the learner used is removed first" {
  expect next_decoy(tea, [], ["pour", "add salt", "freeze"]) == "add salt"
  expect next_decoy(tea, ["add salt"], ["pour", "add salt"]) == "freeze"
  expect next_decoy(tea, ["add salt", "freeze"], ["pour"]) is none
}

test "help removes the decoys one by one, and every correct program can still be made" (
  sketches: List<Sketch>,
  decoys: List<Word>,
  words: List<Word>,
) {
  answer = sketched(sketches, decoys)
  var removed = List<Text>()
  for _ in answer.decoys {
    removed.push(next_decoy(answer, removed, texts(words)) else panic("a decoy is left"))
    pile = deal(answer, removed, "ann")
    expect correct_programs(answer).all(program => pile.can_make(program))
  }

  expect next_decoy(answer, removed, texts(words)) is none
  expect deal(answer, removed, "ann").size() == answer.steps.size
}
