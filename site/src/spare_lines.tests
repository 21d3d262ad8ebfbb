import ../../share/pile { Stack }
import ../../share/solution { Word, texts }

test "a removed decoy leaves the program, and a needed copy of it stays" {
  pile = Pile {
    stacks: [Stack { line: "hop", copies: 1 }, Stack { line: "rest", copies: 1 }],
    needed: 2,
  }

  expect limited_to(["skip", "hop", "rest", "hop"], pile, none) == ["hop", "rest"]
}

test "help takes a line that's marked, if she has a copy too many of it" (
  above: List<Word>,
  marked: Word,
  below: List<Word>,
) {
  (checked, rest) = (texts(above + [marked] + below), texts(above + below))
  stacks = texts(Word.all).map(line => Stack { line, copies: copies(rest, line) })
  verdict = Verdict { program: checked, hint: some(:misplaced(above.size)) }
  expect limited_to(checked, Pile { stacks, needed: rest.size }, verdict) == rest
}
