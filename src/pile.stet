// The lines that a learner picks from, and the help that makes them fewer.
//
// All of this goes by a line's text. So if a decoy is identical to a needed line, removing it only
// takes away the spare copy, whichever one the learner has picked.
import sha256
import ../share/solution { copies, Solution }

// Identical lines are offered together.
pub data Stack { key line: Text, copies: Int }

// `needed` is the number of lines in a correct program.
pub data Pile { stacks: List<Stack>, needed: Int }

pub fn Pile.size(self) -> Int { @stacks.sum(stack => stack.copies) }

pub fn Pile.can_make(self, program: [Text]) -> Bool {
  program.size <= @size()
    and program.all(
      line => @stacks.any(it => it.line == line and it.copies >= copies(program, line))
    )
}

pub fn are_all_decoys(answer: Solution, removed: [Text]) -> Bool {
  removed.all(line => copies(removed, line) <= copies(answer.decoys, line))
}

fn copies_left(answer: Solution, removed: [Text], line: Text) -> Int {
  // However much help there has been, every needed line is still there.
  claim if are_all_decoys(answer, removed) { result >= answer.copies_needed(line) }

  answer.copies_needed(line) + copies(answer.decoys, line) - copies(removed, line)
}

// The order depends only on the seed and the texts, so it says nothing about the answer, and stays
// the same as decoys go. For that reason it isn't shuffled again if it happens to be correct.
pub fn deal(answer: Solution, removed: [Text], seed: Str) -> Pile {
  lines = Set.of(answer.steps.map(step => step.text) + answer.decoys)
  var stacks = lines.map(line => Stack { line, copies: copies_left(answer, removed, line) })
  stacks.retain(stack => stack.copies > 0)
  stacks.sort_by(stack => sha256.sha256("{seed}\n{stack.line}").list())
  Pile { stacks, needed: answer.steps.size }
}

// Chooses the next decoy to remove. It's most useful to lose one that the learner fell for, so
// those in her program go first. Returns none if they've all gone.
pub fn next_decoy(answer: Solution, removed: [Text], program: [Text]) -> Text? {
  claim if result is some(line) { copies(removed, line) < copies(answer.decoys, line) }
  claim if result is none {
    every line in answer.decoys { copies(removed, line) >= copies(answer.decoys, line) }
  }

  fallen_for = program.filter(line => copies(program, line) > answer.copies_needed(line))
  for line in fallen_for + answer.decoys {
    if copies(removed, line) < copies(answer.decoys, line) { return line }
  }

  none
}
