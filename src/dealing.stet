// Deals a learner's pile, and chooses the decoys to remove from it.
//
// All of this goes by a line's text. So if a decoy is identical to a needed line, removing it only
// takes away the spare copy, whichever one the learner has picked.
import sha256
import ../share/pile { are_tidy, copies_in, Pile, Stack }
import ../share/solution { copies, Solution }

pub fn are_all_decoys(answer: Solution, removed: [Text]) -> Bool {
  claim result == every line: Text { removed.count_of(line) <= answer.decoys.count_of(line) }

  removed.all(line => copies(removed, line) <= copies(answer.decoys, line))
}

pub fn deal(answer: Solution, removed: [Text], seed: Str) -> Pile {
  claim are_tidy(result.stacks) and result.needed == answer.steps.size
  claim every line: Text {
    copies_in(result.stacks, line)
      == max(0, answer.copies_needed(line) + answer.decoys.count_of(line) - removed.count_of(line))
  }

  // However many decoys have gone, she can still make every correct program.
  claim if are_all_decoys(answer, removed) { result.can_make_every_solution(answer) }

  prove every program: List<Text> {
    if answer.is_solved_by(program) {
      every line: Text { program.count_of(line) <= answer.copies_needed(line) }
    }
  } by {
    solution.uses_only_needed_lines(answer, program)
  }

  Pile {
    stacks: shuffled_stacks(all_lines(answer).sorted(), removed, seed),
    needed: answer.steps.size,
  }
}

fn all_lines(answer: Solution) -> List<Text> { answer.steps.map(step => step.text) + answer.decoys }

// The order depends only on the seed and the texts, so it says nothing about the answer, and stays
// the same as decoys go. For that reason it isn't shuffled again if it happens to be correct.
fn shuffled_stacks(lines: [Text], removed: [Text], seed: Str) -> List<Stack> {
  claim are_tidy(result)
  claim every line: Text {
    copies_in(result, line) == max(0, lines.count_of(line) - removed.count_of(line))
  }

  var stacks = List<Stack>()
  for at, line in lines {
    invariant are_tidy(stacks)
    invariant every text: Text {
      copies_in(stacks, text)
        == if lines[..at].has(text) {
          max(0, lines.count_of(text) - removed.count_of(text))
        } else {
          0
        }
    }

    left = copies(lines, line) - copies(removed, line)
    if left > 0 and not lines[..at].has(line) { stacks.push(Stack { line, copies: left }) }
  }

  stacks.sort_by(stack => sha256.sha256("{seed}\n{stack.line}").list())
  stacks
}

// Whether two answers can differ only in their order, their constraints, their blocks and which
// lines are decoys.
pub spec fn have_same_lines(one: Solution, other: Solution) -> Bool {
  one.steps.size == other.steps.size
    and is_permutation(
      one.steps.map(step => step.text) + one.decoys,
      other.steps.map(step => step.text) + other.decoys,
    )
}

pub proof fn are_dealt_alike(one: Solution, other: Solution, removed: [Text], seed: Str) {
  require have_same_lines(one, other)
  claim identical(deal(one, removed, seed), deal(other, removed, seed))
}

// Chooses the next decoy to remove. It's most useful to lose one that the learner fell for, so
// those in her program go first. Returns none if they've all gone.
pub fn next_decoy(answer: Solution, removed: [Text], program: [Text]) -> Text? {
  claim if result is some(line) { copies(removed, line) < copies(answer.decoys, line) }
  claim if result is none {
    every line in answer.decoys { copies(removed, line) >= copies(answer.decoys, line) }
  }

  // So whether there's one left doesn't depend on which lines are the decoys.
  claim if are_all_decoys(answer, removed) {
    (result is none) == (removed.size == answer.decoys.size)
  }

  proof is_no_longer(removed, answer.decoys)
  proof is_no_longer(answer.decoys, removed)
  prove every line in answer.decoys {
    if are_all_decoys(answer, removed) and removed.count_of(line) < answer.decoys.count_of(line) {
      removed.size < answer.decoys.size
    }
  } by {
    is_no_longer(removed + [line], answer.decoys)
  }

  fallen_for = program.filter(line => copies(program, line) > answer.copies_needed(line))
  for line in fallen_for + answer.decoys {
    if copies(removed, line) < copies(answer.decoys, line) { return line }
  }

  none
}

// A list that has no more of any line than another is no longer than it.
proof fn is_no_longer(some_lines: [Text], lines: [Text]) {
  decreases lines.size
  claim if every line in some_lines { some_lines.count_of(line) <= lines.count_of(line) } {
    some_lines.size <= lines.size
  }

  if lines.last() is some(last)
      and every line in some_lines { some_lines.count_of(line) <= lines.count_of(line) } {
    (rest, others) = (some_lines.filter(line => line != last), lines.filter(line => line != last))
    prove some_lines.size == rest.size + some_lines.count_of(last)
    prove lines.size == others.size + lines.count_of(last)
    is_no_longer(rest, others)
  }
}
