// Which lines leave a learner's program when a decoy is removed from her pile.
import ../../share/pile { copies_in, has_enough, has_enough_to_begin, Pile }
import ../../share/solution { copies, Solution }
import ../../src/practice { Verdict }
import ./program { standing_hint }

// Leaves out the lines that the pile no longer has, as when a decoy has been removed. It goes by
// nothing but what she can see, so what it takes tells her no more of the answer.
pub fn limited_to(program: [Text], pile: Pile, verdict: Verdict?) -> List<Text> {
  claim every line: Text {
    result.count_of(line) == min(program.count_of(line), max(0, copies_in(pile.stacks, line)))
  }

  claim if has_enough(pile.stacks, program) { result == program }

  // With one copy too many, the marked one goes, or else the last, and nothing else changes.
  claim every at, line in program {
    is_a_copy_marked = any other, it in program {
      it == line and is_marked(program, verdict, other)
    }

    goes = if is_a_copy_marked {
      is_marked(program, verdict, at)
    } else {
      is_last_copy(program, at)
    }

    if goes and has_one_too_many(program, pile, line) {
      result == program[..at] + program[at + 1..]
    }
  }

  // However many lines go, none is above the mark, if her pile has enough for those.
  claim every at in 0..program.size {
    if is_marked(program, verdict, at) and has_enough(pile.stacks, program[..at]) {
      result.starts_with(program[..at])
    }
  }

  if verdict is some(it)
      and standing_hint(it, program) is some(:misplaced(at))
      and copies(program, program[at]) > pile.copies_of(program[at]) {
    return first_copies(program[..at] + program[at + 1..], pile)
  }

  first_copies(program, pile)
}

// Her pile does have enough for the lines above a true pointer, so none of them ever goes. The
// server's `practice.board` is proved to send such a pile, and `feedback.find_mistake` such a
// pointer.
pub proof fn keeps_lines_above_the_mark(
  answer: Solution,
  program: [Text],
  pile: Pile,
  verdict: Verdict?,
  at: Size,
) {
  require pile.can_make_every_solution(answer)
  require is_marked(program, verdict, at) and answer.can_begin_with(program[..at])
  claim if limited_to(program, pile, verdict) returns kept { kept.starts_with(program[..at]) }

  has_enough_to_begin(pile, answer, program[..at])
}

// Keeps as many copies of each line as the pile has, from the top down.
fn first_copies(program: [Text], pile: Pile) -> List<Text> {
  claim every line: Text {
    result.count_of(line) == min(program.count_of(line), max(0, copies_in(pile.stacks, line)))
  }

  claim if has_enough(pile.stacks, program) { result == program }
  claim every at in 0..program.size {
    if has_enough(pile.stacks, program[..at]) { result.starts_with(program[..at]) }
  }

  claim every at in 0..program.size {
    if is_last_copy(program, at) and has_one_too_many(program, pile, program[at]) {
      result == program[..at] + program[at + 1..]
    }
  }

  var kept = List<Text>()
  for done, line in program {
    invariant every text: Text {
      kept.count_of(text)
        == min(program[..done].count_of(text), max(0, copies_in(pile.stacks, text)))
    }

    invariant if has_enough(pile.stacks, program[..done]) { kept == program[..done] }
    invariant every at in 0..done {
      if has_enough(pile.stacks, program[..at]) { kept.starts_with(program[..at]) }
    }

    invariant every at in 0..done {
      if is_last_copy(program, at) and has_one_too_many(program, pile, program[at]) {
        kept == program[..at] + program[at + 1..done]
      }
    }

    // These show that with just one copy too many, only the last copy finds none left.
    prove program[..done].count_of(line) < program.count_of(line)
    prove every at in 0..done {
      if program[at] == line {
        program[..at].count_of(line) < program[..done].count_of(line)
      }
    }

    prove if is_last_copy(program, done) and has_one_too_many(program, pile, line) {
      has_enough(pile.stacks, program[..done])
    }

    if copies(kept, line) < pile.copies_of(line) { kept.push(line) }
  }

  kept
}

spec fn has_one_too_many(program: [Text], pile: Pile, spare: Text) -> Bool {
  program.count_of(spare) == copies_in(pile.stacks, spare) + 1 and every line in program {
    line == spare or program.count_of(line) <= copies_in(pile.stacks, line)
  }
}

spec fn is_last_copy(program: [Text], at: Int) -> Bool {
  program.get(at) is some(line) and program[..at].count_of(line) == program.count_of(line) - 1
}

// Whether her last check pointed to this line, and she hasn't changed it or those above it.
spec fn is_marked(program: [Text], verdict: Verdict?, at: Int) -> Bool {
  verdict is some(it)
    and it.hint is some(:misplaced(pointed))
    and pointed == at
    and at < it.program.size
    and program.starts_with(it.program[..at + 1])
}
