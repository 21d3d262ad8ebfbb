// Which lines leave a learner's program when a decoy is removed from her pile.
import ../../share/pile { Pile }
import ../../share/solution { copies }
import ../../src/practice { Verdict }
import ./program { standing_hint }

// Leaves out the lines that the pile no longer has, as when a decoy has been removed. It goes by
// nothing but what she can see, so what it takes tells her no more of the answer.
pub fn limited_to(program: [Text], pile: Pile, verdict: Verdict?) -> List<Text> {
  claim every line: Text {
    result.count_of(line) == min(program.count_of(line), max(0, stock(pile, line)))
  }

  claim if fits(program, pile) { result == program }

  // With one copy too many, the marked one goes, or else the last, and nothing else changes.
  claim every at, line in program {
    is_a_copy_marked = any other, it in program {
      it == line and is_marked(program, verdict, other)
    }

    goes = if is_a_copy_marked {
      is_marked(program, verdict, at)
    } else {
      is_last_copy(program, at)
    }

    if goes and has_one_too_many(program, pile, line) {
      result == program[..at] + program[at + 1..]
    }
  }

  // However many lines go, none is above the mark. Those fit, by dealing.has_enough_to_begin.
  claim every at in 0..program.size {
    if is_marked(program, verdict, at) and fits(program[..at], pile) {
      result.starts_with(program[..at])
    }
  }

  if verdict is some(it)
      and standing_hint(it, program) is some(:misplaced(at))
      and copies(program, program[at]) > stock(pile, program[at]) {
    return first_copies(program[..at] + program[at + 1..], pile)
  }

  first_copies(program, pile)
}

fn first_copies(program: [Text], pile: Pile) -> List<Text> {
  claim every line: Text {
    result.count_of(line) == min(program.count_of(line), max(0, stock(pile, line)))
  }

  claim if fits(program, pile) { result == program }
  claim every at in 0..program.size {
    if fits(program[..at], pile) { result.starts_with(program[..at]) }
  }

  claim every at in 0..program.size {
    if is_last_copy(program, at) and has_one_too_many(program, pile, program[at]) {
      result == program[..at] + program[at + 1..]
    }
  }

  var kept = List<Text>()
  for done, line in program {
    invariant every text: Text {
      kept.count_of(text) == min(program[..done].count_of(text), max(0, stock(pile, text)))
    }

    invariant if fits(program[..done], pile) { kept == program[..done] }
    invariant every at in 0..done {
      if fits(program[..at], pile) { kept.starts_with(program[..at]) }
    }

    invariant every at in 0..done {
      if is_last_copy(program, at) and has_one_too_many(program, pile, program[at]) {
        kept == program[..at] + program[at + 1..done]
      }
    }

    prove program[..done].count_of(line) < program.count_of(line)
    prove every at in 0..done {
      if program[at] == line {
        program[..at].count_of(line) < program[..done].count_of(line)
      }
    }

    prove if is_last_copy(program, done) and has_one_too_many(program, pile, line) {
      fits(program[..done], pile)
    }

    if copies(kept, line) < stock(pile, line) { kept.push(line) }
  }

  kept
}

fn stock(pile: Pile, line: Text) -> Int {
  claim if pile.stacks.all(stack => stack.line != line) {
    result == 0
  } else {
    any stack in pile.stacks { stack.line == line and stack.copies == result }
  }

  pile.stacks.first_where(stack => stack.line == line)?.copies else 0
}

spec fn fits(program: [Text], pile: Pile) -> Bool {
  every line in program { program.count_of(line) <= stock(pile, line) }
}

spec fn has_one_too_many(program: [Text], pile: Pile, spare: Text) -> Bool {
  program.count_of(spare) == stock(pile, spare) + 1
    and every line in program { line == spare or program.count_of(line) <= stock(pile, line) }
}

spec fn is_last_copy(program: [Text], at: Int) -> Bool {
  program.get(at) is some(line) and program[..at].count_of(line) == program.count_of(line) - 1
}

// Whether her last check pointed to this line, and she hasn't changed it or those above it.
spec fn is_marked(program: [Text], verdict: Verdict?, at: Int) -> Bool {
  verdict is some(it)
    and it.hint is some(:misplaced(pointed))
    and pointed == at
    and at < it.program.size
    and program.starts_with(it.program[..at + 1])
}
