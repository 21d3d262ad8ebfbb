// The lines that a learner picks from, and what it means for them to be enough for a program. The
// server's claims and the page's both go by this.
import ./solution { copies, Solution }

// Identical lines are offered together.
pub data Stack { key line: Text, copies: Int }

// `needed` is the number of lines in a correct program.
pub data Pile { stacks: List<Stack>, needed: Int }

pub fn Pile.size(self) -> Int { @stacks.sum(stack => stack.copies) }

// How many copies of a line the learner can pick.
pub spec fn copies_in(stacks: [Stack], line: Text) -> Int {
  stacks.sum(stack => if stack.line == line { stack.copies } else { 0 })
}

pub fn Pile.copies_of(self, line: Text) -> Int {
  claim result == copies_in(@stacks, line)

  @stacks.sum(stack => if stack.line == line { stack.copies } else { 0 })
}

// No stack is empty, and no two have the same line.
pub spec fn are_tidy(stacks: [Stack]) -> Bool {
  stacks.all_distinct(stack => stack.line) and every stack in stacks { stack.copies > 0 }
}

pub spec fn has_enough(stacks: [Stack], program: [Text]) -> Bool {
  every line in program { program.count_of(line) <= copies_in(stacks, line) }
}

pub spec fn Pile.can_make_every_solution(self, answer: Solution) -> Bool {
  every program: List<Text> {
    if answer.is_solved_by(program) { has_enough(@stacks, program) }
  }
}

// Such a pile has enough for the beginning of any correct program too.
pub proof fn has_enough_to_begin(pile: Pile, answer: Solution, above: [Text]) {
  require pile.can_make_every_solution(answer) and answer.can_begin_with(above)
  claim has_enough(pile.stacks, above)

  solution.beginning_can_be_finished(answer, above)
}

// The size is tested first only so that a huge program is refused quickly.
pub fn Pile.can_make(self, program: [Text]) -> Bool {
  claim if are_tidy(@stacks) { result == has_enough(@stacks, program) }

  proof fits_in_size(@stacks, program)
  program.size <= @size()
    and program.all(
      line => @stacks.any(it => it.line == line and it.copies >= copies(program, line))
    )
}

// A program that has no more of any line than the stacks do is no longer than they are.
proof fn fits_in_size(stacks: [Stack], program: [Text]) {
  claim if are_tidy(stacks) and has_enough(stacks, program) {
    program.size <= stacks.sum(stack => stack.copies)
  }

  if stacks.last() is some(last) and are_tidy(stacks) and has_enough(stacks, program) {
    others = stacks[..stacks.size - 1]
    rest = program.filter(line => line != last.line)
    prove program.size == rest.size + program.count_of(last.line)
    fits_in_size(others, rest)
  }
}
