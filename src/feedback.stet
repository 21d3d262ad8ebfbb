// Finds the one thing to point out about a wrong program.
import ../share/search
import ../share/solution { copies, Solution }

// What went wrong, as a mentor is told it. `at` is a position in the program.
pub type Mistake =
  | spare(at: Size)                   // It's a decoy, or one copy too many.
  | too_early(at: Size, needs: Text)  // The line `needs` has to come first.
  | missing(line: Text)
  | out_of_order(at: Size)  // It's too early, but there's a choice of what to put first.
  | interrupts(at: Size, opening: Text)  // It's inside the block whose first line is `opening`.

// What the learner is told. It doesn't name a constraint or a block, or say that a line is a decoy.
pub type Hint = misplaced(at: Size) | missing(line: Text)

pub fn Mistake.hint(self) -> Hint {
  match self {
    :spare(at) | :too_early(at, _) | :out_of_order(at) | :interrupts(at, _) => :misplaced(at)
    :missing(line) => :missing(line)
  }
}

// A line is misplaced if nothing is wrong with those above it, and no correct program goes on with
// it. A line is missing if the program has fewer copies of it than are needed.
pub spec fn Hint.is_true_of(self, answer: Solution, program: [Text]) -> Bool {
  match self {
    :misplaced(at) => at < program.size
      and answer.can_begin_with(program[..at])
      and not answer.can_begin_with(program[..at + 1])
    :missing(line) => copies(program, line) < answer.copies_needed(line)
  }
}

// Whether the learner's pointer is true, and so is all that a mentor is told besides.
pub spec fn Mistake.is_true_of(self, answer: Solution, program: [Text]) -> Bool {
  @hint().is_true_of(answer, program) and match self {
    :spare(at) => at < program.size and is_spare(answer, program, at)
    :too_early(at, needs) => at < program.size
      and not is_spare(answer, program, at)
      and not is_interruption(answer, program, at)
      and answer.has_to_follow(program[..at], program[at], needs)
      and program[at + 1..].has(needs)
    :out_of_order(at) => at < program.size
      and not is_spare(answer, program, at)
      and not is_interruption(answer, program, at)
    :interrupts(at, opening) => at < program.size
      and not is_spare(answer, program, at)
      and answer.interrupts(program[..at], program[at], opening)
    :missing(line) => program.count_of(line) < answer.copies_needed(line)
  }
}

// Whether the lines above this one already have every copy of it that's needed.
pub spec fn is_spare(answer: Solution, program: [Text], at: Int) -> Bool {
  program.get(at) is some(line) and program[..at].count_of(line) >= answer.copies_needed(line)
}

// Whether this line interrupts a block, and identical lines leave no doubt of what to call it.
pub spec fn is_interruption(answer: Solution, program: [Text], at: Int) -> Bool {
  program.get(at) is some(line)
    and any opening: Text { answer.interrupts(program[..at], line, opening) }
}

// Returns none if the program is correct.
pub fn find_mistake(answer: Solution, program: [Text]) -> Mistake? {
  claim (result is none) == answer.is_solved_by(program)
  claim if result is some(mistake) { mistake.is_true_of(answer, program) }
  claim never panics

  search.Fit { size: at, possible } = search.fit(answer, program)
  if at == program.size and at == answer.steps.size { return none }
  if at < program.size and copies(program[..at], program[at]) >= answer.copies_needed(program[at]) {
    return :spare(at)
  }

  // A line may only look too early because the one that it waits for was left out.
  if missing_line(answer, program) is some(line) { return :missing(line) }

  proof solution.whole_program_is_solved(answer, program)

  (above, line) = (program[..at], program[at])
  if search.always_interrupts(answer, possible, line) is some(opening) {
    return :interrupts(at, opening)
  }

  // Of the lines that it has to wait for, this names the last that the mentor wrote.
  for step in reverse answer.steps {
    if copies(above, step.text) < answer.copies_needed(step.text)
        and search.always_waits_for(answer, possible, line, step.text) {
      return :too_early(at, step.text)
    }
  }

  :out_of_order(at)
}

// This goes by the alphabet, since going by the mentor's order would dictate the answer.
fn missing_line(answer: Solution, program: [Text]) -> Text? {
  lines = answer.steps.map(step => step.text)
  lines.filter(line => copies(program, line) < answer.copies_needed(line)).min()
}
