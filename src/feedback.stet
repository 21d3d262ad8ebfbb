// Finds the one thing to point out about a wrong program.
import ../share/search
import ../share/solution { copies, Solution }

// What went wrong, as a mentor is told it. `at` is a position in the program.
pub type Mistake =
  | spare(at: Size)                   // It's a decoy, or one copy too many.
  | too_early(at: Size, needs: Text)  // The line `needs` has to come first.
  | missing(line: Text)

// What the learner is told. It doesn't name a constraint, or say that a line is a decoy.
pub type Hint = misplaced(at: Size) | missing(line: Text)

pub fn Mistake.hint(self) -> Hint {
  match self {
    :spare(at) | :too_early(at, _) => :misplaced(at)
    :missing(line) => :missing(line)
  }
}

// A line is misplaced if nothing is wrong with those above it, and no correct program goes on with
// it. A line is missing if the program has fewer copies of it than are needed.
pub spec fn Hint.is_true_of(self, answer: Solution, program: [Text]) -> Bool {
  match self {
    :misplaced(at) => at < program.size
      and answer.can_begin_with(program[..at])
      and not answer.can_begin_with(program[..at + 1])
    :missing(line) => copies(program, line) < answer.copies_needed(line)
  }
}

// Returns none if the program is correct.
pub fn find_mistake(answer: Solution, program: [Text]) -> Mistake? {
  claim (result is none) == answer.is_solved_by(program)
  claim if result is some(mistake) { mistake.hint().is_true_of(answer, program) }

  if search.accepts(answer, program) { return none }
  search.Fit { size: at, placed } = search.fit(answer, program)
  if at < program.size and copies(program[..at], program[at]) >= answer.copies_needed(program[at]) {
    return :spare(at)
  }

  // A line may only look too early because the one that it waits for was left out.
  if missing_line(answer, program) is some(line) { return :missing(line) }
  :too_early(at, awaited_line(answer, placed, program[at]))
}

// This goes by the alphabet, since going by the mentor's order would dictate the answer.
fn missing_line(answer: Solution, program: [Text]) -> Text? {
  lines = answer.steps.map(step => step.text)
  lines.filter(line => copies(program, line) < answer.copies_needed(line)).min()
}

// Returns a line that `line` has to come after, and that hasn't been placed.
fn awaited_line(answer: Solution, placed: search.Placed, line: Str) -> Text {
  for at, step in answer.steps {
    if step.text != line or search.is_placed(placed, at) { continue }
    if step.after.filter(it => not search.is_placed(placed, it)).max() is some(awaited) {
      return answer.steps[awaited].text
    }
  }

  panic("a needed line that doesn't fit is waiting for another")
}
