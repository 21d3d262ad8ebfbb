// Follows a program through a solution, a line at a time.
//
// When several steps have a line's text, taking the first that fits isn't enough, since a later
// line may need another of them. So the search keeps every set of steps that the lines so far could
// stand for. There are at most 2^16 such sets, however many orders there are.
import ./solution { Solution }

// A set of steps, with one bit for each position.
pub type Placed = u16

pub fn is_placed(placed: Placed, step: Int) -> Bool { placed & (1 << step) != 0 }

fn with_step(placed: Placed, step: Int) -> Placed { placed | (1 << step) }

fn is_ready(answer: Solution, placed: Placed, step: Int) -> Bool {
  not is_placed(placed, step) and answer.steps[step].after.all(it => is_placed(placed, it))
}

// Returns the sets that are possible after one more line.
fn advance(answer: Solution, possible: [Placed], line: Str) -> List<Placed> {
  var next = Set<Placed>()
  for placed in possible {
    for step in 0..answer.steps.size {
      if answer.steps[step].text == line and is_ready(answer, placed, step) {
        next.add(with_step(placed, step))
      }
    }
  }

  next.into_list()
}

// The first `size` lines of a program fit, and `placed` is one set of steps that they stand for.
pub data Fit { size: Size, placed: Placed }

// Finds the longest beginning of the program that has nothing wrong with it.
pub fn fit(answer: Solution, program: [Text]) -> Fit {
  var possible: List<Placed> = [0]
  for at, line in program {
    next = advance(answer, possible, line)
    if next.is_empty() { return Fit { size: at, placed: possible[0] } }
    possible = next
  }

  Fit { size: program.size, placed: possible[0] }
}

pub fn accepts(answer: Solution, program: [Text]) -> Bool {
  program.size == answer.steps.size and fit(answer, program).size == program.size
}

// Lists up to `limit` of the programs that are accepted. Each reads differently from the others.
pub fn accepted_programs(answer: Solution, limit: Size) -> List<List<Text>> {
  var found = List<List<Text>>()
  add_endings(answer, [], [0], limit, edit found)
  found
}

fn add_endings(
  answer: Solution,
  start: List<Text>,
  possible: [Placed],
  limit: Size,
  edit found: List<List<Text>>,
) {
  if possible.is_empty() or found.size >= limit { return }
  if start.size == answer.steps.size { return found.push(start) }
  for line in Set.of(answer.steps.map(step => step.text)) {
    add_endings(answer, copy start + [line], advance(answer, possible, line), limit, edit found)
  }
}
