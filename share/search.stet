// Follows a program through a solution, a line at a time.
//
// When several steps have a line's text, taking the first that fits isn't enough, since a later
// line may need another of them. So the search keeps every set of steps that the lines so far could
// stand for. There are at most 2^16 such sets, however many orders there are.
part search_proofs

import ./dead_ends
import ./solution { Block, Solution }

// A set of steps, with one bit for each position.
pub type Placed = u16

fn is_placed(placed: Placed, step: Int) -> Bool { 0 <= step < 16 and placed & (1 << step) != 0 }

fn with_step(placed: Placed, step: Int) -> Placed {
  require 0 <= step < 16
  claim every other in 0..16 {
    is_placed(result, other) == (other == step or is_placed(placed, other))
  }

  placed | (1 << step)
}

fn has_any_of(block: Block, steps: Placed) -> Bool {
  any step in block.first..=block.last { is_placed(steps, step) }
}

// Whether the block has been begun, and not finished.
fn is_open(block: Block, placed: Placed) -> Bool {
  has_any_of(block, placed) and any step in block.first..=block.last { not is_placed(placed, step) }
}

// Whether none of the block's steps is waiting for one outside it. Beginning it any sooner would be
// a dead end.
fn is_ready(answer: Solution, block: Block, placed: Placed) -> Bool {
  every at, step in answer.steps {
    not block.has(at) or step.after.all(earlier => block.has(earlier) or is_placed(placed, earlier))
  }
}

// Whether the line can stand for this step, straight after those that have been placed.
fn can_follow(answer: Solution, placed: Placed, line: Str, step: Int) -> Bool {
  answer.steps.get(step) is some(found)
    and found.text == line
    and not is_placed(placed, step)
    and found.after.all(earlier => is_placed(placed, earlier))
    and answer.blocks.all(block => {
      if block.has(step) { is_ready(answer, block, placed) } else { not is_open(block, placed) }
    })
}

// Returns the sets that one more line can turn this one into.
fn successors(answer: Solution, placed: Placed, line: Str) -> List<Placed> {
  claim every later in result { is_successor(answer, placed, line, later) }
  claim every step in 0..answer.steps.size {
    if can_follow(answer, placed, line, step) { result.has(with_step(placed, step)) }
  }

  var found = List<Placed>()
  for step in 0..answer.steps.size {
    if can_follow(answer, placed, line, step) { found.push(with_step(placed, step)) }
  }

  found
}

// Returns the sets that are possible after one more line, each once.
fn advance(answer: Solution, possible: [Placed], line: Str) -> List<Placed> {
  claim are_successors(answer, possible, line, result)

  var next = Set<Placed>()
  for at, placed in possible {
    invariant are_successors(answer, possible[..at], line, next.keys())

    next.extend(successors(answer, placed, line))
  }

  next.keys()
}

// The first `size` lines of a program fit, and `possible` has each set that they can stand for.
pub data Fit { size: Size, possible: List<Placed> }

// Finds the longest beginning of the program that has nothing wrong with it.
pub fn fit(answer: Solution, program: [Text]) -> Fit {
  claim result.size <= program.size and answer.can_begin_with(program[..result.size])
  claim every size in result.size + 1..=program.size { not answer.can_begin_with(program[..size]) }
  claim are_readings(answer, program[..result.size], result.possible)

  var possible: List<Placed> = [0]
  proof starts_with_nothing(answer)
  for at, line in program {
    // The sets stand for just the ways to read the lines so far.
    invariant not possible.is_empty() and are_readings(answer, program[..at], possible)

    next = advance(answer, possible, line)
    proof advance_keeps_readings(answer, program[..at + 1], possible, next)
    if next.is_empty() {
      prove every size in at + 1..=program.size { not answer.can_begin_with(program[..size]) } by {
        beginnings_fit(answer, program[..size], at + 1)
      }

      return Fit { size: at, possible }
    }

    possible = next
  }

  Fit { size: program.size, possible }
}

pub fn accepts(answer: Solution, program: [Text]) -> Bool {
  claim result == answer.is_solved_by(program)

  program.size == answer.steps.size and fit(answer, program).size == program.size
}

// Returns the largest block that has `step` and not `other`, or else that step by itself.
fn part_with(answer: Solution, step: Int, other: Int) -> Block {
  claim result == Block { first: step, last: step }
    or (answer.blocks.has(result) and result.has(step) and not result.has(other))

  var part = Block { first: step, last: step }
  for block in answer.blocks {
    if part.is_within(block) and not block.has(other) { part = block }
  }

  part
}

// Whether one step has to come before another. Blocks stay together, so a constraint between any of
// their steps orders them all.
fn has_to_precede(answer: Solution, earlier: Int, later: Int) -> Bool {
  (above, below) = (part_with(answer, earlier, later), part_with(answer, later, earlier))
  any at, step in answer.steps { below.has(at) and step.after.any(it => above.has(it)) }
}

// Returns steps that can't be placed until there has been another line with this text.
fn held_up_by(answer: Solution, placed: Placed, needs: Text) -> Placed {
  claim are_held_up(answer, placed, needs, result)

  var held: Placed = 0
  for at, step in answer.steps {
    // One pass is enough, since a step only comes after those above it.
    invariant are_held_up(answer, placed, needs, held)

    if is_placed(placed, at) { continue }
    if step.text == needs or any earlier in 0..at {
      is_placed(held, earlier) and has_to_precede(answer, earlier, at)
    } {
      held = with_step(held, at)
    }
  }

  held
}

// Whether the step is outside a block that has been begun, and whose end is held up.
fn is_shut_out(answer: Solution, placed: Placed, held: Placed, step: Int) -> Bool {
  answer.blocks.any(block => {
    not block.has(step) and is_open(block, placed) and has_any_of(block, held)
  })
}

// Whether each copy of `line` that's still to be placed is held up by `needs`.
fn waits_for(answer: Solution, placed: Placed, line: Text, needs: Text) -> Bool {
  held = held_up_by(answer, placed, needs)
  every at, step in answer.steps {
    step.text != line
      or is_placed(placed, at)
      or is_placed(held, at)
      or is_shut_out(answer, placed, held, at)
  }
}

// Whether `line` has to wait for `needs`, whichever steps the lines above it are taken for.
pub fn always_waits_for(answer: Solution, possible: [Placed], line: Text, needs: Text) -> Bool {
  claim every above: List<Text> {
    if result and are_readings(answer, above, possible) { answer.has_to_follow(above, line, needs) }
  }

  waits = line != needs and possible.all(placed => waits_for(answer, placed, line, needs))
  prove every above: List<Text> {
    if waits and are_readings(answer, above, possible) { answer.has_to_follow(above, line, needs) }
  } by {
    waiting_is_following(answer, above, possible, line, needs)
  }

  waits
}

// Whether the block is open, and has no such line left.
fn is_interrupted(answer: Solution, block: Block, placed: Placed, line: Text) -> Bool {
  is_open(block, placed) and every at, step in answer.steps {
    not block.has(at) or step.text != line or is_placed(placed, at)
  }
}

// Returns the first line of the innermost block that's interrupted.
fn opening_of_interrupted(answer: Solution, placed: Placed, line: Text) -> Text? {
  interrupted = answer.blocks.filter(block => is_interrupted(answer, block, placed, line))
  innermost = try interrupted.min_by(block => block.last - block.first)
  answer.steps[innermost.first].text
}

// Returns that line only if it's the same whichever steps the lines above are taken for.
pub fn always_interrupts(answer: Solution, possible: [Placed], line: Text) -> Text? {
  claim every above: List<Text> {
    every opening: Text {
      if are_readings(answer, above, possible) and not possible.is_empty() {
        (result == opening) == answer.interrupts(above, line, opening)
      }
    }
  }

  prove every above: List<Text> {
    every order: List<Int> {
      every placed in possible {
        every opening: Text {
          if answer.is_reading(above, order) and has_same_steps(placed, order[..above.size]) {
            (opening_of_interrupted(answer, placed, line) == opening)
              == answer.opens_interrupted(opening, order[..above.size], line)
          }
        }
      }
    }
  } by {
    finds_innermost(answer, order, above.size, placed, line, opening)
  }

  found = opening_of_interrupted(answer, try possible.first(), line)
  if possible.all(placed => opening_of_interrupted(answer, placed, line) == found) {
    found
  } else {
    none
  }
}

// Lists up to `limit` of the programs that are accepted. Each reads differently from the others.
pub fn accepted_programs(answer: Solution, limit: Size) -> List<List<Text>> {
  var found = List<List<Text>>()
  add_endings(answer, [], [0], limit, edit found)
  found
}

fn add_endings(
  answer: Solution,
  start: List<Text>,
  possible: [Placed],
  limit: Size,
  edit found: List<List<Text>>,
) {
  decreases answer.steps.size - start.size

  if possible.is_empty() or found.size >= limit { return }
  if start.size >= answer.steps.size { return found.push(start) }
  for line in Set.of(answer.steps.map(step => step.text)) {
    // allow(deep-input): there's one level for each step, and at most 16 steps.
    add_endings(answer, copy start + [line], advance(answer, possible, line), limit, edit found)
  }
}
