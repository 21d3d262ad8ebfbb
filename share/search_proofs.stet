// Shows that the search's sets of steps stand for just the ways to read a program.
part of search

spec fn has_same_steps(placed: Placed, order: [Int]) -> Bool {
  every step in 0..16 { is_placed(placed, step) == order.has(step) }
}

pub spec fn has_reading(answer: Solution, program: [Text], placed: Placed) -> Bool {
  any order: List<Int> {
    answer.is_reading(program, order) and has_same_steps(placed, order[..program.size])
  }
}

// Each set comes from some way to read the program, and each way to read it has its set.
pub spec fn are_readings(answer: Solution, program: [Text], possible: [Placed]) -> Bool {
  (every placed in possible { has_reading(answer, program, placed) }) and every order: List<Int> {
    if answer.is_reading(program, order) {
      any placed in possible { has_same_steps(placed, order[..program.size]) }
    }
  }
}

spec fn is_successor(answer: Solution, placed: Placed, line: Str, later: Placed) -> Bool {
  any step in 0..answer.steps.size {
    can_follow(answer, placed, line, step) and later == with_step(placed, step)
  }
}

spec fn are_successors(answer: Solution, possible: [Placed], line: Str, next: [Placed]) -> Bool {
  (every later in next {
    any placed in possible { is_successor(answer, placed, line, later) }
  })
    and every placed in possible {
      every step in 0..answer.steps.size {
        if can_follow(answer, placed, line, step) { next.has(with_step(placed, step)) }
      }
    }
}

proof fn starts_with_nothing(answer: Solution) {
  claim are_readings(answer, [], [0])

  solution.own_order_is_correct(answer)
}

// A way to read a program is also a way to read its beginning.
proof fn beginnings_fit(answer: Solution, program: [Text], size: Int) {
  require 0 <= size <= program.size
  claim if answer.can_begin_with(program) { answer.can_begin_with(program[..size]) }
}

proof fn is_open_alike(answer: Solution, block: Block, above: [Int], placed: Placed) {
  require has_same_steps(placed, above) and answer.blocks.has(block)
  claim is_open(block, placed) == dead_ends.is_open(block, above)

  prove 0 <= block.first < block.last < 16
  prove every step in block.first..=block.last { is_placed(placed, step) == above.has(step) }
}

// This ties the code's test to the one that has no dead ends.
proof fn follows_if_it_may(answer: Solution, above: [Int], placed: Placed, line: Text, step: Int) {
  require has_same_steps(placed, above) and 0 <= step < answer.steps.size
  claim can_follow(answer, placed, line, step)
    == (answer.steps[step].text == line and dead_ends.may_come_next(answer, above, step))

  prove every block in answer.blocks {
    is_open(block, placed) == dead_ends.is_open(block, above)
  } by {
    is_open_alike(answer, block, above, placed)
  }

  prove every block in answer.blocks {
    is_ready(answer, block, placed) == dead_ends.is_ready(answer, block, above)
  }
}

// The search follows every reading.
proof fn follows_reading(answer: Solution, program: [Text], order: [Int], placed: Placed) {
  require program.size > 0 and answer.is_reading(program, order)
  require has_same_steps(placed, order[..program.size - 1])
  claim can_follow(answer, placed, program[program.size - 1], order[program.size - 1])
  claim has_same_steps(with_step(placed, order[program.size - 1]), order[..program.size])

  last = program.size - 1
  dead_ends.correct_order_goes_on(answer, order, last)
  follows_if_it_may(answer, order[..last], placed, program[last], order[last])
}

// Each step that the search takes leads to a reading.
proof fn extends_reading(
  answer: Solution,
  program: [Text],
  order: [Int],
  placed: Placed,
  step: Int,
) {
  require program.size > 0 and answer.is_reading(program[..program.size - 1], order)
  require has_same_steps(placed, order[..program.size - 1])
  require 0 <= step < answer.steps.size
    and can_follow(answer, placed, program[program.size - 1], step)
  claim has_reading(answer, program, with_step(placed, step))

  last = program.size - 1
  follows_if_it_may(answer, order[..last], placed, program[last], step)
  dead_ends.can_go_on_with(answer, order, last, step)
  prove every other: List<Int> {
    if answer.is_correct_order(other) and other.starts_with(order[..last] + [step]) {
      answer.is_reading(program, other)
        and has_same_steps(with_step(placed, step), other[..program.size])
    }
  } by {
    prove other[..program.size] == order[..last] + [step]
  }
}

proof fn advance_keeps_readings(
  answer: Solution,
  program: [Text],
  possible: [Placed],
  next: [Placed],
) {
  require 0 < program.size <= Size.max_items()
    and are_readings(answer, program[..program.size - 1], possible)
  require are_successors(answer, possible, program[program.size - 1], next)
  claim are_readings(answer, program, next)

  last = program.size - 1
  prove every order: List<Int> {
    every placed in possible {
      every step in 0..answer.steps.size {
        if answer.is_reading(program[..last], order)
            and has_same_steps(placed, order[..last])
            and can_follow(answer, placed, program[last], step) {
          has_reading(answer, program, with_step(placed, step))
        }
      }
    }
  } by {
    extends_reading(answer, program, order, placed, step)
  }

  prove every later in next { has_reading(answer, program, later) }
  prove every order: List<Int> {
    every placed in possible {
      if answer.is_reading(program, order) and has_same_steps(placed, order[..last]) {
        any later in next { has_same_steps(later, order[..program.size]) }
      }
    }
  } by {
    follows_reading(answer, program, order, placed)
    prove next.has(with_step(placed, order[last]))
  }

  prove every order: List<Int> {
    if answer.is_reading(program, order) { answer.is_reading(program[..last], order) }
  }
}

// ## Lines that wait

// No correct order has these two steps the other way around.
proof fn precedes_in_order(answer: Solution, order: [Int], one: Int, other: Int) {
  require answer.is_correct_order(order) and 0 <= one < order.size and 0 <= other < order.size
  require order[one] < order[other] and has_to_precede(answer, order[one], order[other])
  claim one < other

  solution.has_every_step(answer, order)
  above = part_with(answer, order[one], order[other])
  below = part_with(answer, order[other], order[one])
  prove above.is_together_in(order) and below.is_together_in(order)
  prove above.last < below.first
  prove any late in 0..order.size {
    below.has(order[late]) and any early in 0..late { above.has(order[early]) }
  }
}

// None of these steps has been placed, and each is the line `needs` or comes after one of the rest.
spec fn are_held_up(answer: Solution, placed: Placed, needs: Text, held: Placed) -> Bool {
  every at, step in answer.steps {
    if is_placed(held, at) {
      not is_placed(placed, at)
        and (step.text == needs or any earlier in 0..at {
          is_placed(held, earlier) and has_to_precede(answer, earlier, at)
        })
    }
  }
}

// A program only gets to a step that's held up by placing `needs`, at or after position `from`.
proof fn gets_past_hold_up(
  answer: Solution,
  program: [Text],
  order: [Int],
  from: Int,
  at: Int,
  placed: Placed,
  needs: Text,
  held: Placed,
) {
  decreases at
  require 0 <= from <= program.size and 0 <= at < program.size and answer.is_reading(program, order)
  require has_same_steps(placed, order[..from]) and are_held_up(answer, placed, needs, held)
  require is_placed(held, order[at])
  claim any between in from..=at { program[between] == needs }

  if program[at] != needs {
    solution.has_every_step(answer, order)
    prove every before in 0..order.size {
      if order[before] < order[at] and has_to_precede(answer, order[before], order[at]) {
        before < at
      }
    } by {
      precedes_in_order(answer, order, before, at)
    }

    prove any before in 0..at { is_placed(held, order[before]) }
    prove every before in 0..at {
      if is_placed(held, order[before]) {
        any between in from..=before { program[between] == needs }
      }
    } by {
      gets_past_hold_up(answer, program, order, from, before, placed, needs, held)
    }
  }
}

// A step that's shut out of an open block comes after all of it.
proof fn follows_open_block(
  answer: Solution,
  order: [Int],
  from: Int,
  at: Int,
  placed: Placed,
  held: Placed,
) {
  require answer.is_correct_order(order) and 0 <= from <= at < order.size
  require has_same_steps(placed, order[..from]) and is_shut_out(answer, placed, held, order[at])
  claim any before in 0..at { is_placed(held, order[before]) }

  solution.has_every_step(answer, order)
  prove every block in answer.blocks {
    if is_open(block, placed) and not block.has(order[at]) and has_any_of(block, held) {
      any before in 0..at { is_placed(held, order[before]) }
    }
  } by {
    is_open_alike(answer, block, order[..from], placed)
    prove block.is_together_in(order)
    prove any above in 0..from { block.has(order[above]) }
    prove every below in at..order.size { not block.has(order[below]) }
    prove any step in 0..answer.steps.size { block.has(step) and is_placed(held, step) }
    prove any step in order { block.has(step) and is_placed(held, step) }
  }
}

proof fn waits_in_reading(
  answer: Solution,
  program: [Text],
  order: [Int],
  from: Int,
  at: Int,
  possible: [Placed],
  needs: Text,
) {
  require 0 <= from <= at < program.size <= Size.max_items() and answer.is_reading(program, order)
  require are_readings(answer, program[..from], possible) and program[at] != needs
  require every placed in possible { waits_for(answer, placed, program[at], needs) }
  claim program[from..at].has(needs)

  prove not order[..from].has(order[at])
  prove every placed in possible {
    if has_same_steps(placed, order[..from]) { program[from..at].has(needs) }
  } by {
    held = held_up_by(answer, placed, needs)
    if is_shut_out(answer, placed, held, order[at]) {
      follows_open_block(answer, order, from, at, placed, held)
    }

    prove every before in 0..=at {
      if is_placed(held, order[before]) { program[from..at].has(needs) }
    } by {
      gets_past_hold_up(answer, program, order, from, before, placed, needs, held)
    }
  }
}

proof fn waiting_is_following(
  answer: Solution,
  above: [Text],
  possible: [Placed],
  line: Text,
  needs: Text,
) {
  require are_readings(answer, above, possible) and line != needs
  require every placed in possible { waits_for(answer, placed, line, needs) }
  claim answer.has_to_follow(above, line, needs)

  prove every program: List<Text> {
    every order: List<Int> {
      every at in above.size..program.size {
        if program[..above.size] == above
            and program[at] == line
            and answer.is_reading(program, order) {
          program[above.size..at].has(needs)
        }
      }
    }
  } by {
    waits_in_reading(answer, program, order, above.size, at, possible, needs)
  }
}

// ## Blocks that are interrupted

proof fn finds_innermost(
  answer: Solution,
  order: [Int],
  size: Int,
  placed: Placed,
  line: Text,
  opening: Text,
) {
  require answer.is_correct_order(order) and 0 <= size <= order.size
  require has_same_steps(placed, order[..size])
  claim (opening_of_interrupted(answer, placed, line) == opening)
    == answer.opens_interrupted(opening, order[..size], line)

  prove every block in answer.blocks {
    is_interrupted(answer, block, placed, line) == answer.is_interrupted(block, order[..size], line)
  } by {
    is_open_alike(answer, block, order[..size], placed)
    prove every at in 0..answer.steps.size { is_placed(placed, at) == order[..size].has(at) }
  }

  // They all have the step that comes next, so the smallest is inside the rest.
  solution.has_every_step(answer, order)
  prove every block in answer.blocks {
    if answer.is_interrupted(block, order[..size], line) {
      size < order.size and block.has(order[size])
    }
  } by {
    prove size < order.size
    dead_ends.open_block_goes_on(answer, order, size, block)
  }
}
