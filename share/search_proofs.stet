// Shows that the search's sets of steps stand for just the ways to read a program.
part of search

spec fn has_same_steps(placed: Placed, order: [Int]) -> Bool {
  every step in 0..16 { is_placed(placed, step) == order.has(step) }
}

// Each set comes from some way to read the program, and each way to read it has its set.
pub spec fn are_readings(answer: Solution, program: [Text], possible: [Placed]) -> Bool {
  (every placed in possible {
    any order: List<Int> {
      answer.is_reading(program, order) and has_same_steps(placed, order)
    }
  })
    and every order: List<Int> {
      if answer.is_reading(program, order) {
        any placed in possible { has_same_steps(placed, order) }
      }
    }
}

spec fn is_successor(answer: Solution, placed: Placed, line: Str, later: Placed) -> Bool {
  any step in 0..answer.steps.size {
    can_follow(answer, placed, line, step) and later == with_step(placed, step)
  }
}

spec fn are_successors(answer: Solution, possible: [Placed], line: Str, next: [Placed]) -> Bool {
  (every later in next {
    any placed in possible { is_successor(answer, placed, line, later) }
  })
    and every placed in possible {
      every step in 0..answer.steps.size {
        if can_follow(answer, placed, line, step) { next.has(with_step(placed, step)) }
      }
    }
}

proof fn starts_with_nothing(answer: Solution) { claim are_readings(answer, [], [0]) }

// A way to read a program is also a way to read its beginning.
proof fn beginnings_fit(answer: Solution, program: [Text], size: Int) {
  require 0 <= size <= program.size
  claim if answer.can_begin_with(program) { answer.can_begin_with(program[..size]) }
}

// One more step extends a reading just when `can_follow` says so.
proof fn extends_reading(
  answer: Solution,
  program: [Text],
  order: [Int],
  placed: Placed,
  step: Int,
) {
  require program.size > 0 and 0 <= step < answer.steps.size
  require answer.is_reading(program[..program.size - 1], order) and has_same_steps(placed, order)
  claim answer.is_reading(program, order + [step])
    == can_follow(answer, placed, program[program.size - 1], step)
  claim has_same_steps(with_step(placed, step), order + [step])
}

proof fn advance_keeps_readings(
  answer: Solution,
  program: [Text],
  possible: [Placed],
  next: [Placed],
) {
  require 0 < program.size <= Size.max_items()
    and are_readings(answer, program[..program.size - 1], possible)
  require are_successors(answer, possible, program[program.size - 1], next)
  claim are_readings(answer, program, next)

  last = program.size - 1
  prove every order: List<Int> {
    every placed in possible {
      every step in 0..answer.steps.size {
        if answer.is_reading(program[..last], order) and has_same_steps(placed, order) {
          answer.is_reading(program, order + [step])
              == can_follow(answer, placed, program[last], step)
            and has_same_steps(with_step(placed, step), order + [step])
        }
      }
    }
  } by {
    // This ties the code's test to the definition of a reading.
    extends_reading(answer, program, order, placed, step)
  }

  prove every order: List<Int> {
    if answer.is_reading(program, order) {
      answer.is_reading(program[..last], order[..last]) and order == order[..last] + [order[last]]
    }
  }
}

// None of these steps has been placed, and each is the line `needs` or comes after one of the rest.
spec fn are_held_up(answer: Solution, placed: Placed, needs: Text, held: Placed) -> Bool {
  every at, step in answer.steps {
    if is_placed(held, at) {
      not is_placed(placed, at)
        and (step.text == needs or any earlier in step.after { is_placed(held, earlier) })
    }
  }
}

// A program only gets to a step that's held up by placing `needs`, at or after position `from`.
proof fn gets_past_hold_up(
  answer: Solution,
  program: [Text],
  order: [Int],
  from: Int,
  at: Int,
  placed: Placed,
  needs: Text,
  held: Placed,
) {
  decreases at
  require 0 <= from <= program.size and 0 <= at < program.size and answer.is_reading(program, order)
  require has_same_steps(placed, order[..from]) and are_held_up(answer, placed, needs, held)
  require is_placed(held, order[at])
  claim any between in from..=at { program[between] == needs }

  if program[at] != needs {
    prove every before in 0..at {
      if is_placed(held, order[before]) {
        any between in from..=before { program[between] == needs }
      }
    } by {
      gets_past_hold_up(answer, program, order, from, before, placed, needs, held)
    }
  }
}

proof fn waits_in_reading(
  answer: Solution,
  program: [Text],
  order: [Int],
  from: Int,
  at: Int,
  possible: [Placed],
  needs: Text,
) {
  require 0 <= from <= at < program.size <= Size.max_items() and answer.is_reading(program, order)
  require are_readings(answer, program[..from], possible) and program[at] != needs
  require every placed in possible { waits_for(answer, placed, program[at], needs) }
  claim program[from..at].has(needs)

  prove not order[..from].has(order[at])
  prove every placed in possible {
    if has_same_steps(placed, order[..from]) { program[from..at].has(needs) }
  } by {
    gets_past_hold_up(
      answer,
      program,
      order,
      from,
      at,
      placed,
      needs,
      held_up_by(answer, placed, needs),
    )
  }
}

proof fn waiting_is_following(
  answer: Solution,
  above: [Text],
  possible: [Placed],
  line: Text,
  needs: Text,
) {
  require are_readings(answer, above, possible) and line != needs
  require every placed in possible { waits_for(answer, placed, line, needs) }
  claim answer.has_to_follow(above, line, needs)

  prove every program: List<Text> {
    every order: List<Int> {
      every at in above.size..program.size {
        if program[..above.size] == above
            and program[at] == line
            and answer.is_reading(program, order) {
          program[above.size..at].has(needs)
        }
      }
    }
  } by {
    waits_in_reading(answer, program, order, above.size, at, possible, needs)
  }
}
