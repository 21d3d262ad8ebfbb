// Shows that the search's sets of steps stand for just the ways to read a program.
part of search

spec fn has_same_steps(placed: Placed, order: [Int]) -> Bool {
  every step in 0..16 { is_placed(placed, step) == order.has(step) }
}

// Each set comes from some way to read the program, and each way to read it has its set.
spec fn are_readings(answer: Solution, program: [Text], possible: [Placed]) -> Bool {
  (every placed in possible {
    any order: List<Int> {
      answer.is_reading(program, order) and has_same_steps(placed, order)
    }
  })
    and every order: List<Int> {
      if answer.is_reading(program, order) {
        any placed in possible { has_same_steps(placed, order) }
      }
    }
}

spec fn is_successor(answer: Solution, placed: Placed, line: Str, later: Placed) -> Bool {
  any step in 0..answer.steps.size {
    can_follow(answer, placed, line, step) and later == with_step(placed, step)
  }
}

spec fn are_successors(answer: Solution, possible: [Placed], line: Str, next: [Placed]) -> Bool {
  (every later in next {
    any placed in possible { is_successor(answer, placed, line, later) }
  })
    and every placed in possible {
      every step in 0..answer.steps.size {
        if can_follow(answer, placed, line, step) { next.has(with_step(placed, step)) }
      }
    }
}

proof fn starts_with_nothing(answer: Solution) {
  claim are_readings(answer, [], [0])

  prove answer.is_reading([], []) and has_same_steps(0, [])
}

// A way to read a program is also a way to read its beginning.
proof fn beginnings_fit(answer: Solution, program: [Text], size: Int) {
  require 0 <= size <= program.size
  claim if answer.can_begin_with(program) { answer.can_begin_with(program[..size]) }

  prove every order: List<Int> {
    if answer.is_reading(program, order) { answer.is_reading(program[..size], order[..size]) }
  }
}

// One more step extends a reading just when `can_follow` says so.
proof fn extends_reading(
  answer: Solution,
  program: [Text],
  order: [Int],
  placed: Placed,
  step: Int,
) {
  require program.size > 0 and 0 <= step < answer.steps.size
  require answer.is_reading(program[..program.size - 1], order) and has_same_steps(placed, order)
  claim answer.is_reading(program, order + [step])
    == can_follow(answer, placed, program[program.size - 1], step)
  claim has_same_steps(with_step(placed, step), order + [step])
}

proof fn advance_keeps_readings(
  answer: Solution,
  program: [Text],
  possible: [Placed],
  next: [Placed],
) {
  require 0 < program.size <= Size.max_items()
    and are_readings(answer, program[..program.size - 1], possible)
  require are_successors(answer, possible, program[program.size - 1], next)
  claim are_readings(answer, program, next)

  last = program.size - 1
  prove every order: List<Int> {
    every placed in possible {
      every step in 0..answer.steps.size {
        if answer.is_reading(program[..last], order) and has_same_steps(placed, order) {
          answer.is_reading(program, order + [step])
              == can_follow(answer, placed, program[last], step)
            and has_same_steps(with_step(placed, step), order + [step])
        }
      }
    }
  } by {
    extends_reading(answer, program, order, placed, step)
  }

  prove every order: List<Int> {
    if answer.is_reading(program, order) {
      answer.is_reading(program[..last], order[..last]) and order == order[..last] + [order[last]]
    }
  }
}
