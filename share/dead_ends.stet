// Proves that the search has no dead ends. It only ever asks whether a step may come next, and that
// turns out to be so just when some correct order goes on with it. Nothing here is run.
import ./solution { Block, Solution }

pub spec fn is_open(block: Block, above: [Int]) -> Bool {
  (any step in above { block.has(step) })
    and any step in block.first..=block.last { not above.has(step) }
}

pub spec fn is_ready(answer: Solution, block: Block, above: [Int]) -> Bool {
  every at, step in answer.steps {
    if block.has(at) {
      every earlier in step.after { block.has(earlier) or above.has(earlier) }
    }
  }
}

pub spec fn may_come_next(answer: Solution, above: [Int], step: Int) -> Bool {
  0 <= step < answer.steps.size
    and not above.has(step)
    and (every earlier in answer.steps[step].after { above.has(earlier) })
    and every block in answer.blocks {
      if block.has(step) { is_ready(answer, block, above) } else { not is_open(block, above) }
    }
}

// Whether each of these steps may follow those above it.
spec fn is_path(answer: Solution, order: [Int]) -> Bool {
  every at, step in order { may_come_next(answer, order[..at], step) }
}

// ## Every correct order is a path

pub proof fn correct_order_goes_on(answer: Solution, order: [Int], at: Int) {
  require answer.is_correct_order(order) and 0 <= at < order.size
  claim may_come_next(answer, order[..at], order[at])

  prove every block in answer.blocks {
    if block.has(order[at]) { is_ready(answer, block, order[..at]) }
  } by {
    begun_block_was_ready(answer, order, at, block)
  }

  prove every block in answer.blocks {
    if is_open(block, order[..at]) { block.has(order[at]) }
  } by {
    open_block_goes_on(answer, order, at, block)
  }
}

proof fn begun_block_was_ready(answer: Solution, order: [Int], at: Int, block: Block) {
  require answer.is_correct_order(order) and 0 <= at < order.size
  require answer.blocks.has(block) and block.has(order[at])
  claim is_ready(answer, block, order[..at])

  solution.has_every_step(answer, order)
  prove block.is_together_in(order)
  prove every below, step in order {
    every earlier in answer.steps[step].after {
      if block.has(step) and not block.has(earlier) { order[..at].has(earlier) }
    }
  } by {
    prove order[..below].has(earlier)
    prove every between in at..below { block.has(order[between]) }
  }
}

pub proof fn open_block_goes_on(answer: Solution, order: [Int], at: Int, block: Block) {
  require answer.is_correct_order(order) and 0 <= at < order.size
  require answer.blocks.has(block) and is_open(block, order[..at])
  claim block.has(order[at])

  solution.has_every_step(answer, order)
  prove block.is_together_in(order)
  prove any below in at..order.size { block.has(order[below]) }
}

// ## Every path can be finished into a correct order

proof fn whole_path_is_correct(answer: Solution, order: [Int]) {
  require is_path(answer, order) and order.size == answer.steps.size
  claim answer.is_correct_order(order)

  prove answer.meets_constraints(order)
  prove every block in answer.blocks {
    every above in 0..order.size {
      every below in above..order.size {
        every between in above..below {
          if block.has(order[above]) and block.has(order[below]) { block.has(order[between]) }
        }
      }
    }
  } by {
    prove may_come_next(answer, order[..between], order[between])
    prove not order[..between].has(order[below])
    prove if above < between {
      order[..between][above] == order[above] and is_open(block, order[..between])
    }
  }
}

// So the open blocks all overlap, and lie one inside another.
proof fn open_block_has_latest(answer: Solution, order: [Int], block: Block) {
  require is_path(answer, order) and answer.blocks.has(block) and is_open(block, order)
  claim order.size > 0 and block.has(order[order.size - 1])

  prove may_come_next(answer, order[..order.size - 1], order[order.size - 1])
}

proof fn begun_block_stays_ready(answer: Solution, order: [Int], block: Block) {
  require is_path(answer, order) and answer.blocks.has(block)
  claim if any step in order { block.has(step) } { is_ready(answer, block, order) }

  prove every at, step in order {
    if block.has(step) { is_ready(answer, block, order) }
  } by {
    prove may_come_next(answer, order[..at], step)
    prove is_ready(answer, block, order[..at])
  }
}

// `scope` is the innermost open block, or else the whole program. The first of its steps that's
// left, in the mentor's order, may come next.
proof fn first_left_may_come_next(answer: Solution, order: [Int], scope: Block) {
  require is_path(answer, order) and 0 <= scope.first and scope.last < answer.steps.size
  require is_ready(answer, scope, order)
  require any step in scope.first..=scope.last { not order.has(step) }
  require every block in answer.blocks {
    if is_open(block, order) { scope.is_within(block) }
  }

  require answer.blocks.has(scope) and is_open(scope, order)
    or (scope.first == 0 and scope.last == answer.steps.size - 1)
  claim any step in 0..answer.steps.size { may_come_next(answer, order, step) }

  steps = range_list(0, answer.steps.size)
  prove every step in scope.first..=scope.last { steps[step] == step }
  if steps.find_where(step => scope.has(step) and not order.has(step)) is some(next) {
    prove every step in scope.first..next { order.has(step) }
    prove every block in answer.blocks {
      if block.has(next) { is_ready(answer, block, order) }
    } by {
      begun_block_stays_ready(answer, order, block)
      prove block.is_within(scope) or scope.is_within(block)
    }

    prove may_come_next(answer, order, next)
  }
}

proof fn path_goes_on(answer: Solution, order: [Int]) {
  require is_path(answer, order) and order.size < answer.steps.size
  claim any step in 0..answer.steps.size { may_come_next(answer, order, step) }

  open = answer.blocks.filter(block => is_open(block, order))
  if open.min_by(block => block.last - block.first) is some(innermost) {
    open_block_has_latest(answer, order, innermost)
    prove every block in answer.blocks {
      if is_open(block, order) { innermost.is_within(block) }
    } by {
      open_block_has_latest(answer, order, block)
      prove open.has(block)
    }

    begun_block_stays_ready(answer, order, innermost)
    first_left_may_come_next(answer, order, innermost)
  } else {
    solution.has_every_step(answer, order)
    first_left_may_come_next(answer, order, Block { first: 0, last: answer.steps.size - 1 })
  }
}

proof fn path_can_be_finished(answer: Solution, order: [Int]) {
  decreases answer.steps.size - order.size
  require is_path(answer, order)
  claim any whole: List<Int> { answer.is_correct_order(whole) and whole.starts_with(order) }

  solution.has_every_step(answer, order)
  if order.size == answer.steps.size {
    whole_path_is_correct(answer, order)
  } else {
    path_goes_on(answer, order)
    prove every step in 0..answer.steps.size {
      if may_come_next(answer, order, step) {
        any whole: List<Int> { answer.is_correct_order(whole) and whole.starts_with(order) }
      }
    } by {
      path_grows(answer, order, step)
      path_can_be_finished(answer, order + [step])
    }
  }
}

proof fn path_grows(answer: Solution, order: [Int], step: Int) {
  require is_path(answer, order) and may_come_next(answer, order, step)
  claim is_path(answer, order + [step])

  prove every at in 0..=order.size { (order + [step])[..at] == order[..at] }
}

// A correct order can be turned aside to any step that may come next.
pub proof fn can_go_on_with(answer: Solution, order: [Int], at: Int, step: Int) {
  require answer.is_correct_order(order) and 0 <= at <= order.size
  require may_come_next(answer, order[..at], step)
  claim any other: List<Int> {
    answer.is_correct_order(other) and other.starts_with(order[..at] + [step])
  }

  prove every size in 0..at { may_come_next(answer, order[..at][..size], order[size]) } by {
    correct_order_goes_on(answer, order, size)
  }

  path_grows(answer, order[..at], step)
  path_can_be_finished(answer, order[..at] + [step])
}
