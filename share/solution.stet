// A puzzle's answer, and what it means for a program to match it. The page has this code so that
// the editor can show a mentor what it accepts. A learner's page is never sent a Solution.
part solution_proofs

pub const min_steps = 2
pub const max_steps = 16
pub const max_decoys = 8

// A needed line. `after` has the positions of the steps that must come before it.
pub data Step { text: Text, after: List<Int> = [] }

// The steps from position `first` through `last`, which no other line may come between.
pub data Block { first: Int, last: Int }

pub fn Block.has(self, step: Int) -> Bool {
  claim result == (@first <= step and step <= @last)

  @first <= step <= @last
}

pub fn Block.is_within(self, outer: Block) -> Bool {
  claim if @first <= @last { result == (outer.has(@first) and outer.has(@last)) }

  outer.first <= @first and @last <= outer.last
}

// The steps are in one order that works, so the constraints can't form a circle.
pub data Solution { steps: List<Step>, decoys: List<Text> = [], blocks: List<Block> = [] }
  where min_steps <= steps.size <= max_steps
    and decoys.size <= max_decoys
    and are_in_order(steps)
    and are_nested(blocks, steps.size)

pub fn are_in_order(steps: [Step]) -> Bool {
  every at, step in steps { step.after.all(earlier => 0 <= earlier < at) }
}

// Whether each block has two or more of the steps, and no two blocks partly overlap.
pub fn are_nested(blocks: [Block], step_count: Int) -> Bool {
  blocks.all(block => {
    0 <= block.first < block.last < step_count
      and blocks.all(other => { not block.first < other.first <= block.last < other.last })
  })
}

// The rules and the code both count with these two, so only their own claims would notice a slip.
pub fn copies(lines: [Text], line: Text) -> Int {
  claim result == lines.count_of(line)

  lines.count(it => it == line)
}

// How many lines with this text a correct program has.
pub fn Solution.copies_needed(self, line: Text) -> Int {
  claim result == @steps.map(step => step.text).count_of(line)

  @steps.count(step => step.text == line)
}

// ## What's correct
// A program is only a list of texts, so it can't tell one identical line from another. It's correct
// if there's any way to read it as the mentor's steps.

// Whether no step comes twice, and each one's constraints are met by those above it.
pub spec fn Solution.meets_constraints(self, order: [Int]) -> Bool {
  every at, step in order {
    0 <= step < @steps.size
      and not order[..at].has(step)
      and every earlier in @steps[step].after { order[..at].has(earlier) }
  }
}

// Whether every step that comes between two of the block's is also the block's.
pub spec fn Block.is_together_in(self, order: [Int]) -> Bool {
  every above in 0..order.size {
    every below in above..order.size {
      every between in above..below {
        if @has(order[above]) and @has(order[below]) { @has(order[between]) }
      }
    }
  }
}

pub spec fn Solution.is_correct_order(self, order: [Int]) -> Bool {
  order.size == @steps.size
    and @meets_constraints(order)
    and every block in @blocks { block.is_together_in(order) }
}

// Whether `order` is a correct order of all the steps, which begins with the program's lines.
pub spec fn Solution.is_reading(self, program: [Text], order: [Int]) -> Bool {
  @is_correct_order(order)
    and program.size <= order.size
    and every at, line in program { @steps[order[at]].text == line }
}

// Whether these lines can be finished into a correct program.
pub spec fn Solution.can_begin_with(self, program: [Text]) -> Bool {
  any order: List<Int> { @is_reading(program, order) }
}

pub spec fn Solution.is_solved_by(self, program: [Text]) -> Bool {
  program.size == @steps.size and @can_begin_with(program)
}

// Whether, after the lines `above`, there's no way to get to `line` without first placing `needs`.
pub spec fn Solution.has_to_follow(self, above: [Text], line: Text, needs: Text) -> Bool {
  every program: List<Text> {
    every at in above.size..program.size {
      if program[..above.size] == above and program[at] == line and @can_begin_with(program) {
        program[above.size..at].has(needs)
      }
    }
  }
}

// Whether the steps `above` have begun the block and not finished it, and it has no such line left.
pub spec fn Solution.is_interrupted(self, block: Block, above: [Int], line: Text) -> Bool {
  (any step in above { block.has(step) })
    and (any at in 0..@steps.size { block.has(at) and not above.has(at) })
    and every at, step in @steps {
      if block.has(at) and step.text == line { above.has(at) }
    }
}

// Whether `opening` is the first line of the innermost block that `line` interrupts.
pub spec fn Solution.opens_interrupted(self, opening: Text, above: [Int], line: Text) -> Bool {
  any block in @blocks {
    @is_interrupted(block, above, line)
      and @steps.get(block.first)?.text == opening
      and every other in @blocks {
        if @is_interrupted(other, above, line) { block.is_within(other) }
      }
  }
}

// Whether that's so whichever steps the lines `above` are taken for.
pub spec fn Solution.interrupts(self, above: [Text], line: Text, opening: Text) -> Bool {
  every order: List<Int> {
    if @is_reading(above, order) { @opens_interrupted(opening, order[..above.size], line) }
  }
}

// The order that the mentor wrote is correct, so every puzzle has a solution.
pub proof fn own_order_is_correct(answer: Solution) {
  claim answer.is_solved_by(answer.steps.map(step => step.text))

  order = range_list(0, answer.steps.size)
  prove every at, step in answer.steps {
    every earlier in step.after { 0 <= earlier < at and order[..at][earlier] == earlier }
  }

  prove answer.meets_constraints(order)
  prove answer.is_reading(answer.steps.map(step => step.text), order)
}

// So the lines above a misplaced one are never a dead end, and no correct program goes on with it.
pub proof fn beginning_can_be_finished(answer: Solution, lines: [Text]) {
  claim answer.can_begin_with(lines)
    == any program: List<Text> { answer.is_solved_by(program) and program.starts_with(lines) }

  prove every order: List<Int> {
    if answer.is_reading(lines, order) {
      any program: List<Text> { answer.is_solved_by(program) and program.starts_with(lines) }
    }
  } by {
    whole = order.map(step => answer.steps.get(step)?.text else "")
    prove answer.is_reading(whole, order)
    prove answer.is_solved_by(whole) and whole.starts_with(lines)
  }
}

// An order with no repeats has every step just when it's of the full length.
pub proof fn has_every_step(answer: Solution, order: [Int]) {
  require answer.meets_constraints(order)
  claim order.size <= answer.steps.size
  claim (order.size == answer.steps.size) == every step in 0..answer.steps.size { order.has(step) }

  pigeonhole_in_range(order, step => step, 0, answer.steps.size)
  if every step in 0..answer.steps.size { order.has(step) } {
    pigeonhole(range_list(0, answer.steps.size), step => step, order)
  }
}

// So a correct program has no decoy, and no copy too many.
pub proof fn uses_only_needed_lines(answer: Solution, program: [Text]) {
  require answer.can_begin_with(program)
  claim every line: Text { program.count_of(line) <= answer.copies_needed(line) }

  prove every order: List<Int> {
    every line: Text {
      if answer.is_reading(program, order) { program.count_of(line) <= answer.copies_needed(line) }
    }
  } by {
    counts_steps(answer, program, order, line)
  }
}

// A program in which nothing is misplaced and nothing is missing is correct.
pub proof fn whole_program_is_solved(answer: Solution, program: [Text]) {
  claim if answer.can_begin_with(program) and every step in answer.steps {
    program.count_of(step.text) >= answer.copies_needed(step.text)
  } {
    answer.is_solved_by(program)
  }

  texts = answer.steps.map(step => step.text)
  if answer.can_begin_with(program) and every step in answer.steps {
    program.count_of(step.text) >= answer.copies_needed(step.text)
  } {
    uses_only_needed_lines(answer, program)
    prove is_permutation(program, texts)
  }
}
