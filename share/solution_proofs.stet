// Counts the lines in a program that can be read as the mentor's steps.
part of solution

// Each copy of a line has a step of its own.
proof fn counts_steps(answer: Solution, program: [Text], order: [Int], line: Text) {
  require answer.is_reading(program, order)
  claim program.count_of(line) <= answer.copies_needed(line)

  texts = answer.steps.map(step => step.text)
  used = order[..program.size].filter(step => texts.get(step) == line)
  all = range_list(0, texts.size).filter(step => texts.get(step) == line)

  prove every step in used {
    0 <= step < texts.size and range_list(0, texts.size)[step] == step and all.has(step)
  }

  pigeonhole(used, step => step, all)
  prove every size in 0..=program.size {
    order[..size].count(step => texts.get(step) == line) == program[..size].count_of(line)
  }

  prove every size in 0..=texts.size {
    range_list(0, size).count(step => texts.get(step) == line) == texts[..size].count_of(line)
  }
}
