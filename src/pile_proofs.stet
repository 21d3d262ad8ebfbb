// Counts the lines in a pile's stacks.
part of pile

// A program that has no more of any line than the stacks do is no longer than they are.
proof fn fits_in_size(stacks: [Stack], program: [Text]) {
  claim if are_tidy(stacks) and has_enough(stacks, program) {
    program.size <= stacks.sum(stack => stack.copies)
  }

  if stacks.last() is some(last) and are_tidy(stacks) and has_enough(stacks, program) {
    others = stacks[..stacks.size - 1]
    rest = program.filter(line => line != last.line)
    prove program.size == rest.size + program.count_of(last.line)
    fits_in_size(others, rest)
  }
}

// A list that has no more of any line than another is no longer than it.
proof fn is_no_longer(some_lines: [Text], lines: [Text]) {
  decreases lines.size
  claim if every line in some_lines { some_lines.count_of(line) <= lines.count_of(line) } {
    some_lines.size <= lines.size
  }

  if lines.last() is some(last)
      and every line in some_lines { some_lines.count_of(line) <= lines.count_of(line) } {
    (rest, others) = (some_lines.filter(line => line != last), lines.filter(line => line != last))
    prove some_lines.size == rest.size + some_lines.count_of(last)
    prove lines.size == others.size + lines.count_of(last)
    is_no_longer(rest, others)
  }
}
