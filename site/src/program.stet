// The program that a learner is putting together, which is just a list of lines.
import ../../share/solution { copies }
import ../../src/feedback { Hint }
import ../../src/pile { Pile }
import ../../src/practice { Verdict }

// Leaves out the lines that the pile no longer has, as when a decoy has been removed.
pub fn limited_to(program: [Text], pile: Pile) -> List<Text> {
  var kept = List<Text>()
  for line in program {
    available = pile.stacks.first_where(stack => stack.line == line)?.copies else 0
    if copies(kept, line) < available { kept.push(line) }
  }

  kept
}

// A row keeps its id as it moves, unless it passes an identical line.
pub data Row { key id: Text, at: Int, line: Text, depth: Int }

pub fn rows(program: [Text]) -> List<Row> {
  var found = List<Row>(), depth = 0
  for at, line in program {
    if closes_block(line) { depth = max(0, depth - 1) }
    found.push(Row { id: "{copies(program[..at], line)} {line}", at, line, depth })
    if line.ends_with(":") { depth += 1 }
  }

  found
}

fn closes_block(line: Str) -> Bool {
  first_word = line.lower_ascii().replace(":", " ").words().list().first().map(word => Text(word))
  (first_word else "") is "end" | "otherwise" | "else"
}

// Returns the verdict's hint for as long as it's true of the program that she's now changing.
pub fn standing_hint(verdict: Verdict, program: [Text]) -> Hint? {
  hint = try verdict.hint
  is_still_true = match hint {
    :misplaced(at) => program.starts_with(verdict.program[..at + 1])
    :missing(line) => copies(program, line) <= copies(verdict.program, line)
  }

  if is_still_true { hint } else { none }
}
