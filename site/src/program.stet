// The program that a learner is putting together: which line is which, and whether her last pointer
// still applies.
import ../../share/solution { copies }
import ../../src/feedback { Hint }
import ../../src/practice { Verdict }

// The id is all that tells a line from an identical one. Clicks, drags and the focus go by it.
pub data Row { key id: Int, at: Int, line: Text }

// A line that comes in the same order as it did among the `earlier` rows keeps its id.
pub fn rows(program: [Text], earlier: [Row] = []) -> List<Row> {
  first_new_id = (earlier.map(row => row.id).max() else 0) + 1
  var found = List<Row>(), unmatched = earlier[..]
  for at, line in program {
    var id = first_new_id + at
    if unmatched.find_where(row => row.line == line) is some(same) {
      id = unmatched[same].id
      unmatched = unmatched[same + 1..]
    }

    found.push(Row { id, at, line })
  }

  found
}

// Returns the verdict's hint for as long as it's true of the program that she's now changing.
pub fn standing_hint(verdict: Verdict, program: [Text]) -> Hint? {
  hint = try verdict.hint
  is_still_true = match hint {
    :misplaced(at) => program.starts_with(verdict.program[..at + 1])
    :missing(line) => copies(program, line) <= copies(verdict.program, line)
  }

  if is_still_true { hint } else { none }
}
