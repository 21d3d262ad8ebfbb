// A puzzle as a mentor types it, and how that becomes a Solution.
import calls
import unicode
import ./solution { max_decoys, max_steps, min_steps, Solution, Step }

// A form shows the message that follows each `where`.
pub type Title = Text
  where not it.is_blank() and it.char_count() <= 80, "Enter a title of up to 80 characters."

pub type Task = Text
  where not it.is_blank() and it.char_count() <= 600, "Describe the task in up to 600 characters."

pub type LineText = Text
  where not it.is_blank() and it.char_count() <= 120, "Write a line of up to 120 characters."

// `after` has other lines' ids, and not their positions, so that it stays right as lines move.
//
// The ids aren't marked `key`, since two mentors' changes to the constraints can't safely be
// merged line by line. If both change the program, the second is asked which to keep.
pub data ProgramLine { id: Int, text: LineText, after: List<Int> = [] }
pub data DecoyLine { id: Int, text: LineText }

pub data PuzzleForm { title: Title, task: Task, lines: List<ProgramLine>, decoys: List<DecoyLine> }

pub fn PuzzleForm.of(title: Title, task: Task, answer: Solution) -> PuzzleForm {
  var form = PuzzleForm { title, task, lines: [], decoys: [] }
  for id, step in answer.steps {
    form.lines.push(ProgramLine { id, text: step.text, after: step.after })
  }

  for id, text in answer.decoys { form.decoys.push(DecoyLine { id, text }) }
  form
}

// Fails with a message for the mentor if the lines don't make a puzzle.
pub fn solution_of(lines: [ProgramLine], decoys: [DecoyLine]) -> Solution {
  if not min_steps <= lines.size <= max_steps {
    fail calls.invalid("A program needs from {min_steps} to {max_steps} lines.")
  }

  if decoys.size > max_decoys {
    fail calls.invalid("A puzzle can have up to {max_decoys} decoys.")
  }

  if Set.of(lines.map(line => line.id)).size < lines.size {
    fail calls.invalid("Two lines have been mixed up. Reload the page, and try again.")
  }

  var steps = List<Step>()
  for at, line in lines {
    after = line.after.map(id => position_above(lines, at, id))
    steps.push(Step { text: tidied(line.text), after: Set.of(after).keys().sorted() })
  }

  Solution { steps, decoys: decoys.map(decoy => tidied(decoy.text)) }
}

fn position_above(lines: [ProgramLine], at: Int, id: Int) -> Int {
  found = lines.find_where(line => line.id == id)
    else fail calls.invalid("Line {at + 1} comes after a line that has been removed.")
  if found >= at {
    fail calls.invalid("Line {at + 1} has to come after line {found + 1}, but isn't below it.")
  }

  found
}

// Lines that look the same have to be the same text, or they wouldn't be interchangeable.
fn tidied(line: Str) -> LineText {
  var spaced = ""
  for character in unicode.nfc(line).chars {
    if character is '\u{ad}' | '\u{200b}' | '\u{2060}' | '\u{feff}' { continue }  // invisible
    if unicode.trim("{character}").is_empty() {
      spaced.add(" ")
    } else {
      spaced.push_char(character)
    }
  }

  LineText.of(spaced.words().list().join(" "))
    else fail calls.invalid("Each line needs from 1 to 120 characters that can be seen.")
}
