// A puzzle as a mentor types it, and how that becomes a Solution.
import calls
import unicode
import ./solution { Block, max_decoys, max_steps, min_steps, Solution, Step }

// A form shows the message that follows each `where`.
pub type Title = Text
  where not it.is_blank() and it.char_count() <= 80, "Enter a title of up to 80 characters."

pub type Task = Text
  where not it.is_blank() and it.char_count() <= 600, "Describe the task in up to 600 characters."

// A blank one stands for no clue.
pub type Clue = Text where it.char_count() <= 300, "Keep the clue to 300 characters or fewer."

pub type LineText = Text
  where not it.is_blank() and it.char_count() <= 120, "Write a line of up to 120 characters."

// `after` has other lines' ids, and not their positions, so that it stays right as lines move.
// `block_ends` has the id of the last line of each block that begins at this one.
//
// The ids aren't marked `key`, since two mentors' changes to the constraints can't safely be
// merged line by line. If both change the program, the second is asked which to keep. The
// blocks are kept in the lines so that this goes for them too.
pub data ProgramLine { id: Int, text: LineText, after: List<Int> = [], block_ends: List<Int> = [] }
pub data DecoyLine { id: Int, text: LineText }

pub data PuzzleForm {
  title: Title,
  task: Task,
  lines: List<ProgramLine>,
  decoys: List<DecoyLine>,
  clue: Clue = "",
}

pub fn PuzzleForm.of(title: Title, task: Task, answer: Solution, clue: Clue? = none) -> PuzzleForm {
  claim result.title == title and result.task == task and result.clue == (clue else "")
  claim result.lines.size == answer.steps.size and every at, line in result.lines {
    line.id == at and line.text == answer.steps[at].text and line.after == answer.steps[at].after
  }

  claim has_marked_blocks(answer.blocks, result.lines)
  claim result.decoys.size == answer.decoys.size
    and every at, decoy in result.decoys { decoy.text == answer.decoys[at] }

  var form = PuzzleForm { title, task, lines: [], decoys: [], clue: clue else "" }
  for id, step in answer.steps {
    block_ends = answer.blocks.filter(block => block.first == id).map(block => block.last)
    form.lines.push(ProgramLine { id, text: step.text, after: step.after, block_ends })
  }

  for id, text in answer.decoys { form.decoys.push(DecoyLine { id, text }) }
  form
}

pub fn PuzzleForm.written_clue(self) -> Clue? {
  claim (result is none) == @clue.is_blank()
  claim result is none or result == @clue

  if @clue.is_blank() { none } else { @clue }
}

// Whether the answer has the mentor's lines and decoys, and just the constraints and blocks that
// she marked.
pub spec fn is_as_marked(answer: Solution, lines: [ProgramLine], decoys: [DecoyLine]) -> Bool {
  answer.steps.size == lines.size
    and answer.decoys.size == decoys.size
    and (every at, line in lines { is_step_for(answer.steps[at], line, lines) })
    and has_marked_blocks(answer.blocks, lines)
    and every at, decoy in decoys { tidied(decoy.text) == answer.decoys[at] }
}

pub spec fn is_step_for(step: Step, line: ProgramLine, lines: [ProgramLine]) -> Bool {
  tidied(line.text) == step.text
    and every at, other in lines { step.after.has(at) == line.after.has(other.id) }
}

pub spec fn has_marked_blocks(blocks: [Block], lines: [ProgramLine]) -> Bool {
  every block: Block { blocks.has(block) == is_marked(block, lines) }
}

pub spec fn is_marked(block: Block, lines: [ProgramLine]) -> Bool {
  lines.get(block.first) is some(first)
    and lines.get(block.last) is some(last)
    and first.block_ends.has(last.id)
}

// Whether the lines make a puzzle. The limits are the ones in NOTES.md.
pub spec fn is_well_formed(lines: [ProgramLine], decoys: [DecoyLine]) -> Bool {
  2 <= lines.size <= 16
    and decoys.size <= 8
    and lines.all_distinct(line => line.id)
    and (every at, line in lines { can_go_below(line, lines[..at]) })
    and has_proper_blocks(lines)
    and every decoy in decoys { tidied(decoy.text) is not none }
}

pub spec fn can_go_below(line: ProgramLine, above: [ProgramLine]) -> Bool {
  tidied(line.text) is not none and every id in line.after {
    any other in above { other.id == id }
  }
}

// Whether the blocks that begin at this line each end at a different line further down.
pub spec fn has_proper_ends(lines: [ProgramLine], at: Int, ends: [Int]) -> Bool {
  ends.all_distinct(id => id) and every id in ends {
    any below, line in lines { below > at and line.id == id }
  }
}

// Whether that goes for every line, and no block partly overlaps another.
pub spec fn has_proper_blocks(lines: [ProgramLine]) -> Bool {
  (every at, line in lines { has_proper_ends(lines, at, line.block_ends) }) and every one: Block {
    every other: Block {
      if is_marked(one, lines) and is_marked(other, lines) {
        one.last < other.first
          or other.last < one.first
          or one.is_within(other)
          or other.is_within(one)
      }
    }
  }
}

// Fails with a message for the mentor if the lines don't make a puzzle.
pub fn solution_of(lines: [ProgramLine], decoys: [DecoyLine]) -> Solution {
  claim succeeds == is_well_formed(lines, decoys)
  claim if succeeds { is_as_marked(result, lines, decoys) }

  if not min_steps <= lines.size <= max_steps {
    fail calls.invalid("A program needs from {min_steps} to {max_steps} lines.")
  }

  if decoys.size > max_decoys {
    fail calls.invalid("A puzzle can have up to {max_decoys} decoys.")
  }

  if Set.of(lines.map(line => line.id)).size < lines.size {
    fail calls.invalid("Two lines have been mixed up. Reload the page, and try again.")
  }

  var steps = List<Step>()
  for at in 0..lines.size {
    invariant steps.size == at and every done in 0..at {
      can_go_below(lines[done], lines[..done]) and is_step_for(steps[done], lines[done], lines)
    }

    steps.push(step_of(lines, at))
  }

  Solution {
    steps,
    decoys: decoys.map(decoy => tidied(decoy.text) else fail bad_length()),
    blocks: blocks_of(lines),
  }
}

fn step_of(lines: [ProgramLine], at: Int) -> Step {
  require 0 <= at < lines.size
  proved require lines.all_distinct(line => line.id)
  claim succeeds == can_go_below(lines[at], lines[..at])
  claim if succeeds { is_step_for(result, lines[at], lines) }

  after = lines[at].after.map(id => position_above(lines, at, id))
  text = tidied(lines[at].text) else fail bad_length()
  ordered = Set.of(after).keys().sorted()
  prove every other in after { 0 <= other < at and lines[at].after.has(lines[other].id) }
  Step { text, after: ordered }
}

fn position_above(lines: [ProgramLine], at: Size, id: Int) -> Int {
  claim succeeds == any other in lines.first_items(at) { other.id == id }
  claim if succeeds { 0 <= result < min(at, lines.size) and lines[result].id == id }

  found = lines.find_where(line => line.id == id)
    else fail calls.invalid("Line {at + 1} comes after a line that has been removed.")
  if found >= at {
    fail calls.invalid("Line {at + 1} has to come after line {found + 1}, but isn't below it.")
  }

  found
}

// They're sorted, so the order in which they were marked makes no difference.
fn blocks_of(lines: [ProgramLine]) -> List<Block> {
  proved require lines.all_distinct(line => line.id)
  claim succeeds == has_proper_blocks(lines)
  claim if succeeds { has_marked_blocks(result, lines) }

  var blocks = List<Block>()
  for first, line in lines {
    invariant solution.are_nested(blocks, lines.size)
    invariant every at in 0..first { has_proper_ends(lines, at, lines[at].block_ends) }
    invariant every block: Block {
      blocks.has(block) == (block.first < first and is_marked(block, lines))
    }

    for count, id in line.block_ends {
      invariant solution.are_nested(blocks, lines.size)
      invariant has_proper_ends(lines, first, line.block_ends[..count])
      invariant every block: Block {
        blocks.has(block)
          == (is_marked(block, lines)
            and (block.first < first
              or (block.first == first and line.block_ends[..count].has(lines[block.last].id))))
      }

      last = lines.find_where(other => other.id == id)
        else fail calls.invalid("The block at line {first + 1} takes in a line that isn't there.")
      block = Block { first, last }
      if objection_to(block, blocks) is some(reason) { fail calls.invalid(reason) }
      blocks.push(block)
    }
  }

  blocks.sorted_by(block => (block.first, block.last))
}

// Returns the reason, if this block can't be marked as well as the others.
pub fn objection_to(block: Block, others: [Block]) -> Text? {
  if block.last <= block.first {
    return "The block at line {block.first + 1} needs two or more lines."
  }

  if others.has(block) { return "Lines {span_of(block)} are already a block." }
  crossed = try others.first_where(other => {
    other.first < block.first <= other.last < block.last
      or block.first < other.first <= block.last < other.last
  })

  "Blocks {span_of(crossed)} and {span_of(block)} partly overlap. Put one inside the other, or keep them apart."
}

// The block's line numbers, as a mentor reads them.
pub fn span_of(block: Block) -> Text { "{block.first + 1}–{block.last + 1}" }

// Lines that look the same have to be the same text, or they wouldn't be interchangeable.
fn tidied(line: Str) -> LineText? {
  var spaced = "", previous = ' '
  for character in unicode.nfc(line).chars {
    if is_unseen(character) and not shapes(previous, character) { continue }
    previous = if character.is_space() { ' ' } else { character }
    spaced.push_char(previous)
  }

  // Dropping a character may have brought an accent next to its letter.
  LineText.of(unicode.nfc(spaced).words().list().join(" "))
}

fn is_unseen(character: Char) -> Bool {
  unicode.is_default_ignorable(character)
    or (unicode.category(character) is :control and not character.is_space())
}

// Joiners, variation selectors and tags change how an emoji or a joined letter is drawn.
fn shapes(previous: Char, mark: Char) -> Bool {
  match mark {
    '\u{fe0f}' if previous is '0'..='9' | '#' | '*' => true  // as in a keycap
    '\u{200c}' | '\u{200d}' | '\u{180b}'..='\u{180f}' => Int(previous) > 127
    '\u{fe00}'..='\u{fe0f}' | '\u{e0020}'..='\u{e01ef}' => Int(previous) > 127
    else => false
  }
}

fn bad_length() -> calls.CallError {
  calls.invalid("Each line needs from 1 to 120 characters that can be seen.")
}
