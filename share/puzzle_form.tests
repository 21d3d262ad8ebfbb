import ./solution { Sketch, sketched, tea, two_loops, Word }

pub fn tea_form() -> PuzzleForm { PuzzleForm.of("Tea", "Make a cup of tea.", tea) }

pub fn loops_form() -> PuzzleForm { PuzzleForm.of("Two loops", "Clap and jump.", two_loops) }

// The same with other blocks, which are given by their line numbers, and needn't be valid.
pub fn loops_marked(blocks: [(Int, Int)]) -> PuzzleForm {
  var form = loops_form()
  for edit marked in form.lines { marked.block_ends.clear() }
  for (first, last) in blocks { form.lines[first - 1].block_ends.push(last - 1) }
  form
}

fn line(id: Int, text: LineText, after: List<Int> = []) -> ProgramLine {
  ProgramLine { id, text, after }
}

test "a solution comes back from its form" (sketches: List<Sketch>, decoys: List<Word>) {
  answer = sketched(sketches, decoys)
  form = PuzzleForm.of("Title", "Task", answer)
  expect solution_of(form.lines, form.decoys) == answer
}

test "constraints follow the lines' ids, and not their positions" {
  answer = solution_of([line(7, "a"), line(0, "b"), line(1, "c", after: [0, 7, 0])], [])
  expect answer.steps.map(step => step.after) == [[], [], [0, 1]]
}

test "a line can't come after itself, a later line or one that's gone" {
  expect solution_of([line(0, "a", after: [1]), line(1, "b", after: [0])], []) fails e
    and e.message == "Line 1 has to come after line 2, but isn't below it."
  expect solution_of([line(0, "a"), line(1, "b", after: [each(1, 9)])], []) fails _
  expect solution_of([line(0, "a"), line(0, "b")], []) fails _
}

test "blocks follow the lines' ids, whatever order they were marked in" {
  opening = ProgramLine { id: 7, text: "a", block_ends: each([1, 0], [0, 1]) }
  expect solution_of([opening, line(0, "b"), line(1, "c")], []).blocks
    == [Block { first: 0, last: 1 }, Block { first: 0, last: 2 }]
}

test "blocks can lie inside each other as deep as the lines allow" {
  lines = List.filled_by(16, id => {
    ProgramLine { id, text: "hop", block_ends: if id < 15 { [15] } else { [] } }
  })

  expect solution_of(lines, []).blocks.size == 15
}

test "a puzzle has 2 to 16 lines, and up to 8 decoys" {
  lines = List.filled_by(17, id => line(id, "hop"))
  decoys = List.filled_by(9, id => DecoyLine { id, text: "skip" })
  expect solution_of(lines[..each(2, 16)], decoys[..each(0, 8)]).steps[0].text == "hop"
  expect solution_of(lines[..each(0, 1, 17)], []) fails e
    and e.message == "A program needs from 2 to 16 lines."
  expect solution_of(lines[..2], decoys) fails e and e.message.contains("up to 8 decoys")
}

test "lines that look the same become the same" {
  expect tidied(each("  say café ", "say\u{a0}\t cafe\u{301}", "say\ncaf\u{200b}é")) == "say café"
  expect tidied("Say café") != tidied("say café")
  expect tidied("\u{a0}\u{200b}") is none
}

// Unicode's own lists of the characters that aren't drawn, apart from spaces.
fn unseen_characters() -> List<Char> {
  every_character = List.filled_by(0xe1000, code => code).filter_map(code => Char.of(code))
  every_character.filter(it => {
    unicode.is_default_ignorable(it) or (unicode.category(it) is :control and not it.is_space())
  })
}

test "no character that can't be seen sets a line apart, or counts as a line" {
  for unseen in unseen_characters() {
    for typed in ["{unseen}say café", "say {unseen} café", "say cafe{unseen}\u{301}"] {
      expect tidied(typed) == "say café"
    }

    expect tidied("hop{unseen}") == "hop" and tidied("{unseen}{unseen}") is none
  }
}

test "emoji and joined letters keep the marks that shape them" {
  typed = each(
    "draw ❤\u{fe0f}",
    "call 👩\u{200d}🚀",
    "wave 🏳\u{fe0f}\u{200d}🌈",
    "wave 🏴\u{e0067}\u{e0062}\u{e0077}\u{e006c}\u{e0073}\u{e007f}",
    "press 1\u{fe0f}\u{20e3}",
    "می\u{200c}رود",
  )

  expect tidied(typed) == Text(typed)
}

table Piece | text: Str {
  letter    | "e"
  digit     | "1"
  kelvin    | "\u{212a}"
  emoji     | "❤"
  accent    | "\u{301}"
  cedilla   | "\u{327}"
  space     | " "
  wide      | "\u{2003}"
  hidden    | "\u{200b}"
  direction | "\u{200e}"
  joiner    | "\u{200d}"
  selector  | "\u{fe0f}"
}

test "a tidy line stays as it is, however its accents are encoded" (pieces: List<Piece>) {
  typed = pieces.map(piece => piece.text).join("")
  expect tidied(unicode.nfd(typed)) == tidied(typed)
  if tidied(typed) is some(tidy) { expect tidied(tidy) == tidy }
}

test "a line that grows too long as it's tidied is refused" {
  long: LineText = "\u{958}".repeat(120)  // Each of these becomes two characters.
  expect solution_of([line(0, "a"), line(1, long)], []) fails e and e.message.contains("1 to 120")
  expect solution_of([line(0, "a"), line(1, "b")], [DecoyLine { id: 0, text: long }]) fails e
    and e.message.contains("1 to 120")
}
