import ../../share/solution { Word, texts }
import ../../src/pile { Stack }

test "a removed decoy leaves the program, and a needed copy of it stays" {
  pile = Pile {
    stacks: [Stack { line: "hop", copies: 1 }, Stack { line: "rest", copies: 1 }],
    needed: 2,
  }

  expect limited_to(["skip", "hop", "rest", "hop"], pile, none) == ["hop", "rest"]
}

test "help takes a line that's marked, if she has a copy too many of it" (
  above: List<Word>,
  marked: Word,
  below: List<Word>,
) {
  (checked, rest) = (texts(above + [marked] + below), texts(above + below))
  stacks = texts(Word.all).map(line => Stack { line, copies: copies(rest, line) })
  verdict = Verdict { program: checked, hint: Hint.misplaced(above.size) }
  expect limited_to(checked, Pile { stacks, needed: rest.size }, verdict) == rest
}

test "no two rows share an id, however the program has changed" (was: List<Word>, now: List<Word>) {
  earlier = rows(texts(was))
  later = rows(texts(now), earlier: earlier)
  expect later.map(row => row.line) == texts(now)
  expect Set.of(later.map(row => row.id)).size == now.size
  expect later.all(row => earlier.all(it => it.id != row.id or it.line == row.line))
  expect rows(texts(now), earlier: later) == later
}

test "blocks are indented, and a stray end does no harm" {
  program: List<Text> = [
    "end", "repeat:", "if wet:", "dry", "Otherwise:", "endure", "End if", "end",
  ]
  expect rows(program).map(row => row.depth) == [0, 0, 1, 2, 1, 2, 1, 0]
}

test "only a whole word ends a block" {
  program: List<Text> = ["repeat 3 times:", "endure the rain", "elsewhere, hop", "end."]
  expect rows(program).map(row => row.depth) == [0, 1, 1, 0]
}

// Each bit of `capitals` is for one of the word's letters.
test "a closing word counts in any capitals, unless a letter or a digit follows it" (
  capitals: u16,
  rest: Text,
) {
  var word = ""
  for at, letter in each("end", "otherwise", "else").chars.list() {
    word.push_char(if (capitals >> at) & 1 == 1 { letter.upper_ascii() } else { letter })
  }

  next = rest.chars.list().first()
  goes_on = next is some(it) and (unicode.is_letter(it) or unicode.is_digit(it))
  expect rows(["repeat:", word + rest])[1].depth == Int(goes_on)
}

test "letters, digits and punctuation count in any alphabet" {
  expect rows(["repeat:", "end" + each("", "…", "—if", "。", "_if", "!", "🙂")])[1].depth == 0
  expect rows(["repeat:", each("endé", "elseñ", "end2", "end٣", "endж", "the end")])[1].depth == 1
}

test "a hint stands until the learner has done something about it" {
  misplaced = Verdict { program: ["a", "c", "b"], hint: Hint.misplaced(1) }
  expect standing_hint(misplaced, ["a", "c"]) == Hint.misplaced(1)
  expect standing_hint(misplaced, ["b", "c", "a"]) is none
  missing = Verdict { program: ["a"], hint: Hint.missing("a") }
  expect standing_hint(missing, ["b", "a"]) == Hint.missing("a")
  expect standing_hint(missing, ["a", "a"]) is none
}
