test "blocks are indented, and a stray end does no harm" {
  program: List<Text> = [
    "end", "repeat:", "if wet:", "dry", "Otherwise:", "endure", "End if", "end",
  ]
  expect levels(program) == [0, 0, 1, 2, 1, 2, 1, 0]
}

test "only a whole word ends a block" {
  program: List<Text> = ["repeat 3 times:", "endure the rain", "elsewhere, hop", "end."]
  expect levels(program) == [0, 1, 1, 0]
}

// Each bit of `capitals` is for one of the word's letters.
test "a closing word counts in any capitals, unless a letter or a digit follows it" (
  capitals: u16,
  rest: Text,
) {
  var word = ""
  for at, letter in each("end", "otherwise", "else").chars.list() {
    word.push_char(if (capitals >> at) & 1 == 1 { letter.upper_ascii() } else { letter })
  }

  next = rest.chars.list().first()
  goes_on = next is some(it) and (unicode.is_letter(it) or unicode.is_digit(it))
  expect levels(["repeat:", word + rest])[1] == Int(goes_on)
}

test "letters, digits and punctuation count in any alphabet" {
  expect levels(["repeat:", "end" + each("", "…", "—if", "。", "_if", "!", "🙂")])[1] == 0
  expect levels(["repeat:", each("endé", "elseñ", "end2", "end٣", "endж", "the end")])[1] == 1
}
