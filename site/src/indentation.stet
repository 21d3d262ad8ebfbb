// How far in each line of a program is drawn. It's only for show, and isn't judged.
import unicode

// Any more would leave a line too little room on a phone.
const max_level = 4

// A block that's too deep to show is still counted, so that its end doesn't close an outer one.
pub fn levels(program: [Text]) -> List<Int> {
  var found = List<Int>(), depth = 0
  for line in program {
    if closes_block(line) { depth = max(0, depth - 1) }
    found.push(min(depth, max_level))
    if line.ends_with(":") { depth += 1 }
  }

  found
}

fn closes_block(line: Str) -> Bool {
  (first_word, _) =
    unicode.split_prefix_where(line, it => unicode.is_letter(it) or unicode.is_digit(it))
  first_word.lower_ascii() is "end" | "otherwise" | "else"
}
