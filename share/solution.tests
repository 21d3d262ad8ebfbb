// Solutions for other tests to use.

// The kettle and the cup can be got ready in either order, or turn about.
pub const tea = Solution {
  steps: [
    Step { text: "fill kettle" },
    Step { text: "boil kettle", after: [0] },
    Step { text: "bag in cup" },
    Step { text: "pour", after: [1, 2] },
  ],
  decoys: ["freeze", "add salt"],
}

// Makes a solution from each line's text and constraints. These count from 1, as a mentor does.
pub fn numbered(lines: [(Str, [Int])], blocks: [(Int, Int)], decoys: List<Text> = []) -> Solution {
  Solution {
    steps: lines.map(((text, after)) => Step { text, after: after.map(it => it - 1) }),
    decoys,
    blocks: blocks.map(((first, last)) => Block { first: first - 1, last: last - 1 }),
  }
}

pub fn lines_at(answer: Solution, numbers: [Int]) -> List<Text> {
  numbers.map(number => answer.steps[number - 1].text)
}

pub const two_loops = numbered(
  [
    ("repeat 3 times:", []),
    ("clap", [1]),
    ("end repeat", [2]),
    ("repeat 2 times:", []),
    ("jump", [4]),
    ("end repeat", [5]),
  ],
  [(1, 3), (4, 6)],
)

// Nothing holds up the loop's first line, but its second has to wait for a line outside it.
pub const counting = numbered(
  [("set count to 0", []), ("for each name:", []), ("add 1 to count", [1, 2]), ("end for", [3])],
  [(2, 4)],
)

pub const cinema = numbered(
  [
    ("for each row:", []),
    ("for each seat:", [1]),
    ("wipe the seat", [2]),
    ("end for", [3]),
    ("sweep the row", [1]),
    ("end for", [4, 5]),
    ("open the door", []),
  ],
  [(1, 6), (2, 4)],
)

pub const clap_and_loop = numbered(
  [("clap", []), ("repeat 2 times:", []), ("clap", [2]), ("end repeat", [3])],
  [(2, 4)],
  decoys: ["clap"],
)

// One clap follows the hop and the other the jump, so either of those can come first.
pub const two_claps = Solution {
  steps: [
    Step { text: "hop" },
    Step { text: "clap", after: [0] },
    Step { text: "jump" },
    Step { text: "clap", after: [2] },
  ],
}

// Generated puzzles have only three texts, so that identical lines are common.
pub type Word = a | b | c
pub data Sketch { word: Word, links: u8, block_ends: u8 }

pub fn texts(words: [Word]) -> List<Text> { words.map(word => Text(word.name)) }

// Makes a solution of 2 to 5 steps. Each bit of a step's `links` ties it to an earlier one, and
// each bit of its `block_ends` makes a block from it to a later one, if that fits with the rest.
// The test is run with those blocks, and without them.
pub fn sketched(sketches: [Sketch], decoys: [Word] = []) -> Solution {
  var steps = List<Step>()
  for at, sketch in sketches.first_items(5) {
    after = List.filled_by(at, it => it).filter(it => (sketch.links >> it) & 1 == 1)
    steps.push(Step { text: sketch.word.name, after })
  }

  while steps.size < min_steps { steps.push(Step { text: "a" }) }
  var blocks = List<Block>()
  for first, sketch in sketches {
    for last in first + 1..steps.size {
      block = Block { first, last }
      is_wanted = (sketch.block_ends >> (last - first - 1)) & 1 == 1
      if is_wanted and are_nested(blocks + [block], steps.size) { blocks.push(block) }
    }
  }

  Solution { steps, decoys: texts(decoys.first_items(max_decoys)), blocks: each(blocks, []) }
}

// The slow, plain model. It tries every order of the steps, and keeps those that break nothing.
pub fn correct_orders(answer: Solution) -> List<List<Int>> {
  permutations(answer.steps.size).filter(order => {
    (every at, step in order {
      every earlier in answer.steps[step].after { order[..at].has(earlier) }
    })
      and answer.blocks.all(block => {
        own = List.filled_by(block.last - block.first + 1, it => block.first + it)
        any at in 0..order.size { order[at..].first_items(own.size).sorted() == own }
      })
  })
}

pub fn correct_programs(answer: Solution) -> Set<List<Text>> {
  Set.of(correct_orders(answer).map(order => order.map(step => answer.steps[step].text)))
}

pub fn permutations(size: Int) -> List<List<Int>> {
  if size == 0 { return [[]] }
  permutations(size - 1).flat_map(shorter => {
    List.filled_by(size, at => {
      var longer = copy shorter
      longer.insert(at, size - 1)
      longer
    })
  })
}

test "a step can only come after one that's above it" {
  expect are_in_order(tea.steps)
  expect not are_in_order([Step { text: "a" }, Step { text: "b", after: [each(-1, 1, 2)] }])
}

test "blocks may nest, but can't partly overlap, have one line or pass the end" {
  outer = Block { first: 1, last: 3 }
  for (first, last) in [(0, 5), (1, 2), (2, 3), (4, 5)] {
    expect are_nested([outer, Block { first, last }], 6)
  }

  for (first, last) in [(0, 1), (3, 5), (2, 4), (2, 2), (5, 4), (4, 6), (-1, 0)] {
    expect not are_nested([outer, Block { first, last }], 6)
  }
}
