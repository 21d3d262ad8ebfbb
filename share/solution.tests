// Solutions for other tests to use.

// The kettle and the cup can be got ready in either order, or turn about.
pub const tea = Solution {
  steps: [
    Step { text: "fill kettle" },
    Step { text: "boil kettle", after: [0] },
    Step { text: "bag in cup" },
    Step { text: "pour", after: [1, 2] },
  ],
  decoys: ["freeze", "add salt"],
}

// Generated puzzles have only three texts, so that identical lines are common.
pub type Word = a | b | c
pub data Sketch { word: Word, links: u8 }

pub fn texts(words: [Word]) -> List<Text> { words.map(word => Text(word.name)) }

// Makes a solution of 2 to 5 steps. Each bit of a step's `links` ties it to an earlier one.
pub fn sketched(sketches: [Sketch], decoys: [Word] = []) -> Solution {
  var steps = List<Step>()
  for at, sketch in sketches.first_items(5) {
    after = List.filled_by(at, it => it).filter(it => (sketch.links >> it) & 1 == 1)
    steps.push(Step { text: sketch.word.name, after })
  }

  while steps.size < min_steps { steps.push(Step { text: "a" }) }
  Solution { steps, decoys: texts(decoys.first_items(max_decoys)) }
}

// The slow, plain model. It tries every order of the steps, and keeps those that break nothing.
pub fn correct_programs(answer: Solution) -> Set<List<Text>> {
  orders = permutations(answer.steps.size).filter(order => {
    every at, step in order {
      every earlier in answer.steps[step].after { order[..at].has(earlier) }
    }
  })

  Set.of(orders.map(order => order.map(step => answer.steps[step].text)))
}

fn permutations(size: Int) -> List<List<Int>> {
  if size == 0 { return [[]] }
  permutations(size - 1).flat_map(shorter => {
    List.filled_by(size, at => {
      var longer = copy shorter
      longer.insert(at, size - 1)
      longer
    })
  })
}

test "a step can only come after one that's above it" {
  expect are_in_order(tea.steps)
  expect not are_in_order([Step { text: "a" }, Step { text: "b", after: [each(-1, 1, 2)] }])
}
