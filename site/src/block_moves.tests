import ../../share/solution { Sketch, sketched }

// These count from 1, as a mentor does.
fn spans(numbers: [(Int, Int)]) -> List<Block> {
  numbers.map(((first, last)) => Block { first: first - 1, last: last - 1 })
}

test "a line joins a block only between two of its lines" {
  expect after_move(spans([(1, 3), (4, 6)]), 6, 2) == spans([(1, 4), (5, 7)])
  expect after_move(spans([(1, 3), (4, 6)]), 6, 3) == spans([(1, 3), (5, 7)])
  expect after_move(spans([(1, 3), (4, 6)]), 6, 0) == spans([(2, 4), (5, 7)])
}

test "a block's line leaves it by moving away, and not by moving to its top or bottom" {
  expect after_move(spans([(2, 4)]), each(1, 2, 3), each(1, 2, 3)) == spans([(2, 4)])
  expect after_move(spans([(1, 2)]), 0, 1) == spans([(1, 2)])
  expect after_move(spans([(2, 4)]), each(1, 2, 3), 4) == spans([(2, 3)])
}

test "a block goes when it's left with one line, or with the same lines as another" {
  expect after_move(spans([(1, 2)]), 0, 2).is_empty()
  expect after_removal(spans([(1, 2)]), each(0, 1)).is_empty()
  expect after_removal(spans([(1, 3), (2, 3)]), 0) == spans([(1, 2)])
  expect after_move(spans([(1, 3), (2, 3)]), 0, 1) == spans([(1, 3)])
}

// The slow model knows a block as the set of its lines, and a line by its first position.
fn members(blocks: [Block], lines: [Int]) -> List<List<Int>> {
  blocks.map(block => lines[block.first..block.last + 1].sorted()).sorted()
}

fn surviving(sets: [List<Int>]) -> List<List<Int>> {
  Set.of(sets.filter(set => set.size > 1).map(set => set.sorted())).keys().sorted()
}

test "every move and removal agrees with following each line" (sketches: List<Sketch>) {
  answer = sketched(sketches)
  lines = List.filled_by(answer.steps.size, it => it)
  was = members(answer.blocks, lines)
  for line in lines {
    rest = lines.filter(it => it != line)
    expect members(after_removal(answer.blocks, line), rest)
      == surviving(was.map(set => set.filter(it => it != line)))

    for to in lines {
      moved = rest[..to] + [line] + rest[to..]
      neighbors = [to - 1, to + 1].filter_map(at => moved.get(at))
      expect members(after_move(answer.blocks, line, to), moved) == surviving(was.map(set => {
        touching = neighbors.count(it => set.has(it))
        others = set.filter(it => it != line)
        if touching == 2 or (touching == 1 and set.has(line)) { others + [line] } else { others }
      }))
    }
  }
}
