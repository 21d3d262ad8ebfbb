// What becomes of the blocks when a mentor moves or removes a line.
import ../../share/solution { are_nested, Block }

pub fn after_removal(blocks: [Block], at: Size) -> List<Block> {
  claim every size: Size {
    if are_nested(blocks, size) and at < size { are_nested(result, size - 1) }
  }

  remaining(blocks.map(block => without_line(block, at)))
}

// `to` is the line's position once it has moved.
pub fn after_move(blocks: [Block], from: Size, to: Size) -> List<Block> {
  claim every size: Size {
    if are_nested(blocks, size) and from < size and to < size { are_nested(result, size) }
  }

  remaining(blocks.map(block => with_line_moved(block, from, to)))
}

fn without_line(block: Block, at: Int) -> Block {
  Block { first: block.first - Int(at < block.first), last: block.last - Int(at <= block.last) }
}

// One of the block's own lines hasn't moved away if it's still next to the rest.
fn with_line_moved(block: Block, from: Int, to: Int) -> Block {
  Block { first, last } = without_line(block, from)
  is_inside = if block.has(from) { first <= to <= last + 1 } else { first < to <= last }
  if is_inside { return Block { first, last: last + 1 } }
  if to <= first { Block { first: first + 1, last: last + 1 } } else { Block { first, last } }
}

// A block goes if it's left with one line, or with the same lines as another.
fn remaining(blocks: [Block]) -> List<Block> {
  Set.of(blocks.filter(block => block.first < block.last)).keys()
}
