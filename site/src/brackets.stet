// Shows what each block covers, with a bracket down the side of its lines.
import ../../share/solution { Block }

// Finds the blocks from each line's id and its `block_ends`.
pub fn blocks_between(ids: [Int], block_ends: [List<Int>]) -> List<Block> {
  var blocks = List<Block>()
  for first, ends in block_ends {
    for last, id in ids {
      if ends.has(id) { blocks.push(Block { first, last }) }
    }
  }

  blocks
}

// Draws the part of each bracket that's beside line `at`, from the outermost block inward.
pub view Brackets(blocks: [Block], at: Int) {
  live around = blocks.filter(block => block.has(at)).sorted_by(block => block.first - block.last)

  // Deep brackets are drawn closer together, to leave room for the lines.
  live depth = blocks.map(block => blocks.count(outer => block.is_within(outer))).max() else 1

  <span class="brackets" aria-hidden="true">
    for level, block in @around key level {
      <span
        class="bracket"
        class.opens={block.first == at}
        class.closes={block.last == at}
        style.width="{min(14, 60 / @depth)}px"
      ></span>
    }
  </span>
}
