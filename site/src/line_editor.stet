// The part of the editor for a puzzle's lines, its constraints, its blocks and its decoys.
import editing { Draft }
import icons { Icon }
import extra/sortable { Sortable }
import ../../share/puzzle_form { objection_to, PuzzleForm, span_of }
import ../../share/solution { Block, max_decoys, max_steps, min_steps }
import ./block_moves
import ./brackets { blocks_between, Brackets }

fn new_id() -> Int { Random.below(1 << 50) }

fn line_ids(draft: Draft<PuzzleForm>) -> List<Int> {
  draft.lines.map(line => line.id.value() else 0)
}

fn awaited_ids(draft: Draft<PuzzleForm>, at: Int) -> List<Int> {
  draft.lines[at].after.value() else []
}

fn marked_blocks(draft: Draft<PuzzleForm>) -> List<Block> {
  blocks_between(line_ids(draft), draft.lines.map(line => line.block_ends.value() else []))
}

fn set_blocks(edit draft: Draft<PuzzleForm>, blocks: [Block]) {
  ids = line_ids(draft)
  for at in 0..ids.size {
    ends = blocks.filter(block => block.first == at).map(block => block.last).sorted()
    draft.lines[at].block_ends.set(ends.map(last => ids[last]))
  }
}

// Most lines of a program follow the one above, so a new one starts out that way.
pub fn add_line(edit draft: Draft<PuzzleForm>, id: Int) {
  above = line_ids(draft).last_items(1).list()
  edit line = draft.lines.add()
  line.id.set(id)
  line.after.set(above)
}

// Whatever came after the removed line now comes after what that did, so the rest keep their order.
fn remove_line(edit draft: Draft<PuzzleForm>, id: Int) {
  position = line_ids(draft).find(id) else return
  inherited = awaited_ids(draft, position)
  blocks = block_moves.after_removal(marked_blocks(draft), position)
  _ = draft.lines.remove(position)
  set_blocks(edit draft, blocks)
  for at in 0..draft.lines.size {
    awaited = awaited_ids(draft, at)
    if awaited.has(id) {
      draft.lines[at].after.set(Set.of(awaited + copy inherited).keys().filter(it => it != id))
    }
  }
}

fn move_line(edit draft: Draft<PuzzleForm>, from: Size, to: Size) {
  blocks = block_moves.after_move(marked_blocks(draft), from, to)
  draft.lines.insert(to, draft.lines.remove(from))
  set_blocks(edit draft, blocks)
}

fn chain_lines(edit draft: Draft<PuzzleForm>) {
  ids = line_ids(draft)
  for at in 0..ids.size { draft.lines[at].after.set(ids[..at].last_items(1).list()) }
}

pub view LineEditor(edit draft: Draft<PuzzleForm>) {
  var focused_id: Int? = none
  var start_id: Int? = none  // of the line where a block is being marked from
  live ids = line_ids(@draft)
  live blocks = marked_blocks(@draft)

  fn add() {
    if @draft.lines.size >= max_steps { return }
    id = new_id()
    add_line(edit @draft, id)
    @focused_id = id
  }

  // Enter goes on to the next line, as it would in a text editor, and doesn't save.
  fn go_below(at: Int) {
    if at + 1 < @ids.size { Window.focus("line-{at + 1}") } else { add() }
  }

  <section class="stack" aria-label="The program">
    <hgroup>
      <h2>"The program"</h2>
      <p>
        "Write it in one order that works, and mark what each line must come after. Mark a block around lines that must stay together, such as a loop. Any order that keeps to your marks is accepted."
      </p>
    </hgroup>
    <Sortable
      items={@ids}
      id={id => id}
      name={id => "line {(@ids.find(id) else 0) + 1}"}
      label="The program's lines"
      by_handle_only
      on.move={move_line(edit @draft, value.from.index, value.to.index)}
    >
      view row(id) {
        at = @ids.find(id) else return
        <Brackets blocks={@blocks} at={at}/>
        <div class="edited-line">
          <span class="line-number">"{at + 1}"</span>
          <div>
            <input
              id="line-{at}"
              class="line"
              aria-label="Line {at + 1}"
              value={edit @draft.lines[at].text}
              required
              autocomplete="off"
              autofocus={@focused_id == id}
              // Otherwise a new line would take the focus from its handle as it's moved.
              on.blur={if @focused_id == id { @focused_id = none }}
              on.keydown.enter.prevent={go_below(at)}
            />
          </div>
          <button
            type="button"
            class="ghost icon small"
            aria-label="Remove line {at + 1}"
            disabled={@ids.size <= min_steps}
            on.click={remove_line(edit @draft, id)}
          >
            <Icon name={icons.trash_2}/>
          </button>
          <div class="marks">
            <Constraints draft={edit @draft} at={at}/>
            <BlockButtons draft={edit @draft} at={at} start_id={edit @start_id}/>
          </div>
        </div>
      }
    </Sortable>
    <div class="row">
      <button type="button" disabled={@ids.size >= max_steps} on.click={add()}>
        <Icon name={icons.plus}/>"Add a line"
      </button>
      <button type="button" class="ghost" on.click={chain_lines(edit @draft)}>
        "Allow only this order"
      </button>
    </div>
  </section>
}

// There's a toggle for each line above. One for a line that has been moved below stays until it's
// turned off, so that a move never drops a constraint unnoticed.
view Constraints(edit draft: Draft<PuzzleForm>, at: Int) {
  live awaited = awaited_ids(@draft, at)

  fn toggle(id: Int, is_on: Bool) {
    others = @awaited.filter(it => it != id)
    @draft.lines[at].after.set(if is_on { others + [id] } else { others })
  }

  if at > 0 or not @awaited.is_empty() {
    <div class="constraints" role="group" aria-label="What line {at + 1} comes after">
      <small class="muted">"Comes after"</small>
      for other, id in line_ids(@draft) if other < at or @awaited.has(id) key id {
        <label class="toggle" class.below={other >= at} data-tip={@draft.lines[other].text.text()}>
          <input
            type="checkbox"
            aria-label="Line {at + 1} comes after line {other + 1}"
            checked={@awaited.has(id)}
            on.change={toggle(id, checked)}
          />
          "{other + 1}"
        </label>
      }
    </div>
  }
}

// A block is marked by two presses, one at each end, and is unmarked at its first line.
view BlockButtons(edit draft: Draft<PuzzleForm>, at: Int, edit start_id: Int?) {
  live ids = line_ids(@draft)
  live blocks = marked_blocks(@draft)
  live start = if @start_id is some(id) { @ids.find(id) } else { none }
  var refusal: Text? = none

  fn press() {
    if @start is not some(from) {
      @start_id = @ids[at]
      return
    }

    if from != at {
      block = Block { first: min(from, at), last: max(from, at) }
      @refusal = objection_to(block, @blocks)
      if @refusal is not none { return }
      set_blocks(edit @draft, @blocks + [block])
    }

    @start_id = none
  }

  fn unmark(block: Block) {
    set_blocks(edit @draft, @blocks.filter(other => other != block))
    Window.focus("block-{at}")
  }

  task forget_refusal {
    restart on (@start, @blocks)

    @refusal = none
  }

  <div class="block-buttons">
    for block in @blocks if block.first == at key block.last {
      <button
        type="button"
        class="small"
        aria-label="Unmark block {span_of(block)}"
        on.click={unmark(block)}
      >
        "Block {span_of(block)}"<Icon name={icons.x}/>
      </button>
    }
    label = match @start {
      none => "Start a block"
      some(from) if from == at => "Cancel the block"
      some(_) => "End the block"
    }
    <button
      id="block-{at}"
      type="button"
      class="small"
      class.ghost={@start is none}
      class.primary={@start == at}
      aria-label="{label} at line {at + 1}"
      on.click={press()}
      on.keydown.escape={@start_id = none}
    >
      {label}
    </button>
  </div>
  if @refusal is some(reason) { <p class="alert danger" role="alert">{reason}</p> }
}

pub view DecoyEditor(edit draft: Draft<PuzzleForm>) {
  var focused_id: Int? = none

  fn add() {
    if @draft.decoys.size >= max_decoys { return }
    id = new_id()
    @draft.decoys.add().id.set(id)
    @focused_id = id
  }

  <section class="stack" aria-label="Decoys">
    <hgroup>
      <h2>"Decoys"</h2>
      <p>
        "These are shuffled in, but don't belong. The best ones are mistakes that beginners really make."
      </p>
    </hgroup>
    for at, decoy in @draft.decoys key decoy.id.text() {
      <div class="decoy">
        <div>
          <input
            class="line"
            aria-label="Decoy {at + 1}"
            value={edit @draft.decoys[at].text}
            required
            autocomplete="off"
            autofocus={@focused_id == decoy.id.value()}
            on.keydown.enter.prevent={add()}
          />
        </div>
        <button
          type="button"
          class="ghost icon small"
          aria-label="Remove decoy {at + 1}"
          on.click={_ = @draft.decoys.remove(at)}
        >
          <Icon name={icons.trash_2}/>
        </button>
      </div>
    }
    <div class="row">
      <button type="button" disabled={@draft.decoys.size >= max_decoys} on.click={add()}>
        <Icon name={icons.plus}/>"Add a decoy"
      </button>
    </div>
  </section>
}
