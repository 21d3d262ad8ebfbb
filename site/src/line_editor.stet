// The part of the editor for a puzzle's lines, its constraints and its decoys.
import editing { Draft }
import icons { Icon }
import extra/sortable { Sortable }
import ../../share/puzzle_form { PuzzleForm }
import ../../share/solution { max_decoys, max_steps, min_steps }

fn new_id() -> Int { Random.below(1 << 50) }

fn line_ids(draft: Draft<PuzzleForm>) -> List<Int> {
  draft.lines.map(line => line.id.value() else 0)
}

fn awaited_ids(draft: Draft<PuzzleForm>, at: Int) -> List<Int> {
  draft.lines[at].after.value() else []
}

// Most lines of a program follow the one above, so a new one starts out that way.
pub fn add_line(edit draft: Draft<PuzzleForm>, id: Int) {
  above = line_ids(draft).last_items(1).list()
  edit line = draft.lines.add()
  line.id.set(id)
  line.after.set(above)
}

// Whatever came after the removed line now comes after what that did, so the rest keep their order.
fn remove_line(edit draft: Draft<PuzzleForm>, id: Int) {
  position = line_ids(draft).find(id) else return
  inherited = awaited_ids(draft, position)
  _ = draft.lines.remove(position)
  for at in 0..draft.lines.size {
    awaited = awaited_ids(draft, at)
    if awaited.has(id) {
      draft.lines[at].after.set(Set.of(awaited + copy inherited).keys().filter(it => it != id))
    }
  }
}

fn chain_lines(edit draft: Draft<PuzzleForm>) {
  ids = line_ids(draft)
  for at in 0..ids.size { draft.lines[at].after.set(ids[..at].last_items(1).list()) }
}

pub view LineEditor(edit draft: Draft<PuzzleForm>) {
  var focused_id: Int? = none
  live ids = line_ids(@draft)

  fn add() {
    if @draft.lines.size >= max_steps { return }
    id = new_id()
    add_line(edit @draft, id)
    @focused_id = id
  }

  // Enter goes on to the next line, as it would in a text editor, and doesn't save.
  fn go_below(at: Int) {
    if at + 1 < @ids.size { Window.focus("line-{at + 1}") } else { add() }
  }

  <section class="stack" aria-label="The program">
    <hgroup>
      <h2>"The program"</h2>
      <p>
        "Write it in one order that works, and mark what each line must come after. Any order that keeps to your marks is accepted."
      </p>
    </hgroup>
    <Sortable
      items={@ids}
      id={id => id}
      name={id => "line {(@ids.find(id) else 0) + 1}"}
      label="The program's lines"
      by_handle_only
      on.move={@draft.lines.insert(value.to.index, @draft.lines.remove(value.from.index))}
    >
      view row(id) {
        at = @ids.find(id) else return
        <div class="edited-line">
          <span class="line-number">"{at + 1}"</span>
          <div>
            <input
              id="line-{at}"
              class="line"
              aria-label="Line {at + 1}"
              value={edit @draft.lines[at].text}
              required
              autocomplete="off"
              autofocus={@focused_id == id}
              on.keydown.enter.prevent={go_below(at)}
            />
          </div>
          <button
            type="button"
            class="ghost icon small"
            aria-label="Remove line {at + 1}"
            disabled={@ids.size <= min_steps}
            on.click={remove_line(edit @draft, id)}
          >
            <Icon name={icons.trash_2}/>
          </button>
          <Constraints draft={edit @draft} at={at}/>
        </div>
      }
    </Sortable>
    <div class="row">
      <button type="button" disabled={@ids.size >= max_steps} on.click={add()}>
        <Icon name={icons.plus}/>"Add a line"
      </button>
      <button type="button" class="ghost" on.click={chain_lines(edit @draft)}>
        "Allow only this order"
      </button>
    </div>
  </section>
}

// There's a toggle for each line above. One for a line that has been moved below stays until it's
// turned off, so that a move never drops a constraint unnoticed.
view Constraints(edit draft: Draft<PuzzleForm>, at: Int) {
  live awaited = awaited_ids(@draft, at)

  fn toggle(id: Int, is_on: Bool) {
    others = @awaited.filter(it => it != id)
    @draft.lines[at].after.set(if is_on { others + [id] } else { others })
  }

  if at > 0 or not @awaited.is_empty() {
    <div class="constraints" role="group" aria-label="What line {at + 1} comes after">
      <small class="muted">"Comes after"</small>
      for other, id in line_ids(@draft) if other < at or @awaited.has(id) key id {
        <label class="toggle" class.below={other >= at} data-tip={@draft.lines[other].text.text()}>
          <input
            type="checkbox"
            aria-label="Line {at + 1} comes after line {other + 1}"
            checked={@awaited.has(id)}
            on.change={toggle(id, checked)}
          />
          "{other + 1}"
        </label>
      }
    </div>
  }
}

pub view DecoyEditor(edit draft: Draft<PuzzleForm>) {
  var focused_id: Int? = none

  fn add() {
    if @draft.decoys.size >= max_decoys { return }
    id = new_id()
    @draft.decoys.add().id.set(id)
    @focused_id = id
  }

  <section class="stack" aria-label="Decoys">
    <hgroup>
      <h2>"Decoys"</h2>
      <p>
        "These are shuffled in, but don't belong. The best ones are mistakes that beginners really make."
      </p>
    </hgroup>
    for at, decoy in @draft.decoys key decoy.id.text() {
      <div class="decoy">
        <div>
          <input
            class="line"
            aria-label="Decoy {at + 1}"
            value={edit @draft.decoys[at].text}
            required
            autocomplete="off"
            autofocus={@focused_id == decoy.id.value()}
            on.keydown.enter.prevent={add()}
          />
        </div>
        <button
          type="button"
          class="ghost icon small"
          aria-label="Remove decoy {at + 1}"
          on.click={_ = @draft.decoys.remove(at)}
        >
          <Icon name={icons.trash_2}/>
        </button>
      </div>
    }
    <div class="row">
      <button type="button" disabled={@draft.decoys.size >= max_decoys} on.click={add()}>
        <Icon name={icons.plus}/>"Add a decoy"
      </button>
    </div>
  </section>
}
