// Where a learner picks lines from the pile, and puts them in order.
import icons { Icon }
import extra/sortable { Sortable }
import ../../share/pile { Pile, Stack }
import ../../share/solution { copies }
import ../../src/feedback { Hint }
import ../../src/practice { Verdict }
import ./indentation
import ./parts { ClueNote }
import ./program { Row, rows, standing_hint }
import ./spare_lines { limited_to }

// `picked` is her program as it stands, and `verdict` is for the one that was last checked.
// `children` go beside the button that checks.
pub view Workbench(
  pile: Pile,
  picked: [Text],
  verdict: Verdict?,
  removed: [Text],
  clue: Text?,
  on.change: List<Text>,
  on.check: List<Text>,
  children: view(),
) {
  live lines = limited_to(picked, pile, verdict)
  live hint = if verdict is some(it) { standing_hint(it, @lines) } else { none }
  live levels = indentation.levels(@lines)
  var last_rows = List<Row>()
  live placed = rows(@lines, earlier: @last_rows)

  // A removal, or another tab, can change her program too.
  task remember_rows {
    restart on @placed

    @last_rows = @placed
  }

  fn rearrange(changed: List<Row>) {
    @last_rows = changed
    on.change(changed.map(row => row.line))
  }

  fn move(from: Int, to: Int) {
    if not (0 <= from < @placed.size and 0 <= to < @placed.size) { return }
    var moved = copy @placed
    moved.insert(to, moved.remove(from))
    rearrange(moved)
  }

  <div class="workbench">
    <section aria-label="Lines to pick from">
      <header>
        <h2>"Lines to pick from"</h2>
        <p class="decoy-count">{decoy_count(pile)}</p>
      </header>
      <ul class="pile">
        for stack in pile.stacks {
          <StackButton
            stack={stack}
            left={stack.copies - copies(@lines, stack.line)}
            is_missing={@hint is some(:missing(line)) and line == stack.line}
            on.pick={on.change(@lines + [stack.line])}
          />
        }
      </ul>
      if not removed.is_empty() {
        <ul class="removed" aria-label="Removed decoys">
          for at, line in removed key at {
            has_copies_left = pile.stacks.any(stack => stack.line == line)
            <li>
              <del class="line">{line}</del>
              <small>
                if has_copies_left { "One copy removed" } else { "Decoy removed" }
              </small>
            </li>
          }
        </ul>
      }
    </section>
    <section aria-label="Your program">
      <header>
        <h2>"Your program"</h2>
        <p class="line-count">"{@lines.size} of {pile.needed} lines"</p>
      </header>
      <div class="sheet">
        <Sortable
          items={@placed}
          id={row => row.id}
          name={row => row.line}
          label="Lines in your program"
          tabindex="-1"
          on.move={move(value.from.index, value.to.index)}
        >
          view row(row) {
            <ProgramRow
              row={row}
              level={@levels[row.at]}
              is_last={row.at == @lines.size - 1}
              is_misplaced={@hint is some(:misplaced(at)) and at == row.at}
              on.move={move(row.at, row.at + value)}
              on.put_back={rearrange(@placed.filter(other => other.id != row.id))}
            />
          }
        </Sortable>
        if @lines.size < pile.needed {
          <p class="slot">
            if @lines.is_empty() {
              "Pick the line that you think comes first."
            } else {
              "Pick the next line."
            }
          </p>
        }
      </div>
      <div role="status">
        if verdict is some(it) { <VerdictMessage verdict={it} lines={@lines}/> }
      </div>
      if clue is some(text) { <ClueNote clue={text}/> }
      <footer class="row">
        <button
          class="primary"
          disabled={@lines.is_empty() or verdict?.program == @lines}
          on.click={await on.check(@lines)}
        >
          <Icon name={icons.check}/>
          "Check my program"
        </button>
        children()
        <button class="ghost end" disabled={@lines.is_empty()} on.click={on.change([])}>
          "Start over"
        </button>
      </footer>
    </section>
  </div>
}

fn decoy_count(pile: Pile) -> Text {
  match pile.size() - pile.needed {
    0 => "You need them all"
    1 => "1 is a decoy"
    count => "{count} are decoys"
  }
}

// A line that's used up keeps its place, so that the others don't jump from under the pointer.
view StackButton(stack: Stack, left: Int, is_missing: Bool, on.pick) {
  <li>
    <button
      class="plain tile"
      class.pointed-out={is_missing}
      aria-label="Pick {stack.line}"
      aria-disabled={left == 0}
      on.click={if left > 0 { on.pick() }}
    >
      <span class="line">{stack.line}</span>
      <span class="badges">
        if is_missing { <span class="badge warning">"Missing"</span> }
        if stack.copies > 1 and left > 0 { <span class="badge">"{left} left"</span> }
      </span>
      if left > 0 { <Icon name={icons.plus}/> }
    </button>
  </li>
}

// `on.move` gets -1 for up, and 1 for down. The arrows stay focusable at the ends of the program.
view ProgramRow(
  row: Row,
  level: Int,
  is_last: Bool,
  is_misplaced: Bool,
  on.move: Int,
  on.put_back,
) {
  live name = "line {row.at + 1}, {row.line}"

  <div class="placed" class.pointed-out={is_misplaced}>
    <span class="line-number">"{row.at + 1}"</span>
    <span class="line" style.padding-inline-start="{level * 2}ch">{row.line}</span>
    <button
      class="ghost icon small"
      aria-label="Move up {@name}"
      aria-disabled={row.at == 0}
      on.click={if row.at > 0 { on.move(-1) }}
    >
      <Icon name={icons.arrow_up}/>
    </button>
    <button
      class="ghost icon small"
      aria-label="Move down {@name}"
      aria-disabled={is_last}
      on.click={if not is_last { on.move(1) }}
    >
      <Icon name={icons.arrow_down}/>
    </button>
    <button class="ghost icon small" aria-label="Put back {@name}" on.click={on.put_back()}>
      <Icon name={icons.x}/>
    </button>
  </div>
}

view VerdictMessage(verdict: Verdict, lines: [Text]) {
  match verdict.hint {
    none => if verdict.program == lines { <p class="alert success">"That order works!"</p> }
    some(hint) => if standing_hint(verdict, lines) is none {
      <p class="muted">"Last try: {what_is_wrong(hint, verdict.program)}"</p>
    } else {
      <p class="alert warning">"Not yet. {what_is_wrong(hint, verdict.program)} {advice(hint)}"</p>
    }
  }
}

fn what_is_wrong(hint: Hint, checked: [Text]) -> Text {
  match hint {
    :misplaced(at) => "“{checked[at]}” doesn't fit at line {at + 1}."
    :missing(line) if checked.has(line) => "Another “{line}” is needed."
    :missing(line) => "“{line}” is missing."
  }
}

fn advice(hint: Hint) -> Str {
  match hint {
    :misplaced(_) => "It may belong further down, or not at all."
    :missing(_) => "Where could it go?"
  }
}
