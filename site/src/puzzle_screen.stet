// One puzzle, as a mentor sees it.
import calls
import icons { Icon }
import router
import widgets/dialog
import widgets/tabs
import ../../share/puzzle_form { PuzzleForm, span_of }
import ../../src/puzzles { FullPuzzle }
import ../../src/results
import ./accepted_orders { AcceptedOrders }
import ./brackets { blocks_between, Brackets }
import ./layout { Shell }
import ./parts { BackLink, ClueNote }
import ./results_panel { ResultsPanel }

table Tab | label: Str {
  results | "Results"
  answer  | "Answer"
}

view PuzzleScreen(id: Text) at "/puzzles/{id}/results" in Shell {
  live puzzle = await Server.puzzles.get(id)
  live found = await Server.results.of_puzzle(id)
  var tab = if @puzzle.is_published or @puzzle.has_been_tried { Tab.results } else { Tab.answer }

  <title>{@puzzle.form.title}</title>
  <BackLink href="/">"All puzzles"</BackLink>
  <header>
    <hgroup><h1>{@puzzle.form.title}</h1><p class="task">{@puzzle.form.task}</p></hgroup>
    <Actions puzzle={@puzzle}/>
  </header>
  if not @puzzle.is_published {
    <p class="alert warning">"This puzzle is hidden. Learners will see it once you publish it."</p>
  }
  <tabs.Tabs
    id="puzzle"
    aria-label="About this puzzle"
    items={Tab.all}
    selected={@tab}
    on.select={@tab = value}
  >
    view label(choice) { {choice.label} }
  </tabs.Tabs>
  <tabs.Panel id="puzzle">
    match @tab {
      :results => <ResultsPanel id={id} found={@found}/>
      :answer => <AnswerPanel puzzle={@puzzle.form}/>
    }
  </tabs.Panel>
}

view Actions(puzzle: FullPuzzle) {
  live decision = calls.deciding_on(puzzle)

  fn make_copy() {
    copy_id = await Server.puzzles.duplicate(puzzle.id)
    router.push("/puzzles/{copy_id}/edit")
  }

  fn delete() {
    if await dialog.confirm(
      "Delete “{puzzle.form.title}”?",
      accept: "Delete it",
      is_destructive: true,
    ) {
      await Server.puzzles.delete(@decision.seen)
      router.replace("/")
    }
  }

  <div class="row">
    <a class="button ghost" href="/puzzles/{puzzle.id}"><Icon name={icons.play}/>"Try it"</a>
    <a class="button ghost" href="/puzzles/{puzzle.id}/edit"><Icon name={icons.pencil}/>"Edit"</a>
    <button class="ghost" on.click={await make_copy()}>
      <Icon name={icons.files}/>"Make a copy"
    </button>
    if not puzzle.has_been_tried {
      <button class="ghost" on.click={await delete()}><Icon name={icons.trash_2}/>"Delete"</button>
    }
    if puzzle.is_published {
      <button on.click={await Server.puzzles.set_published(puzzle.id, false)}>
        <Icon name={icons.eye_off}/>"Hide"
      </button>
    } else {
      <button class="primary" on.click={await Server.puzzles.set_published(puzzle.id, true)}>
        "Publish"
      </button>
    }
  </div>
}

// A saved line's id is its position.
view AnswerPanel(puzzle: PuzzleForm) {
  live blocks = blocks_between(puzzle.lines.map(it => it.id), puzzle.lines.map(it => it.block_ends))

  <div class="with-aside">
    <div class="stack">
      <h2>"Lines and constraints"</h2>
      <ol class="list answer">
        for line in puzzle.lines key line.id {
          <li>
            <span class="line-number">"{line.id + 1}"</span>
            <Brackets blocks={@blocks} at={line.id}/>
            <div class="line">{line.text}</div>
            <span class="marks">
              for block in @blocks if block.first == line.id key block.last {
                <span class="badge">"block {span_of(block)}"</span>
              }
              if not line.after.is_empty() {
                <span class="badge primary">
                  "after {line.after.map(id => "{id + 1}").join(", ")}"
                </span>
              }
            </span>
          </li>
        }
      </ol>
      <h2>"Decoys"</h2>
      if puzzle.decoys.is_empty() {
        <p class="muted">"There are none, so learners can't ask to have one removed."</p>
      }
      <ul class="list decoys">
        for decoy in puzzle.decoys key decoy.id { <li class="line">{decoy.text}</li> }
      </ul>
      <h2>"Clue"</h2>
      if puzzle.written_clue() is some(clue) {
        <ClueNote clue={clue}/>
      } else {
        <p class="muted">"There's none."</p>
      }
    </div>
    <AcceptedOrders lines={copy puzzle.lines}/>
  </div>
}
