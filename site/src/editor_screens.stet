// Where a mentor writes a puzzle, or changes one.
//
// Each screen has a form of its own, since one's draft starts blank and the other's follows a saved
// puzzle. Stet only allows `drafts.Autosave` and `form.reset()` in a form's own markup, so those
// can't move into FormEnd with the rest.
import drafts
import editing { Draft }
import router
import ../../share/puzzle_form { PuzzleForm }
import ../../src/puzzles
import ./accepted_orders { AcceptedOrders }
import ./layout { Field, Shell }
import ./line_editor { add_line, DecoyEditor, LineEditor }
import ./own_draft { OtherDrafts, own_draft }
import ./parts { BackLink }
import ../../src/results

view NewPuzzleScreen() at "/puzzles/new" in Shell {
  // Asking for this keeps a learner from filling in a form that would be refused.
  live _puzzles = await Server.results.overview()
  var draft = Draft<PuzzleForm>.blank().preset((edit blank) => {
    for id in 0..3 { add_line(edit blank, id) }
  })

  live own = own_draft("new puzzle")

  <title>"New puzzle"</title>
  <BackLink href="/">"All puzzles"</BackLink>
  <header>
    <hgroup><h1>"New puzzle"</h1><p>"Learners won't see it until you publish it."</p></hgroup>
  </header>
  <form
    class="editor"
    edits={edit @draft}
    key={0}
    on.submit={
      id = await Server.puzzles.add(form)
      form.reset()
      router.push("/puzzles/{id}/results")
    }
  >
    <PuzzleFields draft={edit @draft} is_locked={false}/>
    <drafts.Autosave name={@own.name}/>
    <FormEnd
      own={@own}
      on.click={
        form.reset()
        router.push("/")
      }
    />
  </form>
}

view EditPuzzleScreen(id: Text) at "/puzzles/{id}/edit" in Shell {
  live puzzle = await Server.puzzles.get(id)
  var draft = Draft.of(@puzzle.form)
  live own = own_draft("puzzle {id}")

  <title>"Edit {@puzzle.form.title}"</title>
  <BackLink href="/puzzles/{id}/results">{@puzzle.form.title}</BackLink>
  <header><h1>"Edit the puzzle"</h1></header>
  <form
    class="editor"
    edits={edit @draft}
    key={id}
    on.submit={
      await Server.puzzles.update(id, form)
      router.push("/puzzles/{id}/results")
    }
  >
    // If a learner tries it while its lines are being changed, they stay open, so that the mentor
    // doesn't lose that work. The server then explains why it can't be saved.
    <PuzzleFields
      draft={edit @draft}
      is_locked={
        @puzzle.has_been_tried
          and @draft.lines.value() == @puzzle.form.lines
          and @draft.decoys.value() == @puzzle.form.decoys
      }
    />
    <drafts.Autosave name={@own.name}/>
    <FormEnd
      own={@own}
      on.click={
        form.reset()
        router.push("/puzzles/{id}/results")
      }
    />
  </form>
}

// `button` is Cancel, so its `on.click` says what canceling does.
view FormEnd(own: own_draft, ...button) {
  <OtherDrafts own={own}/>
  <footer>
    <button class="primary">"Save"</button>
    <button type="button" ...>"Cancel"</button>
  </footer>
}

view PuzzleFields(edit draft: Draft<PuzzleForm>, is_locked: Bool) {
  <div class="with-aside">
    <div class="stack">
      <Field label="Title" value={edit @draft.title} required autocomplete="off"/>
      <div>
        <label>
          "What should the program do?"
          <textarea value={edit @draft.task} required></textarea>
        </label>
      </div>
      <div>
        <label>
          "Clue"
          <textarea
            value={edit @draft.clue}
            aria-label="Clue"
            aria-describedby="clue-hint"
          ></textarea>
          <small id="clue-hint">
            "Optional, and up to 300 characters. A learner can ask for it after a wrong try, which counts as help."
          </small>
        </label>
      </div>
      if is_locked {
        <p class="alert">
          "A learner has tried this puzzle, so its lines can't change. To correct them, make a copy and hide this one."
        </p>
      } else {
        <LineEditor draft={edit @draft}/>
        <DecoyEditor draft={edit @draft}/>
      }
    </div>
    <AcceptedOrders lines={@draft.lines.value()}/>
  </div>
}
