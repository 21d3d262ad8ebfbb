// One puzzle, as a learner sees it. A mentor can try it here too.
import icons { Icon }
import json { Json }
import storage
import widgets/dialog
import ../../share/help
import ../../src/account
import ../../src/practice { Board, Verdict }
import ./layout { Shell }
import ./parts { BackLink, ClueNote, Listing }
import ./spare_lines { limited_to }
import ./standings { is_solved, StandingBadge, StandingIcon }
import ./workbench { Workbench }

// A learner's program, if she has changed it since her last check. It's kept on her device until
// she signs out.
data Unchecked { program: List<Text>? = none }

Unchecked is Json

view SolveScreen(id: Text) at "/puzzles/{id}" in Shell {
  live me = await Server.account.me()
  live board = await Server.practice.board(id)
  live cards = await Server.practice.list()
  live next_id = @cards.first_where(card => card.id != id and not is_solved(card.standing))?.id
  live unchecked = storage.slot("program {id}", Unchecked {})
  var is_practicing = false

  fn check(program: List<Text>) {
    sent = copy @unchecked.value
    await Server.practice.check(id, program)
    if @unchecked.value == sent { @unchecked.set(Unchecked {}) }
  }

  // Which line a removal takes depends on the mark, so that's saved before a later try can move it.
  task settle_removal {
    restart on @board.removed

    picked = @unchecked.value.program else return
    kept = limited_to(picked, @board.pile, @board.latest)
    if kept != picked { @unchecked.set(Unchecked { program: kept }) }
  }

  <title>{@board.title}</title>
  if @me.is_mentor {
    <BackLink href="/puzzles/{id}/results">"Results and answer"</BackLink>
  } else {
    <BackLink href="/">"All puzzles"</BackLink>
  }
  <header>
    <hgroup><h1>{@board.title}</h1><p class="task">{@board.task}</p></hgroup>
    if @board.tries > 0 {
      <p class="row standing">
        <span class="muted">{@board.tries.with_noun("try", "tries")}</span>
        <StandingBadge standing={@board.standing}/>
      </p>
    }
  </header>
  if @me.is_mentor {
    <Practice id={id} board={@board} is_mentor>
      "This is what a learner sees. Your tries aren't saved."
    </Practice>
  } else if not is_solved(@board.standing) {
    <Workbench
      pile={@board.pile}
      picked={@unchecked.value.program else (@board.latest?.program else [])}
      verdict={@board.latest}
      removed={@board.removed}
      clue={shown_clue(@board)}
      on.change={@unchecked.set(Unchecked { program: value })}
      on.check={await check(value)}
    >
      <HelpButtons id={id} board={@board}/>
    </Workbench>
  } else if @is_practicing {
    <Practice id={id} board={@board} is_mentor={false}>
      "This is just for practice, so your result won't change."
    </Practice>
  } else {
    <Solved board={@board} next_id={@next_id} on.practice={@is_practicing = true}/>
  }
}

fn shown_clue(board: Board) -> Text? {
  if board.clue is :shown(clue) { clue } else { none }
}

view HelpButtons(id: Text, board: Board) {
  // Her first help costs her "unaided", so it's the only one that she's asked about.
  fn is_sure(question: Text, effect: Text, accept: Text) -> Bool {
    help.has_had_any(board.removed.size, board.has_asked_for_clue)
      or await dialog.confirm(
        question,
        detail: "{effect} When you finish, the puzzle will count as solved with help.",
        accept: accept,
        decline: "Keep trying",
      )
  }

  fn remove_decoy() {
    if await is_sure("Remove a decoy?", "One line that isn't needed will go.", "Remove it") {
      await Server.practice.remove_decoy(id)
    }
  }

  fn show_clue() {
    if await is_sure("Show the clue?", "It will stay under your program.", "Show it") {
      await Server.practice.show_clue(id)
      Window.focus("clue")
    }
  }

  removal = board.help

  if board.clue is :ready { <ClueButton on.click={await show_clue()}/> }
  if board.tries > 0 and removal is not :no_decoys_left {
    <button disabled={removal is not :ready} on.click={await remove_decoy()}>
      <Icon name={icons.life_buoy}/>
      if removal is :ready { "Remove a decoy" } else { "Try again for more help" }
    </button>
  }
}

view ClueButton(...button) {<button ...><Icon name={icons.lightbulb}/>"Show the clue"</button>}

// The server judges these programs, but doesn't save them. A mentor's clue waits behind its button,
// as a learner's does.
view Practice(id: Text, board: Board, is_mentor: Bool, children: view()) {
  var picked = List<Text>()
  var checked: List<Text>? = none
  var verdict: Verdict? = none
  var shows_clue = not is_mentor

  <p class="alert">children()</p>
  <Workbench
    pile={board.pile}
    picked={@picked}
    verdict={@verdict}
    removed={board.removed}
    clue={if @shows_clue { shown_clue(board) } else { none }}
    on.change={@picked = value}
    on.check={@checked = value}
  >
    if board.clue is :shown(_) and not @shows_clue {
      <ClueButton
        on.click={
          @shows_clue = true
          Window.focus("clue")
        }
      />
    }
  </Workbench>
  if @checked is some(program) {
    <Judge id={id} program={program} on.verdict={@verdict = value}/>
  }
}

// Asks again whenever the puzzle changes, as when a mentor corrects it in another tab.
view Judge(id: Text, program: List<Text>, on.verdict: Verdict?) {
  live verdict = Server.practice.try_out(id, program)

  task report {
    restart on @verdict

    on.verdict(@verdict)
  }

  if @verdict.failure is some(error) { <p class="alert danger">{error.message}</p> }
}

view Solved(board: Board, next_id: Text?, on.practice) {
  <div class="solved card">
    <div class="stack">
      <span class="medal is-{board.standing.name}">
        <StandingIcon standing={board.standing}/>
      </span>
      <h2 tabindex="-1" autofocus>
        if board.standing is :unaided { "You solved it unaided!" } else { "You solved it!" }
      </h2>
      <p class="muted summary">
        if board.tries == 1 {
          "You got it on your first try"
        } else {
          "It took {board.tries} tries"
        }
        if board.has_asked_for_clue { ", with the clue shown" }
        if not board.removed.is_empty() {
          if board.has_asked_for_clue { " and " } else { ", with " }
          "{board.removed.size.with_noun("decoy", "decoys")} removed"
        }
        "."
      </p>
      <div class="row">
        if next_id is some(next) {
          <a class="button primary" href="/puzzles/{next}">
            "Next puzzle"<Icon name={icons.arrow_right}/>
          </a>
        } else {
          <a class="button primary" href="/">"Back to the puzzles"</a>
        }
        <button on.click={on.practice()}>"Practice again"</button>
      </div>
    </div>
    <div class="stack">
      <Listing lines={board.latest?.program else []}/>
      if shown_clue(board) is some(clue) { <ClueNote clue={clue}/> }
    </div>
  </div>
}
