// Who has solved a puzzle, and where learners go wrong on it.
import extra/data_table { column }
import widgets/dialog
import widgets/relative_time { RelativeTime }
import ../../src/common_mistakes { CommonMistake, Slip }
import ../../src/progress { Standing }
import ../../src/results { LearnerResult, PastTry, Results }
import ./parts { Listing }
import ./standings { label_of, StandingBadge }

const columns = [
  column("name", "Learner", cell_class: "wrap"),
  column("standing", "Result", cell_class: "card-top"),
  column("tries", "Tries"),
  column("help_used", "Help used"),
  column("last_try", "Last try", cell_class: "wide-only"),
]

pub view ResultsPanel(id: Text, found: Results) {
  var opened_id: Text? = none
  live table =
    data_table.table(found.learners, learner => learner.id, columns, default_sort: "-standing")

  <div class="stack panel">
    <dl class="figures">
      <Figure standing={:unaided} count={found.tally.unaided}/>
      <Figure standing={:helped} count={found.tally.helped}/>
      <Figure standing={:trying} count={found.tally.trying}/>
      <Figure standing={:untried} count={found.learners.count(it => it.standing is :untried)}/>
    </dl>
    <div class="with-aside">
      <div class="stack">
        <h2>"Learners"</h2>
        <data_table.Table table={@table} label="Learners" empty="No learners have joined yet.">
          view cell(learner, field) {
            match field {
              "name" => <LearnerName learner={learner} on.open={@opened_id = learner.id}/>
              "standing" => <StandingBadge standing={learner.standing}/>
              "help_used" => "{help_text(learner)}"
              "last_try" => if learner.last_try is some(at) { <RelativeTime at={at} is_past/> }
              else => "{@table.cell_text(learner, field)}"
            }
          }
        </data_table.Table>
        if @table.page_count > 1 { <data_table.Footer table={@table}/> }
      </div>
      <CommonMistakes mistakes={found.mistakes} tried={found.learners.count(it => it.tries > 0)}/>
    </div>
  </div>
  if @opened_id is some(learner_id) {
    <TriesSheet id={id} learner_id={learner_id} on.close={@opened_id = none}/>
  }
}

fn help_text(learner: LearnerResult) -> Text {
  if not learner.has_asked_for_clue { return "{learner.decoys_removed}" }
  if learner.decoys_removed == 0 { "Clue" } else { "{learner.decoys_removed} + clue" }
}

view Figure(standing: Standing, count: Int) {
  <div class="is-{standing.name}"><dt>{label_of(standing)}</dt><dd>"{count}"</dd></div>
}

// Two learners may have the same name, so each one's address is in a tooltip.
view LearnerName(learner: LearnerResult, on.open) {
  if learner.tries > 0 {
    <button
      class="link"
      data-tip={learner.email}
      aria-label="See {learner.name}'s tries"
      on.click={on.open()}
    >
      {learner.name}
    </button>
  } else {
    <span data-tip={learner.email}>{learner.name}</span>
  }
}

view CommonMistakes(mistakes: [CommonMistake], tried: Int) {
  var shows_all = false
  live shown = if @shows_all { mistakes.list() } else { mistakes.first_items(6).list() }

  <div class="stack">
    <h2>"Most common mistakes"</h2>
    if mistakes.is_empty() { <p class="muted">"Nobody has made a mistake yet."</p> }
    <ol class="mistakes">
      for rank, mistake in @shown key rank {
        <li>
          <p><SlipText slip={mistake.slip}/></p>
          <div class="bar">
            <span style.width="{100 * mistake.learners / max(tried, 1)}%"></span>
          </div>
          <small class="muted">
            "{mistake.learners} of {tried.with_noun("learner", "learners")}, {mistake.times.with_noun("time", "times")}"
          </small>
        </li>
      }
    </ol>
    if @shown.size < mistakes.size {
      <div>
        <button class="link" on.click={@shows_all = true}>"Show all {mistakes.size}"</button>
      </div>
    }
  </div>
}

view SlipText(slip: Slip) {
  match slip {
    :used_decoy(line) => { "Used the decoy " <code>{line}</code> }
    :extra_copy(line) => { "Used " <code>{line}</code> " too many times" }
    :too_early(line, needs) => {
      "Placed " <code>{line}</code> " before " <code>{needs}</code>
    }
    :out_of_order(line) => { "Placed " <code>{line}</code> " too early" }
    :interrupts(line, opening) => {
      "Put " <code>{line}</code> " inside the block " <code>{opening}</code>
    }
    :left_out(line) => { "Left out " <code>{line}</code> }
    :too_few_copies(line) => { "Used " <code>{line}</code> " too few times" }
  }
}

view TriesSheet(id: Text, learner_id: Text, on.close) {
  live history = Server.results.history(id, learner_id)

  <dialog.Sheet side={:right} class="tries" aria-label="A learner's tries" on.close={on.close()}>
    <div class="stack">
      <div class="row">
        if @history is some(history) {
          <h2>{history.name}</h2>
          <StandingBadge standing={history.standing}/>
        }
        <button class="ghost end" on.click={on.close()}>"Close"</button>
      </div>
      if @history.failure is some(error) { <p class="alert danger">{error.message}</p> }
      if @history is some(history) {
        for at, attempt in history.tries {
          if attempt.number > at + 1 {
            <DroppedTries
              count={attempt.number - at - 1}
              removed={history.removed_after_dropped}
              asked_for_clue={
                history.clue_after_try is some(number) and at < number < attempt.number
              }
            />
          }
          <PastTryView attempt={attempt} asked_for_clue={history.clue_after_try == attempt.number}/>
        }
      }
    </div>
  </dialog.Sheet>
}

view PastTryView(attempt: PastTry, asked_for_clue: Bool) {
  <article class="stack attempt">
    <div class="row">
      <h3>"Try {attempt.number}"</h3>
      <small class="muted end"><RelativeTime at={attempt.at} is_past/></small>
    </div>
    <Listing
      lines={attempt.program}
      marked={if attempt.hint is some(:misplaced(at)) { at } else { none }}
    />
    if attempt.slip is some(slip) {
      <p><SlipText slip={slip}/></p>
    } else {
      <p class="success">"Correct"</p>
    }
    <HelpTaken removed={attempt.removed} asked_for_clue={asked_for_clue}/>
  </article>
}

view DroppedTries(count: Int, removed: [Text], asked_for_clue: Bool) {
  <article class="stack attempt">
    <h3>"{count.with_noun("more try", "more tries")}, not kept"</h3>
    <HelpTaken removed={removed} asked_for_clue={asked_for_clue}/>
  </article>
}

view HelpTaken(removed: [Text], asked_for_clue: Bool) {
  if asked_for_clue { <p class="primary">"Asked for the clue"</p> }
  for at, line in removed key at {
    <p class="primary">"Asked for help, which removed " <code>{line}</code></p>
  }
}
