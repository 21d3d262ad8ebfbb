// A mentor's first screen, with how the club is doing on each puzzle.
import icons { Icon }
import extra/data_table { column, DataTable }
import ../../src/puzzles
import ../../src/results { PuzzleSummary, Tally }

const columns = [
  column("number", "No.", width: 80, cell_class: "wide-only"),
  column("title", "Puzzle", cell_class: "wrap"),
  column("tally.unaided", "Unaided"),
  column("tally.helped", "With help"),
  column("tally.trying", "Still trying"),
  column("shares", "Of those who tried", width: 240, cell_class: "wide-only", has_data: false),
]

pub view MentorHome() {
  live summaries = Server.results.overview()
  live table = data_table.table(@summaries, summary => summary.id, columns, default_sort: "number")

  <header>
    <hgroup>
      <h1>"Puzzles"</h1><p>"Open one to see who has solved it, and where they go wrong."</p>
    </hgroup>
    <a class="button primary" href="/puzzles/new"><Icon name={icons.plus}/>"New puzzle"</a>
  </header>
  if @summaries.failure is some(error) {
    <p class="alert danger">{error.message}</p>
  } else if @summaries?.size == 0 {
    <div class="empty">
      <Icon name={icons.puzzle}/>
      <h2>"No puzzles yet"</h2>
      <p>"Write your own, or publish seven that are ready for beginners."</p>
      <button on.click={await Server.puzzles.add_samples()}>"Add the sample puzzles"</button>
    </div>
  } else {
    <DataTable table={@table} label="Puzzles">
      view cell(summary, field) {
        match field {
          "title" => <PuzzleLink summary={summary}/>
          "shares" => <TallyBar tally={summary.tally}/>
          else => "{@table.cell_text(summary, field)}"
        }
      }
    </DataTable>
  }
}

view PuzzleLink(summary: PuzzleSummary) {
  <a class="row-link" href="/puzzles/{summary.id}/results">{summary.title}</a>
  if summary.number is none { " " <span class="badge">"Hidden"</span> }
}

// It repeats the figures beside it, so screen readers can skip it.
view TallyBar(tally: Tally) {
  <div class="tally" aria-hidden="true">
    if tally.unaided > 0 {
      <span class="is-unaided" style.flex-grow="{tally.unaided}" title="Unaided"></span>
    }
    if tally.helped > 0 {
      <span class="is-helped" style.flex-grow="{tally.helped}" title="With help"></span>
    }
    if tally.trying > 0 {
      <span class="is-trying" style.flex-grow="{tally.trying}" title="Still trying"></span>
    }
  </div>
}
