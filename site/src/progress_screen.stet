// The whole club at a glance, with a row for each learner.
import extra/data_table { column, DataTable }
import ../../src/progress { Standing }
import ../../src/results { Mark }
import ./layout { Shell }
import ./standings { label_of, StandingBadge, StandingIcon }

const columns = [
  column("name", "Learner", width: 200),
  column("squares", "Puzzles", cell_class: "wrap", has_data: false),
  column("tally.unaided", "Unaided", width: 120),
  column("tally.helped", "With help", width: 120),
  column("tally.trying", "Still trying", width: 130),
]

view ProgressScreen() at "/progress" in Shell {
  live learners = await Server.results.by_learner()
  live table = data_table.table(@learners, learner => learner.id, columns, default_sort: "name")

  <title>"Progress"</title>
  <header>
    <hgroup><h1>"Progress"</h1><p>"How each learner is doing on the published puzzles."</p></hgroup>
    <p class="row" aria-hidden="true">
      for standing in Standing.all.reversed() key standing { <StandingBadge standing={standing}/> }
    </p>
  </header>
  <DataTable table={@table} label="Learners" empty="No learners have joined yet.">
    view cell(learner, field) {
      match field {
        "squares" => <div class="squares">
          for mark in learner.marks { <Square mark={mark}/> }
        </div>
        else => "{@table.cell_text(learner, field)}"
      }
    }
  </DataTable>
}

view Square(mark: Mark) {
  live label = "{mark.title}: {label_of(mark.standing)}"

  <a
    class="square is-{mark.standing.name}"
    href="/puzzles/{mark.puzzle_id}/results"
    aria-label={@label}
    data-tip={@label}
  >
    "{mark.number}"
    <StandingIcon standing={mark.standing}/>
  </a>
}
