// What scenes use to set up a club, and to call its server as the page would. Their people come
// from account.tests and people.tests.
import server/scenarios { TestClient }
import ../../share/puzzle_form { Clue, DecoyLine, ProgramLine, PuzzleForm, tea_form }
import ../account { joined, signed_in }
import ../practice { Board }
import ../puzzles
import ../samples

// ## Puzzles

// Programs for the puzzle about tea.
pub const correct: List<Text> = ["bag in cup", "fill kettle", "boil kettle", "pour"]
pub const poured_early: List<Text> = ["bag in cup", "fill kettle", "pour", "boil kettle"]
pub const salted: List<Text> = ["bag in cup", "add salt", "fill kettle", "boil kettle", "pour"]

// A puzzle that needs these lines in this order.
fn chain_form(texts: [Text], decoy_texts: [Text]) -> PuzzleForm {
  lines = List.filled_by(texts.size, id => {
    ProgramLine { id, text: texts[id], after: if id == 0 { [] } else { [id - 1] } }
  })

  decoys = List.filled_by(decoy_texts.size, id => DecoyLine { id, text: decoy_texts[id] })
  PuzzleForm { ..tea_form(), lines, decoys }
}

pub const kettle_lines: List<Text> = ["fill", "boil", "pour"]
pub const kettle_clue: Clue = "What has to be in the kettle first?"

// The kettle has one correct order, a decoy that's identical to a needed line, and one that isn't.
pub fn kettle_form(decoys: [Text] = ["pour", "stir"], clue: Clue = kettle_clue) -> PuzzleForm {
  PuzzleForm {
    ..chain_form(kettle_lines, decoys),
    title: "Kettle",
    task: "Pour some hot water.",
    clue,
  }
}

// Has the admin add and publish a puzzle, and returns its id.
pub fn published(form: PuzzleForm = tea_form()) -> Text {
  admin = signed_in("admin")
  id = admin.send(Server.puzzles.add(form))
  admin.send(Server.puzzles.set_published(id, true))
  id
}

pub fn published_chain(texts: [Text], decoy_texts: [Text] = []) -> Text {
  published(chain_form(texts, decoy_texts))
}

pub fn published_sample(title: Str) -> Text {
  all = samples.all()
  (puzzle, answer) = all.first_where(it => it.0.title == title) else panic("no such sample")
  published(PuzzleForm.of(puzzle.title, puzzle.task, answer))
}

pub fn saved_form(id: Str) -> PuzzleForm { signed_in("admin").send(Server.puzzles.get(id)).form }

// ## Learners

pub fn board_of(learner: TestClient, id: Str) -> Board { learner.send(Server.practice.board(id)) }

pub fn check_each(learner: TestClient, id: Str, programs: [List<Text>]) {
  for program in programs { learner.send(Server.practice.check(id, program)) }
}

pub fn ask_for_removal(learner: TestClient, id: Str) {
  learner.send(Server.practice.remove_decoy(id))
}

pub fn ask_for_clue(learner: TestClient, id: Str) { learner.send(Server.practice.show_clue(id)) }

// Publishes two puzzles, and returns the first one's id. On that one, Ann and Eve are unaided, Bo
// had help, Cy is stuck, and Di hasn't started. Di has solved the other.
pub fn busy_club() -> Text {
  (id, other_id) = (published(), published())
  check_each(joined("ann"), id, [poured_early, correct])
  bo = joined("bo")
  check_each(bo, id, [salted])
  ask_for_removal(bo, id)
  check_each(bo, id, [poured_early, correct])
  check_each(joined("cy"), id, [["freeze"], poured_early, ["bag in cup", "freeze"], ["pour"]])
  check_each(joined("di"), other_id, [correct])
  check_each(joined("eve"), id, [correct])
  id
}
