// Who may see and do what. Queries and mutations get their rows from these functions, and don't
// test the user themselves.

import calls
import server/backend { Staff, User }
import server/members
import server/private_rows
import ../share/pile { Pile }
import ../share/puzzle_form { Clue }
import ../share/solution { Solution }
import ./dealing
import ./feedback { Mistake }
import ./progress { Progress }
import ./roles { Role }
import ./state { Puzzle, State }

// An admin is a mentor too.
pub fn is_mentor(user: User) -> Bool { user.role >= Role.mentor.rank() }

pub fn is_active_learner(member: members.Member) -> Bool {
  member.role < Role.mentor.rank() and not member.invited and not member.disabled
}

fn may_see(user: User, puzzle: Puzzle) -> Bool { puzzle.is_published or is_mentor(user) }

// The puzzles that the user may see, with their ids, from the oldest to the newest.
pub fn puzzles(db: State, user: User) -> List<(Text, Puzzle)> {
  db.puzzles.all().to_list().filter(((_, puzzle)) => may_see(user, puzzle))
}

pub fn published_puzzles(db: State) -> List<(Text, Puzzle)> {
  db.puzzles.all().to_list().filter(((_, puzzle)) => puzzle.is_published)
}

// A hidden puzzle gets the same refusal as one that doesn't exist.
fn no_such_puzzle() -> calls.CallError {
  calls.not_found("That puzzle isn't here. A mentor may have hidden or deleted it.")
}

// ## Mentors
// The server only makes a Staff for a mentor.

pub fn puzzle_with_answer(db: State, _mentor: Staff, id: Str) -> (Puzzle, Solution) {
  claim if succeeds {
    db.saved_answer(id) is some(answer) and identical(result.1, answer)
  }

  puzzle = db.puzzles.get(id) else fail no_such_puzzle()
  (puzzle, read_answer(db, id))
}

pub fn clue_of(db: State, _mentor: Staff, puzzle_id: Str) -> Clue? { read_clue(db, puzzle_id) }

// By learner id.
pub fn everyones_work(db: State, _mentor: Staff, puzzle_id: Str) -> Map<Text, Progress> {
  claim every learner_id: Text {
    identical(result.get(learner_id), db.saved_work(puzzle_id, learner_id))
  }

  rows = db.work.all().under(puzzle_id).to_list()
  var found = Map<Text, Progress>()
  for at, ((_, learner_id), stored) in rows {
    invariant every id: Text {
      identical(
        found.get(id),
        if any row in rows[..at] { row.0.1 == id } { db.saved_work(puzzle_id, id) } else { none },
      )
    }

    found[learner_id] =
      stored.read(private_rows.read_as(stored.owner)) else panic("that's its owner")
  }

  found
}

fn read_answer(db: State, puzzle_id: Str) -> Solution {
  claim db.saved_answer(puzzle_id) is some(answer) and identical(result, answer)

  stored = db.answers.get(puzzle_id) else panic("every puzzle has an answer")
  stored.read(private_rows.read_as(state.mentors)) else panic("answers belong to the mentors")
}

fn read_clue(db: State, puzzle_id: Str) -> Clue? {
  claim identical(result, db.saved_clue(puzzle_id))

  stored = try db.clues.get(puzzle_id)
  stored.read(private_rows.read_as(state.mentors)) else panic("clues belong to the mentors")
}

// ## Learners

pub fn own_work(db: State, user: User, puzzle_id: Str) -> Progress? {
  claim if result is not none { db.work.row((puzzle_id, user.id))?.owner == user.id }
  claim identical(result, db.saved_work(puzzle_id, user.id))

  stored = try db.work.get((puzzle_id, user.id))
  stored.read(private_rows.read_as(user.id)) else panic("work is saved under its owner's id")
}

// An answer that can be asked these three questions, and can't be read.
pub check SealedAnswer { answer: Solution, seed: Text }

pub fn SealedAnswer.deal(self, removed: [Text]) -> Pile { dealing.deal(@answer, removed, @seed) }

pub fn SealedAnswer.find_mistake(self, program: [Text]) -> Mistake? {
  feedback.find_mistake(@answer, program)
}

pub fn SealedAnswer.next_decoy(self, removed: [Text], program: [Text]) -> Text? {
  dealing.next_decoy(@answer, removed, program)
}

pub fn puzzle_to_solve(db: State, user: User, id: Str) -> (Puzzle, SealedAnswer) {
  claim if succeeds { db.puzzles.row(id)?.is_published == true or is_mentor(user) }

  puzzle = db.puzzles.get(id) else fail no_such_puzzle()
  if not may_see(user, puzzle) { fail no_such_puzzle() }
  (puzzle, SealedAnswer { answer: read_answer(db, id), seed: "{id} {user.id}" })
}

// Before her first try, a learner isn't even told whether there's a clue.
pub type ClueOffer = after_first_try | no_clue | ready | shown(clue: Text)

pub fn clue_offer(db: State, user: User, id: Str) -> ClueOffer {
  spec hers = db.saved_work(id, user.id)
  claim if succeeds and result is :shown(_) and not is_mentor(user) {
    db.puzzles.row(id)?.is_published == true
      and hers is some(it)
      and (it.clue_after_try is not none or it.latest.mistake is none)
  }

  _ = puzzle_to_solve(db, user, id)
  if is_mentor(user) { return :shown(read_clue(db, id) else return :no_clue) }
  work = own_work(db, user, id) else return :after_first_try
  clue = read_clue(db, id) else return :no_clue
  if work.is_solved() or work.clue_after_try is not none { :shown(clue) } else { :ready }
}

// For a try or a removal, which count toward the learner's result.
pub fn puzzle_in_progress(db: State, user: User, id: Str) -> (SealedAnswer, Progress?) {
  (_, answer) = puzzle_to_solve(db, user, id)
  if is_mentor(user) {
    fail calls.forbidden("Mentors can see the answers, so their tries don't count.")
  }

  work = own_work(db, user, id)
  if work?.is_solved() == true { fail calls.invalid("You've already solved this puzzle.") }
  (answer, work)
}

// For a check that isn't saved. A learner could otherwise find the answer without using any tries.
pub fn puzzle_to_try_out(db: State, user: User, id: Str) -> SealedAnswer {
  (_, answer) = puzzle_to_solve(db, user, id)
  if not is_mentor(user) and own_work(db, user, id)?.is_solved() != true {
    fail calls.forbidden("Solve this puzzle first. Then you can try other orders.")
  }

  answer
}
