// Who may see and do what. Queries and mutations get their rows from these functions, and don't
// test the user themselves.

import calls
import server/backend { Staff, User }
import server/private_rows
import ../share/solution { Solution }
import ./roles { Role }
import ./state { Puzzle, State }

// An admin is a mentor too.
pub fn is_mentor(user: User) -> Bool { user.role >= Role.mentor.rank() }

fn may_see(user: User, puzzle: Puzzle) -> Bool { puzzle.is_published or is_mentor(user) }

// The puzzles that the user may see, with their ids, from the oldest to the newest.
pub fn puzzles(db: State, user: User) -> List<(Text, Puzzle)> {
  db.puzzles.all().to_list().filter(((_, puzzle)) => may_see(user, puzzle))
}

// A hidden puzzle gets the same refusal as one that doesn't exist.
fn no_such_puzzle() -> calls.CallError {
  calls.not_found("That puzzle isn't here. A mentor may have hidden or deleted it.")
}

// The server only makes a Staff for a mentor.
pub fn puzzle_with_answer(db: State, _mentor: Staff, id: Str) -> (Puzzle, Solution) {
  puzzle = db.puzzles.get(id) else fail no_such_puzzle()
  (puzzle, read_answer(db, id))
}

fn read_answer(db: State, puzzle_id: Str) -> Solution {
  stored = db.answers.get(puzzle_id) else panic("every puzzle has an answer")
  stored.read(private_rows.read_as(state.mentors)) else panic("answers belong to the mentors")
}
