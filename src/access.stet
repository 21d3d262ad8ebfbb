// Who may see and do what. Queries and mutations get their rows from these functions, and don't
// test the user themselves.

import server/backend { User }
import ./roles { Role }
import ./state { Puzzle, State }

// An admin is a mentor too.
pub fn is_mentor(user: User) -> Bool { user.role >= Role.mentor.rank() }

fn may_see(user: User, puzzle: Puzzle) -> Bool { puzzle.is_published or is_mentor(user) }

// The puzzles that the user may see, with their ids, from the oldest to the newest.
pub fn puzzles(db: State, user: User) -> List<(Text, Puzzle)> {
  db.puzzles.all().to_list().filter(((_, puzzle)) => may_see(user, puzzle))
}
