// What a learner does with the puzzles.
import server/backend { User }
import ./access
import ./state { State }

pub data Card { key id: Text, title: Text, task: Text }

export query list(user: User, db: State) -> List<Card> {
  access.puzzles(db, user)
    .map(((id, puzzle)) => Card { id, title: puzzle.title, task: puzzle.task })
}
