// What the server saves. Rows are held in memory, and each change is synced to a log on disk before
// the reply is sent. state_rules.stet has the rules that every change has to follow.
part state_rules

import server/members
import server/private_rows { Private }
import server/saved_state
import server/store
import ../share/puzzle_form { Clue, Task, Title }
import ../share/search
import ../share/solution { Solution }
import ./dealing
import ./feedback
import ./progress { Progress }
import ./roles { Role }

// A form shows the message that follows each `where`.
pub type UserName = Text
  where not it.is_blank() and it.char_count() <= 100, "Enter a name of up to 100 characters."

// What a learner may know about a puzzle, once it's published.
pub data Puzzle { title: Title, task: Task, is_published: Bool = false }

pub type State {
  // By user id. Show these to others, and not email addresses.
  pub names: store.Table<Text, UserName> = store.Table(),
  pub puzzles: store.Table<Text, Puzzle> = store.Table(),             // by id
  pub answers: store.Table<Text, Private<Solution>> = store.Table(),  // by puzzle id

  // By puzzle id, for those that have one. It's not in the answer, which is fixed once it's tried.
  pub clues: store.Table<Text, Private<Clue>> = store.Table(),

  // By puzzle id and then learner id. Each row belongs to its learner.
  pub work: store.Table<(Text, Text), Private<Progress>> = store.Table(),
}

// An answer or a clue belongs to the mentors together, and not to one account.
pub const mentors = "mentors"

pub fn State.add_puzzle(edit self, id: Str, take puzzle: Puzzle, take answer: Solution) {
  @puzzles.insert(id, puzzle)
  @answers.insert(id, Private(mentors, answer))
}

pub fn State.set_answer(edit self, id: Str, take answer: Solution) {
  @answers.put(id, Private(mentors, answer))
}

pub fn State.set_clue(edit self, id: Str, clue: Clue?) {
  if clue is some(text) { @clues.put(id, Private(mentors, text)) } else { @clues.remove(id) }
}

pub fn State.has_been_tried(self, puzzle_id: Str) -> Bool { @work.count_under(puzzle_id) > 0 }

pub State is store.Tables

pub const database = saved_state.Database<State>.new()

// Users sign in with an email address that they've shown is theirs. Their session is in a cookie.
pub const store_options: saved_state.Options = saved_state.Options {
  members: members.Options {
    token_transport: :cookie,
    names: :confirmed_emails,
    // So that an admin who leaves can be removed by another. Any admin can then demote or disable
    // the rest, so say that in your README.
    top_role: Role.admin.rank(),
  },
}
