// What the server saves, and the rules that it follows. Rows are held in memory, and each change is
// synced to a log on disk before the reply is sent.
import server/members
import server/private_rows { Private }
import server/saved_state
import server/store
import ../share/puzzle_form { Task, Title }
import ../share/solution { Solution }
import ./roles { Role }

// A form shows the message that follows each `where`.
pub type UserName = Text
  where not it.is_blank() and it.char_count() <= 100, "Enter a name of up to 100 characters."

// What a learner may know about a puzzle, once it's published.
pub data Puzzle { title: Title, task: Task, is_published: Bool = false }

pub type State {
  // By user id. Show these to others, and not email addresses.
  pub names: store.Table<Text, UserName> = store.Table(),
  pub puzzles: store.Table<Text, Puzzle> = store.Table(),             // by id
  pub answers: store.Table<Text, Private<Solution>> = store.Table(),  // by puzzle id
}

// An answer belongs to the mentors together, and not to one account.
pub const mentors = "mentors"

pub fn State.put_puzzle(edit self, id: Str, take puzzle: Puzzle, take answer: Solution) {
  @puzzles.put(id, puzzle)
  @answers.put(id, Private(mentors, answer))
}

pub State is store.Tables

pub const database = saved_state.Database<State>.new()

// Users sign in with an email address that they've shown is theirs. Their session is in a cookie.
pub const store_options: saved_state.Options = saved_state.Options {
  members: members.Options {
    token_transport: :cookie,
    names: :confirmed_emails,
    // So that an admin who leaves can be removed by another. Any admin can then demote or disable
    // the rest, so say that in your README.
    top_role: Role.admin.rank(),
  },
}

pub State is saved_state.Stored {
  keeps_members = true
  keeps_jobs = true
  staff_role = Role.mentor.rank()  // The lowest rank for an export that takes `Staff`.

  // This runs after every change, whichever mutation, job or sign-up made it. If a rule is broken,
  // nothing is saved.
  fn rules(before: State, after: State, edit tx: saved_state.Tx) {
    State { names, puzzles, answers } = after
    is_mentor = tx.role >= Role.mentor.rank()

    only_own_name = names.all_changes(before.names, (member_id, _, _) => member_id == tx.user_id)
    tx.guard_rule("only a mentor can set someone else's name", only_own_name or is_mentor)

    same_puzzles = puzzles.all_changes(before.puzzles, (_, _, _) => false)
      and answers.all_changes(before.answers, (_, _, _) => false)
    kept_mentors_only =
      tx.keeps_rule("only a mentor can change a puzzle", same_puzzles or is_mentor)
    proved require kept_mentors_only
  }

  fn invariants(before: State, after: State, edit checks: saved_state.Checks) {
    State { puzzles, answers, .. } = after
    are_paired = puzzles.all_changes(
      before.puzzles,
      (id, _, _) => puzzles.has(id) == answers.has(id),
    ) and answers.all_changes(before.answers, (id, _, _) => puzzles.has(id) == answers.has(id))
    checks.guard_rule("a puzzle and its answer are saved together", are_paired)
  }
}
