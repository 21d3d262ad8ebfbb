// What the server saves, and the rules that it follows. Rows are held in memory, and each change is
// synced to a log on disk before the reply is sent.
import server/members
import server/private_rows { Private }
import server/saved_state
import server/store
import ../share/puzzle_form { Task, Title }
import ../share/search
import ../share/solution { Solution }
import ./pile
import ./progress { Progress }
import ./roles { Role }

// A form shows the message that follows each `where`.
pub type UserName = Text
  where not it.is_blank() and it.char_count() <= 100, "Enter a name of up to 100 characters."

// What a learner may know about a puzzle, once it's published.
pub data Puzzle { title: Title, task: Task, is_published: Bool = false }

pub type State {
  // By user id. Show these to others, and not email addresses.
  pub names: store.Table<Text, UserName> = store.Table(),
  pub puzzles: store.Table<Text, Puzzle> = store.Table(),             // by id
  pub answers: store.Table<Text, Private<Solution>> = store.Table(),  // by puzzle id

  // By puzzle id and then learner id. Each row belongs to its learner.
  pub work: store.Table<(Text, Text), Private<Progress>> = store.Table(),
}

// An answer belongs to the mentors together, and not to one account.
pub const mentors = "mentors"

pub fn State.put_puzzle(edit self, id: Str, take puzzle: Puzzle, take answer: Solution) {
  @puzzles.put(id, puzzle)
  @answers.put(id, Private(mentors, answer))
}

pub fn State.has_been_tried(self, puzzle_id: Str) -> Bool { @work.count_under(puzzle_id) > 0 }

pub State is store.Tables

pub const database = saved_state.Database<State>.new()

// Users sign in with an email address that they've shown is theirs. Their session is in a cookie.
pub const store_options: saved_state.Options = saved_state.Options {
  members: members.Options {
    token_transport: :cookie,
    names: :confirmed_emails,
    // So that an admin who leaves can be removed by another. Any admin can then demote or disable
    // the rest, so say that in your README.
    top_role: Role.admin.rank(),
  },
}

pub State is saved_state.Stored {
  keeps_members = true
  keeps_jobs = true
  staff_role = Role.mentor.rank()  // The lowest rank for an export that takes `Staff`.

  // This runs after every change, whichever mutation, job or sign-up made it. If a rule is broken,
  // nothing is saved.
  fn rules(before: State, after: State, edit tx: saved_state.Tx) {
    State { names, puzzles, answers, work } = after
    is_mentor = tx.role >= Role.mentor.rank()

    only_own_name = names.all_changes(before.names, (member_id, _, _) => member_id == tx.user_id)
    tx.guard_rule("only a mentor can set someone else's name", only_own_name or is_mentor)

    same_puzzles = puzzles.all_changes(before.puzzles, (_, _, _) => false)
      and answers.all_changes(before.answers, (_, _, _) => false)
    kept_mentors_only =
      tx.keeps_rule("only a mentor can change a puzzle", same_puzzles or is_mentor)
    proved require kept_mentors_only

    tried_answers_stay =
      answers.all_changes(before.answers, (id, _, _) => not after.has_been_tried(id))
    kept_tried_answers =
      tx.keeps_rule("a puzzle that has been tried keeps its answer", tried_answers_stay)
    proved require kept_tried_answers

    only_own_work = work.all_changes(before.work, ((_, learner_id), _, row) => {
      learner_id == tx.user_id and row?.owner == learner_id and not is_mentor
    })

    kept_own_work =
      tx.keeps_rule("only a learner can change her work, and nobody can erase it", only_own_work)
    proved require kept_own_work

    help_stays = work.all_changes(before.work, (_, old_row, new_row) => {
      was = opened(old_row) else return true
      not was.is_solved()
        and opened(new_row) is some(now)
        and now.removals.starts_with(was.removals)
    })

    kept_help = tx.keeps_rule("help is never forgotten, and a result is final", help_stays)
    proved require kept_help

    only_decoys_go = work.all_changes(before.work, ((id, _), old_row, new_row) => {
      answer = opened(answers.get(id)) else return false
      pile.are_all_decoys(answer, opened(new_row)?.removed_lines() else [])
        or not pile.are_all_decoys(answer, opened(old_row)?.removed_lines() else [])
    })

    kept_needed_lines = tx.keeps_rule("help never removes a needed line", only_decoys_go)
    proved require kept_needed_lines

    fairly_judged = work.all_changes(before.work, ((id, _), old_row, new_row) => {
      now = opened(new_row) else return true
      now.latest == opened(old_row)?.latest
        or opened(answers.get(id)) is some(answer)
          and now.is_solved() == search.accepts(answer, now.latest.program)
    })

    kept_fair = tx.keeps_rule("a try solves the puzzle just when it's correct", fairly_judged)
    proved require kept_fair
  }

  fn invariants(before: State, after: State, edit checks: saved_state.Checks) {
    State { puzzles, answers, .. } = after
    are_paired = puzzles.all_changes(
      before.puzzles,
      (id, _, _) => puzzles.has(id) == answers.has(id),
    ) and answers.all_changes(before.answers, (id, _, _) => puzzles.has(id) == answers.has(id))
    checks.guard_rule("a puzzle and its answer are saved together", are_paired)
  }
}

// Lets the rules look inside any row. The claim in main.stet keeps other code from calling it.
fn opened<T: Copy>(row: Private<T>?) -> T? {
  stored = try row
  stored.read(private_rows.read_as(stored.owner))
}
