// Proves that a learner learns nothing hidden, beyond her own pointers and help. Nothing calls
// this.
//
// Take any two clubs that differ only in what she may not see. Each export that she can call gives
// the same reply or refusal in both, and leaves them still looking alike to her. So that holds for
// any series of calls, until a pointer, a removed decoy or what she may know of a clue differs. Add
// a proof for each new export.
import calls { CallError }
import error
import server/backend { Tx, User }
import ../share/puzzle_form { Clue }
import ../share/solution { Solution }
import ./account
import ./dealing
import ./feedback { Hint }
import ./practice
import ./progress { Progress, Removal }
import ./roles { Role }
import ./state { Puzzle, State }

// ## What a learner may know
// This doesn't use access.stet, or a slip there would change the rule along with the code.

// It says nothing of hidden puzzles or of anyone else's work, so those can differ in any way.
spec fn look_alike(one: State, other: State, user: User) -> Bool {
  user.role < Role.mentor.rank()
    and one.names.row(user.id) == other.names.row(user.id)
    and identical(published(one), published(other))
    and every id: Text { is_puzzle_alike(one, other, user.id, id) }
}

spec fn published(db: State) -> [(Text, Puzzle)] {
  db.puzzles.entries().filter(((_, puzzle)) => puzzle.is_published)
}

spec fn is_published(db: State, id: Text) -> Bool { db.puzzles.row(id)?.is_published == true }

spec fn is_puzzle_alike(one: State, other: State, user_id: Text, id: Text) -> Bool {
  is_published(one, id) == is_published(other, id)
    and if is_published(one, id) {
      identical(one.puzzles.row(id), other.puzzles.row(id))
        and one.saved_answer(id) is some(first)
        and other.saved_answer(id) is some(second)
        and dealing.have_same_lines(first, second)
        and is_work_alike(one.saved_work(id, user_id), other.saved_work(id, user_id))
        and is_clue_alike(one, other, user_id, id)
    }
}

// She knows whether there's a clue once she has tried, and its words once she has asked for it or
// solved the puzzle.
spec fn is_clue_alike(one: State, other: State, user_id: Text, id: Text) -> Bool {
  work = one.saved_work(id, user_id) else return true
  if work.clue_after_try is not none or work.latest.mistake is none {
    identical(one.saved_clue(id), other.saved_clue(id))
  } else {
    (one.saved_clue(id) is none) == (other.saved_clue(id) is none)
  }
}

// She knows her own pointer, but not the fuller account that's saved for the mentors.
spec fn is_work_alike(one: Progress?, other: Progress?) -> Bool {
  (one is none) == (other is none)
    and if one is some(first) and other is some(second) {
      first.latest.number == second.latest.number
        and identical(first.latest.program, second.latest.program)
        and identical(first.latest.mistake?.hint(), second.latest.mistake?.hint())
        and identical(first.removals, second.removals)
        and first.clue_after_try == second.clue_after_try
    }
}

fn pointer(answer: Solution?, program: [Text]) -> Hint? {
  feedback.find_mistake(try answer, program)?.hint()
}

fn decoy(answer: Solution?, saved: Progress?) -> Text? {
  work = try saved
  dealing.next_decoy(try answer, work.removed_lines(), work.latest.program)
}

// ## Each export
// `fails nothing` makes sure that refusals are caught, and compared too.

// An export refuses with a CallError, and a mutation can also pass on the store's own error.
type Outcome<T> = replied(T) | refused(CallError) | not_saved(error.Error)

fn outcome<T>(call: fn() -> T fails CallError | error.Error) -> Outcome<T> {
  :replied(call() catch failure {
    return match failure {
      CallError(e) => :refused(e)
      error.Error(e) => :not_saved(e)
    }
  })
}

pub fn me_keeps_secrets(one: State, other: State, user: User) -> ProofOnly<Bool> fails nothing {
  proved require look_alike(one, other, user)
  claim result

  (first, second) = (outcome(() => account.me(user, one)), outcome(() => account.me(user, other)))
  proof_only(identical(first, second))
}

pub fn list_keeps_secrets(one: State, other: State, user: User) -> ProofOnly<Bool> fails nothing {
  proved require look_alike(one, other, user)
  claim result

  (first, second) =
    (outcome(() => practice.list(user, one)), outcome(() => practice.list(user, other)))
  proof_only(identical(first, second))
}

pub fn board_keeps_secrets(one: State, other: State, user: User, id: Text) -> ProofOnly<Bool>
    fails nothing {
  proved require look_alike(one, other, user)
  claim result

  prove is_puzzle_alike(one, other, user.id, id)
  spec removed = one.saved_work(id, user.id)?.removed_lines() else []
  prove if is_published(one, id) {
    identical(removed, other.saved_work(id, user.id)?.removed_lines() else [])
  }

  proof if is_published(one, id)
      and one.saved_answer(id) is some(answer)
      and other.saved_answer(id) is some(other_answer) {
    prove every seed: Text {
      if dealing.deal(answer, removed, seed) returns dealt
          and dealing.deal(other_answer, removed, seed) returns other_dealt {
        identical(dealt, other_dealt)
      }
    } by {
      dealing.are_dealt_alike(answer, other_answer, removed, seed)
    }
  }

  first = outcome(() => practice.board(user, one, id))
  second = outcome(() => practice.board(user, other, id))
  proof_only(identical(first, second))
}

// Whether a try is refused, and why, tells her nothing. All that she learns is its pointer, whether
// there's a clue, and the clue itself if she has solved the puzzle.
pub fn check_keeps_secrets(
  edit one: State,
  edit other: State,
  edit tx: Tx,
  user: User,
  id: Text,
  program: List<Text>,
) -> ProofOnly<Bool> fails nothing {
  proved require look_alike(one, other, user)
  claim result

  prove is_puzzle_alike(one, other, user.id, id)
  first = outcome_of_check(user, edit one, edit tx, id, program)
  second = outcome_of_check(user, edit other, edit tx, id, program)
  prove identical(first, second)
  spec is_told_apart = first is :replied(_)
    and (one.saved_work(id, user.id)?.latest.mistake?.hint()
        != other.saved_work(id, user.id)?.latest.mistake?.hint()
      or not is_clue_alike(one, other, user.id, id))
  prove every rest: Text { rest == id or is_puzzle_alike(one, other, user.id, rest) }
  proof_only(identical(first, second) and (is_told_apart or look_alike(one, other, user)))
}

// This is only here for its claims, which tell the proof above just what a check saves. The pointer
// comes from the answer and her program alone.
fn outcome_of_check(
  user: User,
  edit db: State,
  edit tx: Tx,
  id: Text,
  program: List<Text>,
) -> Outcome<()> {
  spec was = (old db).saved_work(id, user.id)
  claim if result is not :replied(_) { identical(db.saved_work(id, user.id), was) }
  claim if result is :replied(_) {
    (old db).saved_answer(id) is some(answer)
      and db.saved_work(id, user.id) is some(now)
      and identical(now.removals, was?.removals else [])
      and now.clue_after_try == was?.clue_after_try
      and identical(now.latest.program, program)
      and if was is some(work) and work.latest.program == program {
        identical(now.latest, work.latest)
      } else {
        now.latest.number == (was?.latest.number else 0) + 1
          and identical(now.latest.mistake, feedback.find_mistake(answer, program))
      }
  }

  outcome(() => practice.check(user, edit db, edit tx, id, program))
}

// The same goes for a removal. All that she learns is the decoy that was removed.
pub fn remove_decoy_keeps_secrets(
  edit one: State,
  edit other: State,
  user: User,
  id: Text,
) -> ProofOnly<Bool> fails nothing {
  proved require look_alike(one, other, user) and one.is_valid() and other.is_valid()
  claim result

  prove is_puzzle_alike(one, other, user.id, id)
  first = outcome_of_removal(user, edit one, id)
  second = outcome_of_removal(user, edit other, id)
  prove identical(first, second)
  spec is_told_apart = first is :replied(_)
    and decoy((old one).saved_answer(id), (old one).saved_work(id, user.id))
      != decoy((old other).saved_answer(id), (old other).saved_work(id, user.id))
  prove is_told_apart or is_puzzle_alike(one, other, user.id, id)
  proof_only(identical(first, second) and (is_told_apart or look_alike(one, other, user)))
}

// This too is only here for its claims.
fn outcome_of_removal(user: User, edit db: State, id: Text) -> Outcome<()> {
  spec was = (old db).saved_work(id, user.id)
  claim if result is not :replied(_) { identical(db.saved_work(id, user.id), was) }
  claim if result is :replied(_) {
    (old db).saved_answer(id) is some(answer)
      and was is some(work)
      and dealing.next_decoy(answer, work.removed_lines(), work.latest.program) is some(line)
      and db.saved_work(id, user.id) is some(now)
      and identical(now.latest, work.latest)
      and now.clue_after_try == work.clue_after_try
      and identical(now.removals, work.removals + [Removal { line, after_try: work.latest.number }])
  }

  outcome(() => practice.remove_decoy(user, edit db, id))
}

// And for the clue. All that she learns is its words.
pub fn show_clue_keeps_secrets(
  edit one: State,
  edit other: State,
  user: User,
  id: Text,
) -> ProofOnly<Bool> fails nothing {
  proved require look_alike(one, other, user)
  claim result

  prove is_puzzle_alike(one, other, user.id, id)
  first = outcome(() => practice.show_clue(user, edit one, id))
  second = outcome(() => practice.show_clue(user, edit other, id))
  spec is_told_apart = first is :replied(_) and one.saved_clue(id) != other.saved_clue(id)
  proof_only(identical(first, second) and (is_told_apart or look_alike(one, other, user)))
}

// She only gets a pointer that isn't counted once she has solved the puzzle.
pub fn try_out_keeps_secrets(
  one: State,
  other: State,
  user: User,
  id: Text,
  program: List<Text>,
) -> ProofOnly<Bool> fails nothing {
  proved require look_alike(one, other, user)
  claim result

  prove is_puzzle_alike(one, other, user.id, id)
  first = outcome(() => practice.try_out(user, one, id, program))
  second = outcome(() => practice.try_out(user, other, id, program))
  spec has_solved = one.saved_work(id, user.id) is some(work) and work.latest.mistake is none
  proof_only(
    identical(first, second)
      or (has_solved
        and first is :replied(_)
        and second is :replied(_)
        and pointer(one.saved_answer(id), program) != pointer(other.saved_answer(id), program))
  )
}
