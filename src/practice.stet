// What a learner does with the puzzles. Nothing here can see an answer, since access.stet only
// hands over a SealedAnswer.
import calls
import server/backend { Tx, User }
import server/private_rows { Private }
import ./access
import ./feedback { Hint }
import ./pile { Pile }
import ./progress { Progress, Removal, Standing, standing_of }
import ./state { State }

// ## The list

pub data Card { key id: Text, title: Text, task: Text, standing: Standing, tries: Int }

export query list(user: User, db: State) -> List<Card> {
  access.puzzles(db, user).map(((id, puzzle)) => {
    work = access.own_work(db, user, id)
    Card {
      id,
      title: puzzle.title,
      task: puzzle.task,
      standing: standing_of(work),
      tries: work?.latest.number else 0,
    }
  })
}

// ## One puzzle

// A program that has been checked. It's correct if there's no hint.
pub data Verdict { program: List<Text>, hint: Hint? }

pub type HelpOffer = ready | after_next_try | no_decoys_left

pub data Board {
  title: Text,
  task: Text,
  pile: Pile,
  standing: Standing,
  tries: Int,
  latest: Verdict?,
  removed: List<Text>,
  help: HelpOffer,
}

export query board(user: User, db: State, id: Text) -> Board {
  (puzzle, answer) = access.puzzle_to_solve(db, user, id)
  work = access.own_work(db, user, id)
  removed = work?.removed_lines() else []
  dealt = answer.deal(removed)
  Board {
    title: puzzle.title,
    task: puzzle.task,
    pile: dealt,
    standing: standing_of(work),
    tries: work?.latest.number else 0,
    latest: work.map(it => Verdict { program: it.latest.program, hint: it.latest.mistake?.hint() }),
    removed,
    help: help_offer(
      has_decoys: dealt.size() > dealt.needed,
      is_earned: work?.has_earned_help() == true,
    ),
  }
}

table help_offer(has_decoys: Bool, is_earned: Bool) -> HelpOffer {
  false | _     => :no_decoys_left
  true  | false => :after_next_try
  true  | true  => :ready
}

// Judges a program, and counts it as a try. The verdict is then on her board.
export mutation check(user: User, edit db: State, edit tx: Tx, id: Text, program: List<Text>) {
  (answer, work) = access.puzzle_in_progress(db, user, id)
  check_can_make(answer.deal(work?.removed_lines() else []), program)
  tried = progress.with_try(work, program, answer.find_mistake(program), tx.now)
  db.work.put((id, user.id), Private(user.id, tried))
}

export mutation remove_decoy(user: User, edit db: State, id: Text) {
  (answer, saved) = access.puzzle_in_progress(db, user, id)
  var work = saved else fail calls.invalid("Have a try first. Then you can ask for help.")
  line = answer.next_decoy(work.removed_lines(), work.latest.program)
    else fail calls.invalid("There are no decoys left. Every line is needed.")
  if not work.has_earned_help() {
    fail calls.invalid("A decoy has just been removed. Have another try before you ask again.")
  }

  work.removals.push(Removal { line, after_try: work.latest.number })
  db.work.put((id, user.id), Private(user.id, work))
}

// Judges a program without saving anything, for a mentor, or a learner who has solved the puzzle.
export query try_out(user: User, db: State, id: Text, program: List<Text>) -> Verdict {
  answer = access.puzzle_to_try_out(db, user, id)
  check_can_make(answer.deal(access.own_work(db, user, id)?.removed_lines() else []), program)
  Verdict { program, hint: answer.find_mistake(program)?.hint() }
}

fn check_can_make(dealt: Pile, program: [Text]) {
  if program.is_empty() { fail calls.invalid("Pick at least one line first.") }
  if not dealt.can_make(program) {
    fail calls.invalid(
      "One of those lines is no longer in the puzzle. Take another look, and check again."
    )
  }
}
