// What a learner does with the puzzles. Nothing here can see an answer, since access.stet only
// hands over a SealedAnswer.
import calls
import server/backend { Tx, User }
import server/private_rows { Private }
import ../share/pile { Pile }
import ./access { ClueOffer }
import ./feedback { Hint }
import ./progress { Progress, Standing, standing_of }
import ./roles { Role }
import ./state { State }

// ## The list

pub data Card { key id: Text, title: Text, task: Text, standing: Standing, tries: Int }

export query list(user: User, db: State) -> List<Card> {
  access.puzzles(db, user).map(((id, puzzle)) => {
    work = access.own_work(db, user, id)
    Card {
      id,
      title: puzzle.title,
      task: puzzle.task,
      standing: standing_of(work),
      tries: work?.latest.number else 0,
    }
  })
}

// ## One puzzle

// A program that has been checked. It's correct if there's no hint.
pub data Verdict { program: List<Text>, hint: Hint? }

pub type RemovalOffer = ready | after_next_try | no_decoys_left

pub data Board {
  title: Text,
  task: Text,
  pile: Pile,
  standing: Standing,
  tries: Int,
  latest: Verdict?,
  removed: List<Text>,
  // This is only about removals. It keeps its name for the pages that are open during an upgrade.
  help: RemovalOffer,
  clue: ClueOffer,
  has_asked_for_clue: Bool,
}

export query board(user: User, db: State, id: Text) -> Board {
  claim if succeeds and db.is_valid() {
    db.saved_answer(id) is some(answer) and result.pile.can_make_every_solution(answer)
  }

  // She's shown her own latest try, with the pointer that was saved for it.
  spec hers = db.saved_work(id, user.id)
  claim if succeeds {
    result.standing == standing_of(hers)
      and result.latest?.program == hers?.latest.program
      and result.latest?.hint == hers?.latest.mistake?.hint()
  }

  // She's sent the clue as it's worded now, just when she has asked for it or solved the puzzle.
  spec has_asked = hers?.clue_after_try is not none
  spec may_read = user.role >= Role.mentor.rank() or has_asked or hers?.is_solved() == true
  claim if succeeds {
    result.has_asked_for_clue == has_asked and match result.clue {
      :shown(clue) => may_read and db.saved_clue(id) is some(saved) and clue == saved
      :ready => not may_read and hers is not none and db.saved_clue(id) is not none
      :no_clue => db.saved_clue(id) is none
      :after_first_try => not may_read and hers is none
    }
  }

  (puzzle, answer) = access.puzzle_to_solve(db, user, id)
  work = access.own_work(db, user, id)
  removed = work?.removed_lines() else []
  dealt = answer.deal(removed)
  Board {
    title: puzzle.title,
    task: puzzle.task,
    pile: dealt,
    standing: standing_of(work),
    tries: work?.latest.number else 0,
    latest: work.map(it => Verdict { program: it.latest.program, hint: it.latest.mistake?.hint() }),
    removed,
    help: removal_offer(
      has_decoys: dealt.size() > dealt.needed,
      is_earned: work?.has_earned_removal() == true,
    ),
    clue: access.clue_offer(db, user, id),
    has_asked_for_clue: work?.clue_after_try is not none,
  }
}

table removal_offer(has_decoys: Bool, is_earned: Bool) -> RemovalOffer {
  false | _     => :no_decoys_left
  true  | false => :after_next_try
  true  | true  => :ready
}

// Judges a program, and counts it as a try. The verdict is then on her board.
export mutation check(user: User, edit db: State, edit tx: Tx, id: Text, program: List<Text>) {
  // However much help she has had, a correct program is accepted, and no other solves the puzzle.
  spec was = (old db).saved_work(id, user.id)
  spec is_correct = (old db).saved_answer(id) is some(answer) and answer.is_solved_by(program)
  spec may_try = (old db).puzzles.row(id)?.is_published == true
    and user.role < Role.mentor.rank()
    and was?.is_solved() != true
  claim if (old db).is_valid() and may_try and is_correct { succeeds }
  claim if (old db).is_valid() and succeeds {
    may_try
      and db.saved_work(id, user.id) is some(now)
      and now.latest.program == program
      and now.is_solved() == is_correct
      and now.removals == (was?.removals else [])
  }

  // A new try's pointer comes from the answer and her program alone, so no clue can change it.
  claim if succeeds and was?.latest.program != program {
    (old db).saved_answer(id) is some(answer)
      and db.saved_work(id, user.id)?.latest.mistake == feedback.find_mistake(answer, program)
  }

  (answer, work) = access.puzzle_in_progress(db, user, id)
  check_can_make(answer.deal(work?.removed_lines() else []), program)
  tried = progress.with_try(work, program, answer.find_mistake(program), tx.now)
  db.work.put((id, user.id), Private(user.id, tried))
}

export mutation remove_decoy(user: User, edit db: State, id: Text) {
  // A removal is always recorded, so the puzzle can no longer count as unaided.
  claim if succeeds {
    db.saved_work(id, user.id) is some(now) and not now.removals.is_empty()
  }

  // She's given one just when her latest try is wrong, has had none yet, and a decoy is left.
  spec is_due = (old db).puzzles.row(id)?.is_published == true
    and user.role < Role.mentor.rank()
    and (old db).saved_answer(id) is some(its)
    and (old db).saved_work(id, user.id) is some(hers)
    and hers.latest.mistake is not none
    and hers.removals.last()?.after_try != hers.latest.number
    and hers.removals.size < its.decoys.size
  claim if (old db).is_valid() { succeeds == is_due }

  (answer, saved) = access.puzzle_in_progress(db, user, id)
  var work = saved else fail calls.invalid("Have a try first. Then you can ask for help.")
  line = answer.next_decoy(work.removed_lines(), work.latest.program)
    else fail calls.invalid("There are no decoys left. Every line is needed.")
  if not work.has_earned_removal() {
    fail calls.invalid("A decoy has just been removed. Have another try before you ask again.")
  }

  work.add_removal(line)
  spec with_removal = work
  db.work.put((id, user.id), Private(user.id, work))

  // The proof that saved data stays valid needs to be told that this is the row that's read back.
  prove identical(db.saved_work(id, user.id), some(with_removal))
}

// Records that she asked, which counts as help. The clue is then on her board.
export mutation show_clue(user: User, edit db: State, id: Text) {
  spec was = (old db).saved_work(id, user.id)
  spec is_learner = user.role < Role.mentor.rank()
  claim if is_learner {
    succeeds
      == ((old db).puzzles.row(id)?.is_published == true
        and (old db).saved_clue(id) is not none
        and was is not none)
  }

  // Her tries and her removals stay as they are, and only her first asking is recorded.
  claim if succeeds and is_learner and was is some(hers) and not hers.is_solved() {
    db.saved_work(id, user.id)
      == Progress { ..hers, clue_after_try: hers.clue_after_try else hers.latest.number }
  } else {
    db.saved_work(id, user.id) == was
  }

  // Having read it, she can't go on to count as unaided.
  claim if succeeds and is_learner and was?.is_solved() != true {
    db.saved_work(id, user.id)?.clue_after_try is not none
  }

  match access.clue_offer(db, user, id) {
    :after_first_try => fail calls.invalid("Have a try first. Then you can ask for help.")
    :no_clue => fail calls.invalid("This puzzle has no clue.")
    :shown(_) => return
    :ready => {
      var work = access.own_work(db, user, id) else panic("a clue is only offered after a try")
      work.clue_after_try = work.latest.number
      db.work.put((id, user.id), Private(user.id, work))
    }
  }
}

// Judges a program without saving anything, for a mentor, or a learner who has solved the puzzle.
export query try_out(user: User, db: State, id: Text, program: List<Text>) -> Verdict {
  claim if succeeds {
    db.saved_answer(id) is some(answer) and result.program == program and match result.hint {
      none => answer.is_solved_by(program)
      some(hint) => hint.is_true_of(answer, program) and not answer.is_solved_by(program)
    }
  }

  claim if succeeds {
    db.saved_answer(id) is some(answer)
      and result.hint == feedback.find_mistake(answer, program)?.hint()
  }

  answer = access.puzzle_to_try_out(db, user, id)
  check_can_make(answer.deal(access.own_work(db, user, id)?.removed_lines() else []), program)
  Verdict { program, hint: answer.find_mistake(program)?.hint() }
}

fn check_can_make(dealt: Pile, program: [Text]) {
  if program.is_empty() { fail calls.invalid("Pick at least one line first.") }
  if not dealt.can_make(program) {
    fail calls.invalid(
      "One of those lines is no longer in the puzzle. Take another look, and check again."
    )
  }
}
