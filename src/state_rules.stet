// The rules about saved data. They're checked after every change, and if one is broken, nothing is
// saved. Each that has a `proved require` is also proved for every mutation.
part of state

pub State is saved_state.Stored {
  keeps_members = true
  keeps_jobs = true
  staff_role = Role.mentor.rank()  // The lowest rank for an export that takes `Staff`.

  fn rules(before: State, after: State, edit tx: saved_state.Tx) {
    State { names, puzzles, answers, clues, work } = after
    is_mentor = tx.role >= Role.mentor.rank()

    only_own_name = names.all_changes(before.names, (member_id, _, _) => member_id == tx.user_id)
    kept_names =
      tx.keeps_rule("only a mentor can set someone else's name", only_own_name or is_mentor)
    proved require kept_names

    same_puzzles = puzzles.all_changes(before.puzzles, (_, _, _) => false)
      and answers.all_changes(before.answers, (_, _, _) => false)
    kept_puzzles = tx.keeps_rule("only a mentor can change a puzzle", same_puzzles or is_mentor)
    proved require kept_puzzles

    same_clues = clues.all_changes(before.clues, (_, _, _) => false)
    kept_clues = tx.keeps_rule("only a mentor can change a clue", same_clues or is_mentor)
    proved require kept_clues

    only_untried = answers.all_changes(before.answers, (id, old_row, _) => {
      old_row is none or not after.has_been_tried(id)
    })

    kept_answers = tx.keeps_rule("a puzzle that has been tried keeps its answer", only_untried)
    proved require kept_answers

    only_own_work = work.all_changes(before.work, ((_, learner_id), _, row) => {
      learner_id == tx.user_id and row?.owner == learner_id and not is_mentor
    })

    kept_owners =
      tx.keeps_rule("only a learner can change her work, and none is erased", only_own_work)
    proved require kept_owners

    only_forward = work.all_changes(before.work, (_, was, now) => goes_on(opened(was), opened(now)))
    kept_help = tx.keeps_rule("help is never forgotten, and a result is final", only_forward)
    proved require kept_help

    only_decoys = work.all_changes(before.work, ((id, _), was, now) => {
      opened(answers.get(id)) is some(answer)
        and removes_only_decoys(answer, opened(was), opened(now))
    })

    kept_needed_lines = tx.keeps_rule("help never removes a needed line", only_decoys)
    proved require kept_needed_lines

    only_fair = work.all_changes(before.work, ((id, _), was, now) => {
      opened(answers.get(id)) is some(answer) and is_fairly_judged(answer, opened(was), opened(now))
    })

    kept_verdicts = tx.keeps_rule("a try solves the puzzle just when it's correct", only_fair)
    proved require kept_verdicts

    only_true = work.all_changes(before.work, ((id, _), was, now) => {
      opened(answers.get(id)) is some(answer) and has_true_mistake(answer, opened(was), opened(now))
    })

    kept_mistakes = tx.keeps_rule("a try is saved with the mistake that it really has", only_true)
    proved require kept_mistakes

    only_added = work.all_changes(before.work, (_, was, now) => {
      keeps_tries(opened(was), opened(now), tx.now)
    })

    kept_tries = tx.keeps_rule("tries are added one at a time, and never rewritten", only_added)
    proved require kept_tries

    only_earned =
      work.all_changes(before.work, (_, was, now) => is_removal_earned(opened(was), opened(now)))
    kept_pace = tx.keeps_rule("a wrong try earns at most one removal", only_earned)
    proved require kept_pace

    only_offered = work.all_changes(before.work, ((id, _), was, now) => {
      is_clue_earned(opened(was), opened(now), has_clue: clues.has(id))
    })

    kept_offers = tx.keeps_rule("a clue is asked for after a try, if there is one", only_offered)
    proved require kept_offers
  }

  fn invariants(before: State, after: State, edit checks: saved_state.Checks) {
    State { puzzles, answers, .. } = after
    are_paired = puzzles.all_changes(
      before.puzzles,
      (id, _, _) => puzzles.has(id) == answers.has(id),
    ) and answers.all_changes(before.answers, (id, _, _) => puzzles.has(id) == answers.has(id))
    kept_pairs = checks.keeps_rule("a puzzle and its answer are saved together", are_paired)
    proved require kept_pairs

    // The proof that a start is valid needs this step and the two below, to follow the guards.
    prove if checks.have_passed() { are_paired }

    // Only a start has to test every row, since each change is proved to keep them valid.
    are_sound = before.work.size() > 0 or after.has_valid_work()
    checks.guard_rule("work is its learner's, fairly judged, and has only lost decoys", are_sound)
    prove if before.work.size() == 0 and are_sound { after.is_valid() }
    prove if checks.have_passed() { are_sound }
    proved require if before.is_valid() and checks.have_passed() { after.is_valid() }
  }
}

// ## What's true of all the saved rows

pub spec fn State.saved_answer(self, id: Text) -> Solution? { opened(@answers.row(id)) }

pub spec fn State.saved_clue(self, id: Text) -> Clue? { opened(@clues.row(id)) }

pub spec fn State.saved_work(self, id: Text, learner_id: Text) -> Progress? {
  opened(@work.row((id, learner_id)))
}

// A server doesn't start on rows that aren't valid, and no change can make them so.
pub spec fn State.is_valid(self) -> Bool {
  every key: (Text, Text) {
    if @work.row(key) is some(row) {
      row.owner == key.1
        and @saved_answer(key.0) is some(answer)
        and opened(some(row)) is some(work)
        and has_lost_only_decoys(answer, work)
        and has_fair_verdict(answer, work)
    }
  }
}

pub spec fn has_lost_only_decoys(answer: Solution, work: Progress) -> Bool {
  opaque

  every line: Text { work.times_removed(line) <= answer.decoys.count_of(line) }
}

pub spec fn has_fair_verdict(answer: Solution, work: Progress) -> Bool {
  opaque

  (work.latest.mistake is none) == answer.is_solved_by(work.latest.program)
}

pub proof fn new_state_is_valid() { claim State {}.is_valid() }

fn State.has_valid_work(self) -> Bool {
  claim result == @is_valid()

  @work.all().to_list().all((((id, learner_id), row)) => {
    row.owner == learner_id
      and opened(@answers.get(id)) is some(answer)
      and opened(some(row)) is some(work)
      and dealing.are_all_decoys(answer, work.removed_lines())
      and work.is_solved() == search.accepts(answer, work.latest.program)
  })
}

// ## The rules' helpers

// Lets the rules look inside any row. The claim in main.stet keeps other code from calling it.
fn opened<T: Copy>(row: Private<T>?) -> T? {
  stored = try row
  stored.read(private_rows.read_as(stored.owner))
}

fn goes_on(old_work: Progress?, new_work: Progress?) -> Bool {
  was = old_work else return true
  now = new_work else return false
  not was.is_solved()
    and now.removals.starts_with(was.removals)
    and (was.clue_after_try is none or now.clue_after_try == was.clue_after_try)
}

// A proof starts from any rows at all, so this says that good ones stay good. New ones start good.
fn removes_only_decoys(answer: Solution, was: Progress?, now: Progress?) -> Bool {
  claim result
    == (now is none
      or (now is some(work) and has_lost_only_decoys(answer, work))
      or (was is some(earlier) and not has_lost_only_decoys(answer, earlier)))

  dealing.are_all_decoys(answer, now?.removed_lines() else [])
    or not dealing.are_all_decoys(answer, was?.removed_lines() else [])
}

fn is_fairly_judged(answer: Solution, was: Progress?, new_work: Progress?) -> Bool {
  now = new_work else return true
  now.latest == was?.latest or now.is_solved() == search.accepts(answer, now.latest.program)
}

// `find_mistake` is proved to say only what's true of the program. A try with no mistake is left to
// `is_fairly_judged`, which saves a search.
fn has_true_mistake(answer: Solution, was: Progress?, new_work: Progress?) -> Bool {
  claim if result
      and new_work is some(now)
      and now.latest != was?.latest
      and now.latest.mistake is some(mistake) {
    mistake.is_true_of(answer, now.latest.program)
  }

  now = new_work else return true
  now.latest == was?.latest
    or now.latest.mistake is none
    or now.latest.mistake == feedback.find_mistake(answer, now.latest.program)
}

// A new try gets the next number and the present time. The one before it is kept, if it's among her
// first 99.
fn keeps_tries(old_work: Progress?, new_work: Progress?, time: Moment) -> Bool {
  now = new_work else return old_work is none
  was = old_work
    else return now.earlier.is_empty() and now.latest.number == 1 and now.latest.at == time
  if now.latest == was.latest { return now.earlier == was.earlier }
  now.latest.number - 1 == was.latest.number
    and now.latest.at == time
    and now.latest.program != was.latest.program
    and now.earlier == if was.earlier.size < 99 { was.earlier + [was.latest] } else { was.earlier }
}

// A new removal is put down to her latest try, which can't have had one already.
fn is_removal_earned(old_work: Progress?, new_work: Progress?) -> Bool {
  now = new_work else return true
  was = old_work else return now.removals.is_empty()
  if now.removals.size <= was.removals.size { return true }
  now.removals.size == was.removals.size + 1
    and now.removals.last()?.after_try == was.latest.number
    and was.removals.last()?.after_try != was.latest.number
}

// Asking for the clue is put down to her latest try.
fn is_clue_earned(old_work: Progress?, new_work: Progress?, has_clue: Bool) -> Bool {
  asked_after = new_work?.clue_after_try else return true
  asked_after == old_work?.clue_after_try or (has_clue and asked_after == old_work?.latest.number)
}
