// How the learners are getting on. Every export here is for mentors only.
import calls
import fields
import server/backend { Staff, User }
import server/members { Member }
import ../share/help
import ./access
import ./account
import ./common_mistakes { CommonMistake, Slip }
import ./feedback { Hint }
import ./progress { Progress, Standing, standing_of }
import ./roles { Role }
import ./state { database, State }

// What "unaided" has to mean to a mentor. This goes by the saved program and the puzzle's answer,
// and not by the verdict that was saved with it.
pub spec fn solved_unaided(db: State, puzzle_id: Text, learner_id: Text) -> Bool {
  db.saved_answer(puzzle_id) is some(answer)
    and db.saved_work(puzzle_id, learner_id) is some(work)
    and answer.is_solved_by(work.latest.program)
    and work.removals.is_empty()
    and work.clue_after_try is none
}

pub spec fn is_her_standing(
  standing: Standing,
  db: State,
  puzzle_id: Text,
  learner_id: Text,
) -> Bool {
  standing == standing_of(db.saved_work(puzzle_id, learner_id))
    and (not db.is_valid() or (standing is :unaided) == solved_unaided(db, puzzle_id, learner_id))
}

// How many learners have each standing on a puzzle, or how many puzzles for a learner.
pub data Tally { unaided: Int, helped: Int, trying: Int }

pub Tally is fields.Fields

fn Tally.of(standings: [Standing]) -> Tally {
  claim result.unaided == standings.count_of(:unaided)
  claim result.helped == standings.count_of(:helped)
  claim result.trying == standings.count_of(:trying)

  Tally {
    unaided: standings.count(it => it is :unaided),
    helped: standings.count(it => it is :helped),
    trying: standings.count(it => it is :trying),
  }
}

pub spec fn Tally.counts(self, everyones_work: Map<Text, Progress>) -> Bool {
  @unaided == everyones_work.values().count(work => standing_of(work) is :unaided)
    and @helped == everyones_work.values().count(work => standing_of(work) is :helped)
    and @trying == everyones_work.values().count(work => standing_of(work) is :trying)
}

fn Tally.of_work(everyones_work: Map<Text, Progress>) -> Tally {
  claim result.counts(everyones_work)

  Tally.of(everyones_work.values().map(work => standing_of(work)))
}

// ## Every puzzle

// `number` is the one that learners see on its card, so a hidden puzzle has none.
pub data PuzzleSummary { id: Text, number: Int?, title: Text, tally: Tally }

pub PuzzleSummary is fields.Fields

export query overview(mentor: Staff, db: State) -> List<PuzzleSummary> {
  claim if succeeds {
    every puzzle in result {
      puzzle.tally.counts(access.everyones_work(db, mentor, puzzle.id))
    }
  }

  claim if succeeds and mentor.role >= Role.mentor.rank() {
    result.map(puzzle => puzzle.id) == db.puzzles.entries().map(((id, _)) => id)
  }

  published_ids = access.published_puzzles(db).map(((id, _)) => id)
  access.puzzles(db, User.of_staff(mentor)).map(((id, puzzle)) => PuzzleSummary {
    id,
    number: published_ids.find(id).map(at => at + 1),
    title: puzzle.title,
    tally: Tally.of_work(access.everyones_work(db, mentor, id)),
  })
}

// ## One puzzle

pub data LearnerResult {
  id: Text,
  name: Text,
  email: Text,
  standing: Standing,
  tries: Int,
  decoys_removed: Int,
  has_asked_for_clue: Bool,
  help_used: Int,
  last_try: Moment?,
}

pub LearnerResult is fields.Fields

pub data Results { tally: Tally, learners: List<LearnerResult>, mistakes: List<CommonMistake> }

export query of_puzzle(mentor: Staff, id: Text) -> Results {
  claim if succeeds {
    last results_for(_, _, id, _) returned found and identical(result, found)
  }

  results_for(database.state(), mentor, id, database.members().list().items)
}

// Someone who has left, or has become a mentor, is still listed under the puzzles that she tried.
fn results_for(db: State, mentor: Staff, id: Text, club: [Member]) -> Results {
  claim if succeeds {
    every learner in result.learners {
      is_her_standing(learner.standing, db, id, learner.id)
        and learner.name == (db.names.row(learner.id) else "")
        and learner.tries == (db.saved_work(id, learner.id)?.latest.number else 0)
        and learner.decoys_removed == (db.saved_work(id, learner.id)?.removals.size else 0)
        and learner.has_asked_for_clue
          == (db.saved_work(id, learner.id)?.clue_after_try is not none)
    }
  }

  claim if succeeds {
    every member in club {
      db.saved_work(id, member.id) is none
        or any learner in result.learners { learner.id == member.id }
    }
  }

  claim if succeeds {
    db.saved_answer(id) is some(answer)
      and result.tally.counts(access.everyones_work(db, mentor, id))
      and result.mistakes
        == common_mistakes.ranked(answer, access.everyones_work(db, mentor, id).values())
  }

  (_, answer) = access.puzzle_with_answer(db, mentor, id)
  everyones_work = access.everyones_work(db, mentor, id)
  listed = club.filter(it => access.is_active_learner(it) or everyones_work.has(it.id))
  Results {
    tally: Tally.of_work(everyones_work),
    learners: listed.map(member => {
      work: Progress? = everyones_work.get(member.id)
      decoys_removed = work?.removals.size else 0
      has_asked_for_clue = work?.clue_after_try is not none
      LearnerResult {
        id: member.id,
        name: account.name_of(db, member.id),
        email: member.name,
        standing: standing_of(work),
        tries: work?.latest.number else 0,
        decoys_removed,
        has_asked_for_clue,
        help_used: help.amount(decoys_removed, has_asked_for_clue),
        last_try: work?.latest.at,
      }
    }),
    mistakes: common_mistakes.ranked(answer, everyones_work.values()),
  }
}

// ## One learner's tries

// `removed` has the decoy that she then asked to have removed, if she did.
pub data PastTry {
  key number: Int,
  at: Moment,
  program: List<Text>,
  hint: Hint?,
  slip: Slip?,
  removed: List<Text>,
}

// Any tries that weren't kept came just before the last one.
pub data History {
  name: Text,
  standing: Standing,
  tries: List<PastTry>,
  removed_after_dropped: List<Text>,
  clue_after_try: Int?,
}

export query history(mentor: Staff, db: State, id: Text, learner_id: Text) -> History {
  claim if succeeds { is_her_standing(result.standing, db, id, learner_id) }
  claim if succeeds {
    db.saved_answer(id) is some(answer)
      and db.saved_work(id, learner_id) is some(work)
      and result.tries.size == work.earlier.size + 1
      and every at, saved in work.earlier + [work.latest] {
        result.tries[at].number == saved.number
          and result.tries[at].program == saved.program
          and result.tries[at].slip == common_mistakes.slip_in(answer, saved)
      }
  }

  // All the help that she has had is shown, even if the try that earned it wasn't kept.
  claim if succeeds {
    result.clue_after_try == db.saved_work(id, learner_id)?.clue_after_try
  }

  claim if succeeds {
    db.saved_work(id, learner_id) is some(work) and every removal in work.removals {
      result.removed_after_dropped.has(removal.line) or any shown in result.tries {
        shown.number == removal.after_try and shown.removed.has(removal.line)
      }
    }
  }

  (_, answer) = access.puzzle_with_answer(db, mentor, id)
  everyones_work = access.everyones_work(db, mentor, id)
  work = everyones_work.get(learner_id)
    else fail calls.not_found("That learner hasn't tried this puzzle.")
  tries = work.tries().map(attempt => PastTry {
    number: attempt.number,
    at: attempt.at,
    program: attempt.program,
    hint: attempt.mistake?.hint(),
    slip: common_mistakes.slip_in(answer, attempt),
    removed: work.removals.filter(it => it.after_try == attempt.number).map(it => it.line),
  })

  after_dropped = work.removals.filter(it => not tries.any(kept => kept.number == it.after_try))
  History {
    name: account.name_of(db, learner_id),
    standing: standing_of(work),
    tries,
    removed_after_dropped: after_dropped.map(it => it.line),
    clue_after_try: work.clue_after_try,
  }
}

// ## Every learner

pub data Mark { key puzzle_id: Text, number: Int, title: Text, standing: Standing }

pub Mark is fields.Fields

pub data LearnerProgress { id: Text, name: Text, tally: Tally, marks: List<Mark> }

pub LearnerProgress is fields.Fields

export query by_learner(mentor: Staff) -> List<LearnerProgress> {
  claim if succeeds { last progress_of returned found and identical(result, found) }

  progress_of(database.state(), mentor, database.members().list().items)
}

// This covers the published puzzles.
fn progress_of(db: State, mentor: Staff, club: [Member]) -> List<LearnerProgress> {
  claim every learner in result {
    learner.tally.unaided == learner.marks.count(mark => mark.standing is :unaided)
      and every mark in learner.marks {
        is_her_standing(mark.standing, db, mark.puzzle_id, learner.id)
      }
  }

  learners = club.filter(access.is_active_learner)
  var marks = Map.of(learners, learner => (learner.id, List<Mark>()))
  for at, (puzzle_id, puzzle) in access.published_puzzles(db) {
    invariant are_hers(marks, db)

    everyones_work = access.everyones_work(db, mentor, puzzle_id)
    for learner in learners {
      invariant are_hers(marks, db)

      standing = standing_of(everyones_work.get(learner.id))
      marks.get_or_insert(learner.id, [])
        .push(Mark { puzzle_id, number: at + 1, title: puzzle.title, standing })
    }
  }

  marks.map((id, hers) => LearnerProgress {
    id,
    name: account.name_of(db, id),
    tally: Tally.of(hers.map(mark => mark.standing)),
    marks: hers,
  })
}

spec fn are_hers(marks: Map<Text, List<Mark>>, db: State) -> Bool {
  every learner_id, hers in marks {
    every mark in hers {
      is_her_standing(mark.standing, db, mark.puzzle_id, learner_id)
    }
  }
}
