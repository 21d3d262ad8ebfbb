// How the learners are getting on. Every export here is for mentors only.
import calls
import fields
import server/backend { Staff, User }
import ./access
import ./account
import ./common_mistakes { CommonMistake, Slip }
import ./feedback { Hint }
import ./progress { Progress, Standing, standing_of }
import ./state { database, State }

// How many learners have each standing on a puzzle, or how many puzzles for a learner.
pub data Tally { unaided: Int, helped: Int, trying: Int }

pub Tally is fields.Fields

fn Tally.of(standings: [Standing]) -> Tally {
  Tally {
    unaided: standings.count(it => it is :unaided),
    helped: standings.count(it => it is :helped),
    trying: standings.count(it => it is :trying),
  }
}

// ## Every puzzle

// `number` is the one that learners see on its card, so a hidden puzzle has none.
pub data PuzzleSummary { id: Text, number: Int?, title: Text, tally: Tally }

pub PuzzleSummary is fields.Fields

export query overview(mentor: Staff, db: State) -> List<PuzzleSummary> {
  published_ids = access.published_puzzles(db).map(((id, _)) => id)
  access.puzzles(db, User.of_staff(mentor)).map(((id, puzzle)) => PuzzleSummary {
    id,
    number: published_ids.find(id).map(at => at + 1),
    title: puzzle.title,
    tally: Tally.of(access.everyones_work(db, mentor, id).map((_, work) => standing_of(work))),
  })
}

// ## One puzzle

pub data LearnerResult {
  id: Text,
  name: Text,
  email: Text,
  standing: Standing,
  tries: Int,
  decoys_removed: Int,
  last_try: Moment?,
}

pub LearnerResult is fields.Fields

pub data Results { tally: Tally, learners: List<LearnerResult>, mistakes: List<CommonMistake> }

// Someone who has left, or has become a mentor, is still listed under the puzzles that she tried.
export query of_puzzle(mentor: Staff, id: Text) -> Results {
  db = database.state()
  (_, answer) = access.puzzle_with_answer(db, mentor, id)
  everyones_work = access.everyones_work(db, mentor, id)
  listed = database.members()
    .list().items
    .filter(it => access.is_active_learner(it) or everyones_work.has(it.id))
  Results {
    tally: Tally.of(everyones_work.map((_, work) => standing_of(work))),
    learners: listed.map(member => {
      work: Progress? = everyones_work.get(member.id)
      LearnerResult {
        id: member.id,
        name: account.name_of(db, member.id),
        email: member.name,
        standing: standing_of(work),
        tries: work?.latest.number else 0,
        decoys_removed: work?.removals.size else 0,
        last_try: work?.latest.at,
      }
    }),
    mistakes: common_mistakes.ranked(answer, everyones_work.values()),
  }
}

// ## One learner's tries

// `removed` is the decoy that she then asked to have removed, if she did.
pub data PastTry {
  key number: Int,
  at: Moment,
  program: List<Text>,
  hint: Hint?,
  slip: Slip?,
  removed: Text?,
}

pub data History { name: Text, standing: Standing, tries: List<PastTry> }

export query history(mentor: Staff, db: State, id: Text, learner_id: Text) -> History {
  (_, answer) = access.puzzle_with_answer(db, mentor, id)
  everyones_work = access.everyones_work(db, mentor, id)
  work = everyones_work.get(learner_id)
    else fail calls.not_found("That learner hasn't tried this puzzle.")
  tries = work.tries().map(attempt => PastTry {
    number: attempt.number,
    at: attempt.at,
    program: attempt.program,
    hint: attempt.mistake?.hint(),
    slip: common_mistakes.slip_in(answer, attempt),
    removed: work.removals.first_where(it => it.after_try == attempt.number)?.line,
  })

  History { name: account.name_of(db, learner_id), standing: standing_of(work), tries }
}

// ## Every learner

pub data Mark { key puzzle_id: Text, number: Int, title: Text, standing: Standing }

pub Mark is fields.Fields

pub data LearnerProgress { id: Text, name: Text, tally: Tally, marks: List<Mark> }

pub LearnerProgress is fields.Fields

// This covers the published puzzles.
export query by_learner(mentor: Staff) -> List<LearnerProgress> {
  db = database.state()
  learners = database.members().list().items.filter(access.is_active_learner)
  var marks = Map.of(learners, learner => (learner.id, List<Mark>()))
  for at, (puzzle_id, puzzle) in access.published_puzzles(db) {
    everyones_work = access.everyones_work(db, mentor, puzzle_id)
    for learner in learners {
      standing = standing_of(everyones_work.get(learner.id))
      marks.get_or_insert(learner.id, [])
        .push(Mark { puzzle_id, number: at + 1, title: puzzle.title, standing })
    }
  }

  marks.map((id, hers) => LearnerProgress {
    id,
    name: account.name_of(db, id),
    tally: Tally.of(hers.map(mark => mark.standing)),
    marks: hers,
  })
}
