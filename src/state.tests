// These tests break each rule in `State.rules` on purpose. The mutations never do, so nothing else
// would notice if a rule were weakened or removed. Each names the rule that has to refuse, or a
// later rule could hide its loss.
import ../share/solution
import ./feedback { Mistake }
import ./progress { Removal, right_try, Try, with_clue, with_removal, with_try, wrong_try }

const tea = Puzzle { title: "Tea", task: "Make tea." }

// Returns the first rule that `user_id` breaks with this edit. Mo is a mentor, and the rest are
// learners. `anns_work` is what Ann has done on the one puzzle.
fn broken_by(
  user_id: Str,
  anns_work: Progress? = none,
  make_edit: fn(edit State),
  clue: Clue? = "Water first.",
) -> Text? {
  var before = State {}
  before.put_puzzle("tea", tea, solution.tea)
  before.set_clue("tea", clue)
  if anns_work is some(work) { put_work(edit before, "ann", work) }
  role = if user_id == "mo" { Role.mentor } else { Role.learner }
  var after = copy before, tx = saved_state.fake_tx(user_id, Moment.epoch(), role.rank())
  make_edit(edit after)
  saved_state.run_rules(before, after, edit tx)
  tx.broken_rule.map(rule => Text(rule.text()))
}

fn State.put_puzzle(edit self, id: Str, puzzle: Puzzle, answer: Solution) {
  @puzzles.put(id, puzzle)
  @set_answer(id, answer)
}

fn put_work(edit db: State, learner_id: Str, work: Progress) {
  db.work.put(("tea", learner_id), Private(learner_id, work))
}

// The same, for Ann changing her own work from one to the other.
fn broken_going(from: Progress?, to: Progress) -> Text? {
  broken_by("ann", from, db => put_work(edit db, "ann", to))
}

test "only a mentor can set someone else's name" {
  expect broken_by(each("ann", "mo"), db => db.names.put("ann", "Ann")) is none
  expect broken_by("bo", db => db.names.put("ann", "Ann"))
    == "only a mentor can set someone else's name"
}

test "only a mentor can change a puzzle" {
  rule = "only a mentor can change a puzzle"
  published = Puzzle { ..tea, is_published: true }
  expect broken_by("mo", db => db.puzzles.put("tea", published)) is none
  expect broken_by("ann", db => db.puzzles.put("tea", published)) == rule
  expect broken_by("ann", db => db.put_puzzle("new", tea, solution.tea)) == rule

  no_decoys = Solution { ..solution.tea, decoys: [] }
  expect broken_by("mo", db => db.put_puzzle("tea", tea, no_decoys)) is none
  expect broken_by("ann", db => db.put_puzzle("tea", tea, no_decoys)) == rule
}

test "only a mentor can change a clue" {
  clue: Clue? = each(none, some("Look again."))
  expect broken_by("mo", db => db.set_clue("tea", clue)) is none
  expect broken_by("ann", db => db.set_clue("tea", clue)) == "only a mentor can change a clue"
}

test "a puzzle and its answer are saved together" {
  rule = "a puzzle and its answer are saved together"
  expect broken_by("mo", db => db.puzzles.put("new", tea)) == rule
  expect broken_by("mo", db => db.answers.remove("tea")) == rule
}

test "a puzzle that has been tried keeps its answer" {
  rule = "a puzzle that has been tried keeps its answer"
  no_decoys = Solution { ..solution.tea, decoys: [] }
  renamed = Puzzle { ..tea, title: "Chai" }
  expect broken_by("mo", wrong_try(none), db => db.put_puzzle("tea", renamed, solution.tea)) is none
  expect broken_by("mo", wrong_try(none), db => db.put_puzzle("tea", tea, no_decoys)) == rule
  expect broken_by("mo", wrong_try(none), db => {
    db.puzzles.remove("tea")
    db.answers.remove("tea")
  }) == rule
}

test "only a learner can change her work, and none is erased" {
  rule = "only a learner can change her work, and none is erased"
  expect broken_going(none, wrong_try(none)) is none
  expect broken_by(each("bo", "mo"), db => put_work(edit db, "ann", wrong_try(none))) == rule
  expect broken_by("mo", db => put_work(edit db, "mo", wrong_try(none))) == rule
  expect broken_by("ann", db => db.work.put(("tea", "ann"), Private("bo", wrong_try(none)))) == rule
  expect broken_by(each("ann", "mo"), wrong_try(none), db => db.work.remove(("tea", "ann"))) == rule
}

test "help is never forgotten, and a result is final" {
  rule = "help is never forgotten, and a result is final"
  helped = with_removal(wrong_try(none))
  expect broken_going(helped, right_try(helped)) is none
  expect broken_going(helped, each(wrong_try(none), right_try(wrong_try(none)))) == rule
  expect broken_going(right_try(helped), each(right_try(none), wrong_try(right_try(helped))))
    == rule
  expect broken_going(right_try(none), with_removal(right_try(none))) == rule
}

test "asking for the clue is never forgotten or moved, and can't follow a result" {
  rule = "help is never forgotten, and a result is final"
  asked = with_clue(wrong_try(none))
  expect broken_going(asked, right_try(asked)) is none
  expect broken_going(asked, each(wrong_try(none), right_try(wrong_try(none)))) == rule
  later = wrong_try(asked, "fill kettle")
  expect broken_going(later, with_clue(later)) == rule
  expect broken_going(right_try(none), with_clue(right_try(none))) == rule
}

test "a clue is asked for after a try, if there is one" {
  rule = "a clue is asked for after a try, if there is one"
  work = wrong_try(none)
  expect broken_going(work, with_clue(work)) is none
  expect broken_going(none, with_clue(work)) == rule
  expect broken_going(work, Progress { ..work, clue_after_try: 7 }) == rule
  expect broken_by("ann", work, db => put_work(edit db, "ann", with_clue(work)), clue: none) == rule
}

test "help never removes a needed line" {
  work = wrong_try(with_removal(wrong_try(none), "freeze"), "fill kettle")
  expect broken_going(work, with_removal(work, "add salt")) is none
  expect broken_going(work, with_removal(work, each("pour", "freeze")))
    == "help never removes a needed line"
}

test "a try solves the puzzle just when it's correct" {
  rule = "a try solves the puzzle just when it's correct"
  correct = right_try(none).latest.program
  expect broken_going(none, right_try(none)) is none
  expect broken_going(none, with_try(none, correct.reversed(), none, Moment.epoch())) == rule
  expect broken_going(none, with_try(none, correct, Mistake.spare(0), Moment.epoch())) == rule
}

test "a try is saved with the mistake that it really has" {
  program: List<Text> = ["bag in cup", "fill kettle", "pour", "boil kettle"]
  before: Progress? = each(none, some(wrong_try(none)))
  fair = with_try(before, program, Mistake.too_early(2, "boil kettle"), Moment.epoch())
  expect broken_going(before, fair) is none

  untrue = each(
    Mistake.too_early(1, "boil kettle"),
    Mistake.too_early(2, "bag in cup"),
    Mistake.spare(2),
    Mistake.spare(9),
    Mistake.missing("pour"),
  )

  expect broken_going(before, with_try(before, program, untrue, Moment.epoch()))
    == "a try is saved with the mistake that it really has"
}

const tries_rule = "tries are added one at a time, and never rewritten"

test "the first try is number 1, and happens now" {
  first = wrong_try(none)
  for forged in [
    wrong_try(first, "fill kettle"),
    Progress { ..first, earlier: [first.latest] },
    Progress { latest: Try { ..first.latest, number: 0 } },
    Progress { latest: Try { ..first.latest, at: Moment.epoch() + 1s } },
  ] {
    expect broken_going(none, forged) == tries_rule
  }
}

test "earlier tries can't be dropped, changed or miscounted" {
  work = wrong_try(wrong_try(none), "fill kettle")
  next = wrong_try(work, "boil kettle")
  expect broken_going(work, next) is none

  for forged in [
    Progress { ..work, earlier: [] },
    Progress { ..work, earlier: [Try { ..work.earlier[0], mistake: Mistake.spare(0) }] },
    Progress { ..work, latest: Try { ..work.latest, number: 1 } },
    Progress { ..next, earlier: work.earlier },
    Progress { ..next, earlier: next.earlier.reversed() },
    Progress { ..next, latest: Try { ..next.latest, number: 2 } },
    Progress { ..next, latest: Try { ..next.latest, number: 4 } },
    Progress { ..next, latest: Try { ..next.latest, at: Moment.epoch() + 1s } },
    Progress { ..next, latest: Try { ..work.latest, number: 3 } },  // the same program again
  ] {
    expect broken_going(work, forged) == tries_rule
  }
}

test "the first 99 tries are kept, and after those only the latest" {
  var work = wrong_try(none)
  for number in 2..=102 {
    next = wrong_try(work, if number % 2 == 0 { "fill kettle" } else { "pour" })
    expect broken_going(work, next) is none
    if number == 100 {
      expect broken_going(work, Progress { ..next, earlier: work.earlier }) == tries_rule
    }

    if number == 101 {
      expect broken_going(work, Progress { ..next, earlier: work.tries()[1..].list() })
        == tries_rule
    }

    work = next
  }
}

test "a wrong try earns at most one removal" {
  rule = "a wrong try earns at most one removal"
  work = wrong_try(none)
  helped = with_removal(work, "freeze")
  expect broken_going(work, helped) is none
  expect broken_going(none, helped) == rule
  expect broken_going(each(work, helped), with_removal(helped, "add salt")) == rule
  expect broken_going(work, Progress {
    ..work,
    removals: [Removal { line: "freeze", after_try: 7 }],
  }) == rule
}

test "a server doesn't start on work that's another's, misjudged or short of a needed line" {
  var db = State {}
  db.put_puzzle("tea", tea, solution.tea)
  put_work(edit db, "ann", right_try(with_removal(wrong_try(none))))
  expect db.has_valid_work()

  (key, row) = each(
    (("tea", "bo"), Private("ann", wrong_try(none))),
    (("gone", "bo"), Private("bo", wrong_try(none))),
    (("tea", "bo"), Private("bo", with_removal(wrong_try(none), "pour"))),
    (("tea", "bo"), Private("bo", with_try(none, ["pour"], none, Moment.epoch()))),
  )

  db.work.put(key, row)
  expect not db.has_valid_work()
}
