// These tests break each rule in `State.rules` on purpose. The mutations never do, so nothing else
// would notice if a rule were weakened or removed.
import ../share/solution
import ./progress { right_try, with_help, with_try, wrong_try }
import ./feedback

const tea = Puzzle { title: "Tea", task: "Make tea." }

// Returns whether the rules let `user_id` make this edit. Mo is a mentor, and the rest are
// learners. `anns_work` is what Ann has done on the one puzzle.
fn is_allowed(user_id: Str, anns_work: Progress? = none, make_edit: fn(edit State)) -> Bool {
  var before = State {}
  before.put_puzzle("tea", tea, solution.tea)
  if anns_work is some(work) { put_work(edit before, "ann", work) }
  role = if user_id == "mo" { Role.mentor } else { Role.learner }
  var after = copy before, tx = saved_state.fake_tx(user_id, Moment.epoch(), role.rank())
  make_edit(edit after)
  saved_state.run_rules(before, after, edit tx)
  tx.broken_rule is none
}

fn put_work(edit db: State, learner_id: Str, work: Progress) {
  db.work.put(("tea", learner_id), Private(learner_id, work))
}

// Whether Ann may change her own work from one to the other.
fn may_go(from: Progress?, to: Progress) -> Bool {
  is_allowed("ann", from, db => put_work(edit db, "ann", to))
}

test "only a mentor can set someone else's name" {
  expect is_allowed(each("ann", "mo"), db => db.names.put("ann", "Ann"))
  expect not is_allowed("bo", db => db.names.put("ann", "Ann"))
}

test "only a mentor can change a puzzle" {
  published = Puzzle { ..tea, is_published: true }
  expect is_allowed("mo", db => db.puzzles.put("tea", published))
  expect not is_allowed("ann", db => db.puzzles.put("tea", published))
  expect not is_allowed("ann", db => db.put_puzzle("new", tea, solution.tea))

  no_decoys = Solution { ..solution.tea, decoys: [] }
  expect is_allowed("mo", db => db.put_puzzle("tea", tea, no_decoys))
  expect not is_allowed("ann", db => db.put_puzzle("tea", tea, no_decoys))
}

test "a puzzle and its answer are saved together" {
  expect not is_allowed("mo", db => db.puzzles.put("new", tea))
  expect not is_allowed("mo", db => db.answers.remove("tea"))
}

test "a puzzle that has been tried keeps its answer" {
  no_decoys = Solution { ..solution.tea, decoys: [] }
  renamed = Puzzle { ..tea, title: "Chai" }
  expect is_allowed("mo", wrong_try(none), db => db.put_puzzle("tea", renamed, solution.tea))
  expect not is_allowed("mo", wrong_try(none), db => db.put_puzzle("tea", tea, no_decoys))
  expect not is_allowed("mo", wrong_try(none), db => {
    db.puzzles.remove("tea")
    db.answers.remove("tea")
  })
}

test "only a learner can change her work, and none is erased" {
  expect may_go(none, wrong_try(none))
  expect not is_allowed(each("bo", "mo"), db => put_work(edit db, "ann", wrong_try(none)))
  expect not is_allowed("mo", db => put_work(edit db, "mo", wrong_try(none)))
  expect not is_allowed("ann", db => db.work.put(("tea", "ann"), Private("bo", wrong_try(none))))
  expect not is_allowed(each("ann", "mo"), wrong_try(none), db => db.work.remove(("tea", "ann")))
}

test "help is never forgotten, and a result is final" {
  helped = with_help(wrong_try(none))
  expect may_go(helped, right_try(helped))
  expect not may_go(helped, each(wrong_try(none), right_try(wrong_try(none))))
  expect not may_go(right_try(helped), each(right_try(none), wrong_try(right_try(helped))))
  expect not may_go(right_try(none), with_help(right_try(none)))
}

test "help never removes a needed line" {
  helped = with_help(wrong_try(none), "freeze")
  expect may_go(helped, with_help(helped, "add salt"))
  expect not may_go(helped, with_help(helped, each("pour", "freeze")))
}

test "a try solves the puzzle just when it's correct" {
  correct = right_try(none).latest.program
  expect may_go(none, right_try(none))
  expect not may_go(none, with_try(none, correct.reversed(), none, Moment.epoch()))
  expect not may_go(none, with_try(none, correct, feedback.Mistake.spare(0), Moment.epoch()))
}
