// These tests break each rule in `State.rules` on purpose. The mutations never do, so nothing else
// would notice if a rule were weakened or removed.
import ../share/solution

const tea = Puzzle { title: "Tea", task: "Make tea." }

// Returns whether the rules let `user_id` make this edit. Mo is a mentor, and the rest are
// learners.
fn is_allowed(user_id: Str, make_edit: fn(edit State)) -> Bool {
  var before = State {}
  before.put_puzzle("tea", tea, solution.tea)
  role = if user_id == "mo" { Role.mentor } else { Role.learner }
  var after = copy before, tx = saved_state.fake_tx(user_id, Moment.epoch(), role.rank())
  make_edit(edit after)
  saved_state.run_rules(before, after, edit tx)
  tx.broken_rule is none
}

test "only a mentor can set someone else's name" {
  expect is_allowed(each("ann", "mo"), db => db.names.put("ann", "Ann"))
  expect not is_allowed("bo", db => db.names.put("ann", "Ann"))
}

test "only a mentor can change a puzzle" {
  published = Puzzle { ..tea, is_published: true }
  expect is_allowed("mo", db => db.puzzles.put("tea", published))
  expect not is_allowed("ann", db => db.puzzles.put("tea", published))
  expect not is_allowed("ann", db => db.put_puzzle("new", tea, solution.tea))

  no_decoys = Solution { ..solution.tea, decoys: [] }
  expect is_allowed("mo", db => db.put_puzzle("tea", tea, no_decoys))
  expect not is_allowed("ann", db => db.put_puzzle("tea", tea, no_decoys))
}

test "a puzzle and its answer are saved together" {
  expect not is_allowed("mo", db => db.puzzles.put("new", tea))
  expect not is_allowed("mo", db => db.answers.remove("tea"))
}
