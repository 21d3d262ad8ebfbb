// These tests break each rule in `State.rules` on purpose. The mutations never do, so nothing else
// would notice if a rule were weakened or removed.

const tea = Puzzle { title: "Tea", task: "Make tea." }

// Returns whether the rules let `user_id` make this edit. Mo is a mentor, and the rest are
// learners.
fn is_allowed(user_id: Str, make_edit: fn(edit State)) -> Bool {
  var before = State {}
  before.puzzles.insert("tea", tea)
  role = if user_id == "mo" { Role.mentor } else { Role.learner }
  var after = copy before, tx = saved_state.fake_tx(user_id, Moment.epoch(), role.rank())
  make_edit(edit after)
  saved_state.run_rules(before, after, edit tx)
  tx.broken_rule is none
}

test "only a mentor can set someone else's name" {
  expect is_allowed(each("ann", "mo"), db => db.names.put("ann", "Ann"))
  expect not is_allowed("bo", db => db.names.put("ann", "Ann"))
}

test "only a mentor can change a puzzle" {
  published = Puzzle { ..tea, is_published: true }
  expect is_allowed("mo", db => db.puzzles.put("tea", published))
  expect not is_allowed("ann", db => db.puzzles.put(each("tea", "new"), published))
  expect not is_allowed("ann", db => db.puzzles.remove("tea"))
}
