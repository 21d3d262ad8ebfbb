import calls { Edit }
import server/access_test { Customer }
import server/scenarios { anonymous, TestClient }
import server/two_worlds
import ../share/puzzle_form { Clue, PuzzleForm, tea_form }
import ../share/solution { lines_at, Solution, Step, two_loops }
import ./account { joined, signed_in }
import ./main { play }
import ./people { invited }
import ./practice
import ./puzzles
import ./support/club {
  ask_for_clue, ask_for_removal, board_of, check_each, correct, published, salted,
}

fn with_clue(clue: Clue) -> PuzzleForm { PuzzleForm { ..tea_form(), clue } }

// Ann plays `scene` on each of two puzzles, and only the routes in `except` may tell them apart.
fn compare(
  one: PuzzleForm,
  other: PuzzleForm,
  except: [Str],
  scene: concurrent fn(TestClient, Str),
) {
  two_worlds.run(play, worlds => {
    (id, admin, ann) = (published(), signed_in("admin"), joined("ann"))
    _ = worlds.secretly_either(
      owner: admin,
      outsiders: [copy ann, anonymous()],
      () => admin.post_call(Server.puzzles.update(id, Edit.of(tea_form(), one))),
      () => admin.post_call(Server.puzzles.update(id, Edit.of(tea_form(), other))),
    )
    scene(ann, id)
  }, except: except)
}

// This fails if a user can see or change what's another's, or use what's only for staff. It finds
// each export by itself. What the app is meant to share is listed here.
test "each route keeps users apart" with scenarios {
  set_time_limit(5m)
  access_test.run(with_two_puzzles, set_up_users, [
    :shared("/_calls/account/join"),
    :shared("/_calls/reset/*"),
    :shared_input("/_calls/practice/*", "id"),  // Every learner has the same puzzles.
    :untested("/_calls/puzzles/add_samples"),   // It needs an empty club, so puzzles.tests has it.
  ])
}

// The test above lets a `:shared` route send anything. This one plays a scene twice, changing only
// a secret, and fails if any route then sends an outsider something different.
test "only staff can tell what a member's email address is" with scenarios {
  set_time_limit(5m)
  two_worlds.run(play, worlds => {
    (admin, (bo, _)) = (signed_in("admin"), invited("bo"))
    _ = worlds.secretly_either(
      owner: admin,
      outsiders: [bo, anonymous()],
      () => admin.post_call(Server.people.invite("Ann", "ann@example.com", :learner)),
      () => admin.post_call(Server.people.invite("Ann", "amy@example.com", :learner)),
    )
  })
}

test "a learner can't tell that a hidden puzzle exists" with scenarios {
  set_time_limit(5m)
  two_worlds.run(play, worlds => {
    (id, admin, ann) = (published(with_clue("Water first.")), signed_in("admin"), joined("ann"))
    check_each(ann, id, [salted])
    ask_for_clue(ann, id)
    _ = worlds.secretly(owner: admin, outsiders: [ann, anonymous()], () => {
      admin.post_call(Server.puzzles.add(with_clue("Pour last.")))
    })
  })
}

// ## The answer
// secrecy.stet proves this of the exports. These tests cover the whole server, with its routes and
// its encoding.

// Compares two puzzles that have the same lines, but different answers. She ends by asking for the
// clue.
fn compare_answers(
  answer: Solution,
  other_answer: Solution,
  except: [Str],
  scene: concurrent fn(TestClient, Str),
) {
  one = PuzzleForm.of(tea_form().title, tea_form().task, answer, clue: "Water first.")
  other = PuzzleForm.of(tea_form().title, tea_form().task, other_answer, clue: "Water first.")
  compare(one, other, except, (ann, id) => {
    scene(ann, id)
    ask_for_clue(ann, id)
  })
}

// Tries and removals that are made up are meant to tell her more, so these scenes choose their own.
const tries_and_removals: [Str] = [
  "POST /_calls/practice/check",
  "POST /_calls/practice/remove_decoy",
]

// Her try gets the same pointer in each. But in one, "pour" is too early, and in the other it's a
// decoy.
test "a learner can't tell what the constraints or the decoys are" with scenarios {
  set_time_limit(5m)
  other_answer = Solution {
    steps: ["add salt", "boil kettle", "freeze", "fill kettle"].map(text => Step { text }),
    decoys: ["bag in cup", "pour"],
  }

  compare_answers(solution.tea, other_answer, tries_and_removals, (ann, id) => check_each(ann, id, [
    correct.reversed(),
  ]))
}

// Only "freeze" is a decoy in both.
test "help and refusals don't tell a learner which decoy is left" with scenarios {
  set_time_limit(5m)
  other_answer = Solution {
    steps: ["add salt", "boil kettle", "bag in cup", "fill kettle"].map(text => Step { text }),
    decoys: ["pour", "freeze"],
  }

  compare_answers(solution.tea, other_answer, tries_and_removals, (ann, id) => {
    expect ask_for_removal(ann, id) fails _
    check_each(ann, id, [["freeze"]])
    ask_for_removal(ann, id)
    expect ask_for_removal(ann, id) fails _
    expect check_each(ann, id, [["freeze"]]) fails _
    expect check_each(ann, id, [["pour", "pour"]]) fails _
    expect check_each(ann, id, [["add salt", "add salt"]]) fails _
    check_each(ann, id, [correct.reversed()])
  })
}

// Both accept the same programs, so no try or removal is let off. A mentor would be told that
// "pour" came before "bag in cup" in one, and before "boil kettle" in the other.
test "no try tells a learner how the mentor wrote the constraints" with scenarios {
  set_time_limit(5m)
  steps = [
    Step { text: "bag in cup" },
    Step { text: "fill kettle" },
    Step { text: "boil kettle", after: [1] },
    Step { text: "pour", after: [0, 1, 2] },
  ]

  compare_answers(solution.tea, Solution { ..solution.tea, steps }, [], (ann, id) => {
    check_each(ann, id, [["boil kettle"], correct.reversed()])
    ask_for_removal(ann, id)
    check_each(ann, id, [["pour"]])
  })
}

// Each try gets the same pointer in both. With blocks, mentors read that the second interrupted
// one.
test "a learner can't tell that there are blocks until a check's outcome differs" with scenarios {
  set_time_limit(5m)
  compare_answers(
    two_loops,
    Solution { ..two_loops, blocks: [] },
    tries_and_removals,
    (ann, id) => {
      for numbers in [[1, 2, 4, 5, 3], [1, 5, 2, 3, 4, 6], [4, 5, 6, 1, 2, 3]] {
        check_each(ann, id, [lines_at(two_loops, numbers)])
        _ = board_of(ann, id)
        expect ask_for_removal(ann, id) fails _
      }
    },
  )
}

test "a learner can't tell what another has tried, or whether she had help" with scenarios {
  set_time_limit(5m)
  two_worlds.run(play, worlds => {
    (id, ann, bo) = (published(with_clue("Water first.")), joined("ann"), joined("bo"))
    check_each(bo, id, [salted])
    _ = worlds.secretly(owner: ann, outsiders: [bo, anonymous()], () => {
      check_each(ann, id, [salted])
      ask_for_removal(ann, id)
      ask_for_clue(ann, id)
      ann.post_call(Server.practice.check(id, correct))
    })
  })
}

// ## The clue

test "a learner can't tell whether there's a clue before her first try" with scenarios {
  set_time_limit(5m)
  compare(with_clue("Water first."), with_clue(""), ["POST /_calls/practice/check"], (ann, id) => {
    expect ask_for_clue(ann, id) fails _
  })
}

test "a learner who is stuck can't tell what the clue says until she asks" with scenarios {
  set_time_limit(5m)
  asking_or_solving: [Str] = ["POST /_calls/practice/show_clue", "POST /_calls/practice/check"]
  compare(with_clue("Water first."), with_clue("Pour last."), asking_or_solving, (ann, id) => {
    check_each(ann, id, [salted])
    ask_for_removal(ann, id)
    check_each(ann, id, [correct.reversed()])
  })
}

// List what a lower role may use after `except`, so that a route that's added later is refused too.
const only_for_admins = """
  /_calls/people/* except /_calls/people/list /_calls/people/invite /_calls/people/withdraw
  /_calls/people/set_disabled
  """

fn with_two_puzzles(scene: fn()) {
  play(() => {
    _ = (published(), published(with_clue("Water first.")))
    scene()
  })
}

// This is called for each of two users, on one server. If the test can't make an export work, it
// prints a line to add here, and a release waits for that.
fn set_up_users(name: Str) -> Customer {
  (user, signed_out, admin) = (joined(name), joined("old-{name}"), signed_in("admin"))
  expect signed_out.post("/_calls/sign_out", "").status() == 204
  ((clerk, _), (leaver, leaver_id)) =
    (invited("clerk-{name}", :mentor), invited("left-{name}", :mentor))
  _ = admin.send(Server.puzzles.add(PuzzleForm { ..tea_form(), title: "Hidden" }))
  ids = user.send(Server.practice.list()).map(card => card.id)
  (solved_id, unsolved_id) = (ids[0], ids[1])
  check_each(user, solved_id, [correct])
  _ = user.send(Server.practice.try_out(solved_id, correct))
  check_each(user, unsolved_id, [salted])
  Customer {
    people: [user],
    staff: [copy admin, copy clerk],  // They may see every user's data.
    staff_only: ["/_calls/people/*", "/_calls/puzzles/*", "/_calls/results/*"],
    refused: [(signed_out, "/_calls/account/me"), (clerk, only_for_admins)],
    leavers: [(leaver, admin.new_call(Server.people.set_disabled(leaver_id, true)))],
  }
}
