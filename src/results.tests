import server/scenarios { anonymous }
import ./account { joined, signed_in }
import ./main { play }
import ./people { invited }
import ./practice { ask_for_help, check_each, correct, poured_early, salted }
import ./puzzles { published }

// Publishes two puzzles, and returns the first one's id. On that one, Ann and Eve are unaided, Bo
// had help, Cy is stuck, and Di hasn't started. Di has solved the other.
pub fn busy_club() -> Text {
  (id, other_id) = (published(), published())
  check_each(joined("ann"), id, [poured_early, correct])
  bo = joined("bo")
  check_each(bo, id, [salted])
  ask_for_help(bo, id)
  check_each(bo, id, [poured_early, correct])
  check_each(joined("cy"), id, [["freeze"], poured_early, ["bag in cup", "freeze"], ["pour"]])
  check_each(joined("di"), other_id, [correct])
  check_each(joined("eve"), id, [correct])
  id
}

test "a mentor sees who solved each puzzle unaided" with scenarios {
  play(() => {
    (id, admin) = (busy_club(), signed_in("admin"))
    expect admin.send(Server.results.overview()).map(it => it.tally)
      == [Tally { unaided: 2, helped: 1, trying: 1 }, Tally { unaided: 1, helped: 0, trying: 0 }]
    learners = admin.send(Server.results.of_puzzle(id)).learners
    expect learners.map(it => "{it.name} {it.standing.name} {it.tries} {it.decoys_removed}")
      == ["ann unaided 2 0", "bo helped 3 1", "cy trying 4 0", "di untried 0 0", "eve unaided 1 0"]
    tries = admin.send(Server.results.history(id, learners[1].id)).tries
    expect tries.map(it => it.removed) == [["add salt"], [], []]
  })
}

test "someone who has left is only listed where she tried" with scenarios {
  play(() => {
    (id, admin, (ann, ann_id), (_, bo_id)) =
      (published(), signed_in("admin"), invited("ann"), invited("bo"))
    check_each(ann, id, [correct])
    for leaver in [ann_id, bo_id] { admin.send(Server.people.set_disabled(leaver, true)) }
    admin.send(Server.people.invite("cy", "cy@example.com", :learner))
    expect admin.send(Server.results.of_puzzle(id)).learners.map(it => it.name) == ["ann"]
  })
}

test "a learner or a visitor can't see anyone's results" with scenarios {
  play(() => {
    (id, (ann, ann_id)) = (published(), invited("ann"))
    check_each(ann, id, [salted])
    for (caller, kind) in [
      (ann, calls.CallErrorKind.forbidden),
      (anonymous(), calls.CallErrorKind.signed_out),
    ] {
      expect caller.send(Server.results.overview()) fails e and e.kind == kind
      expect caller.send(Server.results.by_learner()) fails e and e.kind == kind
      expect caller.send(Server.results.of_puzzle(id)) fails e and e.kind == kind
      expect caller.send(Server.results.history(id, ann_id)) fails e and e.kind == kind
    }
  })
}
