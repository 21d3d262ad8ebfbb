import server/scenarios { anonymous }
import ./account { joined, signed_in }
import ./main { play }
import ./people { invited }
import ./support/club { busy_club, check_each, correct, published, salted }

test "a mentor sees who solved each puzzle unaided" with scenarios {
  play(() => {
    (id, admin) = (busy_club(), signed_in("admin"))
    expect admin.send(Server.results.overview()).map(it => it.tally)
      == [Tally { unaided: 2, helped: 1, trying: 1 }, Tally { unaided: 1, helped: 0, trying: 0 }]
    learners = admin.send(Server.results.of_puzzle(id)).learners
    expect learners.map(it => "{it.name} {it.standing.name} {it.tries} {it.decoys_removed}")
      == ["ann unaided 2 0", "bo helped 3 1", "cy trying 4 0", "di untried 0 0", "eve unaided 1 0"]
    tries = admin.send(Server.results.history(id, learners[1].id)).tries
    expect tries.map(it => it.removed) == [["add salt"], [], []]
  })
}

test "someone who has left is only listed where she tried" with scenarios {
  play(() => {
    (id, admin, (ann, ann_id), (_, bo_id)) =
      (published(), signed_in("admin"), invited("ann"), invited("bo"))
    check_each(ann, id, [correct])
    for leaver in [ann_id, bo_id] { admin.send(Server.people.set_disabled(leaver, true)) }
    admin.send(Server.people.invite("cy", "cy@example.com", :learner))
    expect admin.send(Server.results.of_puzzle(id)).learners.map(it => it.name) == ["ann"]
  })
}

test "a learner or a visitor can't see anyone's results" with scenarios {
  play(() => {
    (id, (ann, ann_id)) = (published(), invited("ann"))
    check_each(ann, id, [salted])
    for (caller, kind) in [
      (ann, calls.CallErrorKind.forbidden),
      (anonymous(), calls.CallErrorKind.signed_out),
    ] {
      expect caller.send(Server.results.overview()) fails e and e.kind == kind
      expect caller.send(Server.results.by_learner()) fails e and e.kind == kind
      expect caller.send(Server.results.of_puzzle(id)) fails e and e.kind == kind
      expect caller.send(Server.results.history(id, ann_id)) fails e and e.kind == kind
    }
  })
}
