import server/scenarios { TestClient, anonymous, kill, start }
import ../share/puzzle_form { tea_form }
import ./account { joined, signed_in }
import ./main { play }
import ./people { invited }
import ./practice
import ./support/club { published, saved_form }

fn titles(learner: TestClient) -> List<Text> {
  learner.send(Server.practice.list()).map(card => card.title)
}

test "a learner only sees a puzzle while it's published" with scenarios {
  play(() => {
    (ann, (mo, _)) = (joined("ann"), invited("mo", :mentor))
    id = mo.send(Server.puzzles.add(tea_form()))
    expect titles(ann).is_empty()
    mo.send(Server.puzzles.set_published(id, true))
    expect titles(ann) == ["Tea"]
    mo.send(Server.puzzles.set_published(id, false))
    expect titles(ann).is_empty()
  })
}

test "a learner or a visitor can't read an answer, or change a puzzle" with scenarios {
  play(() => {
    (id, admin) = (published(), signed_in("admin"))
    saved = admin.send(Server.puzzles.get(id))
    renaming = Edit.of(saved.form, PuzzleForm { ..saved.form, title: "Mine" })
    for (caller, kind) in [
      (joined("ann"), calls.CallErrorKind.forbidden),
      (anonymous(), calls.CallErrorKind.signed_out),
    ] {
      expect caller.send(Server.puzzles.get(id)) fails e and e.kind == kind
      expect caller.send(Server.puzzles.add(tea_form())) fails e and e.kind == kind
      expect caller.send(Server.puzzles.update(id, renaming)) fails e and e.kind == kind
      expect caller.send(Server.puzzles.duplicate(id)) fails e and e.kind == kind
      expect caller.send(Server.puzzles.set_published(id, false)) fails e and e.kind == kind
      expect caller.send(Server.puzzles.delete(Seen.of(saved))) fails e and e.kind == kind
    }

    expect admin.send(Server.puzzles.get(id)) == saved
  })
}

test "a puzzle is added once, even if it's sent again after a crash" with scenarios {
  play(() => {
    admin = signed_in("admin")
    same_call = admin.with_header("idempotency-key", "k1")
    id = same_call.send(Server.puzzles.add(tea_form()))
    kill()
    start([])
    expect same_call.send(Server.puzzles.add(tea_form())) == id
    expect titles(admin) == ["Tea"] and admin.send(Server.puzzles.get(id)).form == tea_form()
  })
}

test "a mentor whose screen is out of date can't overwrite or delete another's work"
    with scenarios {
  play(() => {
    (id, admin, (mo, _)) = (published(), signed_in("admin"), invited("mo", :mentor))
    seen = mo.send(Server.puzzles.get(id))
    no_decoys = PuzzleForm { ..seen.form, decoys: [] }
    _ = admin.send(Server.puzzles.update(id, Edit.of(seen.form, no_decoys)))

    renaming = Edit.of(seen.form, PuzzleForm { ..seen.form, title: "Chai" })
    expect mo.send(Server.puzzles.update(id, renaming)) fails e and e.code == "changed_elsewhere"
    expect mo.send(Server.puzzles.delete(Seen.of(seen))) fails e and e.code == "changed_elsewhere"
    expect mo.send(Server.puzzles.get(id)) == FullPuzzle { ..seen, form: no_decoys }

    mo.send(Server.puzzles.delete(Seen.of(mo.send(Server.puzzles.get(id)))))
    expect admin.send(Server.puzzles.get(id)) fails e and e.kind is :not_found
  })
}

test "a copy has the same answer, and starts hidden" with scenarios {
  play(() => {
    (id, admin) = (published(), signed_in("admin"))
    made = admin.send(Server.puzzles.get(admin.send(Server.puzzles.duplicate(id))))
    expect made.form == PuzzleForm { ..tea_form(), title: "Tea (copy)" } and not made.is_published
  })
}

test "a copy's title says that it's a copy, if there's room" with scenarios {
  play(() => {
    for (size, ending) in [(73, " (copy)"), (74, "")] {
      title = Title.of("é".repeat(size)) else panic("that's short enough")
      id = published(PuzzleForm { ..tea_form(), title })
      expect saved_form(signed_in("admin").send(Server.puzzles.duplicate(id))).title
        == "{title}{ending}"
    }
  })
}

test "only a mentor can add the samples, and only once" with scenarios {
  play(() => {
    (ann, admin) = (joined("ann"), signed_in("admin"))
    expect ann.send(Server.puzzles.add_samples()) fails e and e.kind is :forbidden
    admin.send(Server.puzzles.add_samples())
    expect admin.send(Server.puzzles.add_samples()) fails e and e.kind is :invalid
    expect titles(ann).size == 7 and titles(ann)[0] == "A cup of tea"
  })
}
