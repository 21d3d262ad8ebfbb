import calls { Edit, Seen }
import tasks
import test_tabs { open_tab }
import server/scenarios { anonymous, kill, start }
import ../share/puzzle_form { PuzzleForm, tea_form }
import ./account { join_by_form, joined, signed_in }
import ./main { play }
import ./puzzles
import ./support/club {
  ask_for_removal, board_of, check_each, correct, poured_early, published, salted,
}

test "a learner joins a club that has no puzzles, and signs out" with scenarios, test_tabs {
  play(() => {
    tab = open_tab("/")
    join_by_form(tab, "ann")
    expect tab.is_visible("No puzzles yet") and not tab.is_visible("People")
    open_tab("/").click("Sign out")
    expect tab.is_visible("Sign in") and not tab.is_visible("No puzzles yet")
  })
}

test "a wrong try gets a hint, and the puzzle can still be solved unaided" with scenarios {
  play(() => {
    (id, ann, bo) = (published(), joined("ann"), joined("bo"))
    check_each(ann, id, [poured_early, poured_early])
    expect board_of(ann, id).latest?.hint == Hint.misplaced(2) and board_of(ann, id).tries == 1
    check_each(ann, id, [correct])
    expect board_of(ann, id).standing is :unaided and board_of(ann, id).tries == 2
    expect board_of(bo, id).standing is :untried and board_of(bo, id).latest is none
  })
}

test "each wrong try earns one removal, until only needed lines are left" with scenarios {
  play(() => {
    (id, ann) = (published(), joined("ann"))
    expect ask_for_removal(ann, id) fails e and e.message.starts_with("Have a try first.")
    check_each(ann, id, [salted])
    ask_for_removal(ann, id)
    expect board_of(ann, id).removed == ["add salt"] and board_of(ann, id).help is :after_next_try
    expect ask_for_removal(ann, id) fails e and e.message.contains("Have another try")
    expect check_each(ann, id, [["add salt"]]) fails e and e.message.contains("no longer in")

    check_each(ann, id, [poured_early])
    ask_for_removal(ann, id)
    check_each(ann, id, [["pour"]])
    expect board_of(ann, id).help is :no_decoys_left
    expect ask_for_removal(ann, id) fails e and e.message.starts_with("There are no decoys left.")
    expect board_of(ann, id).pile.stacks.map(stack => stack.line).sorted() == correct.sorted()
  })
}

test "help still counts after a restart, hiding the puzzle or solving it again" with scenarios {
  play(() => {
    (id, ann, admin) = (published(), joined("ann"), signed_in("admin"))
    check_each(ann, id, [salted])
    ask_for_removal(ann, id)
    kill()
    start([])
    admin.send(Server.puzzles.set_published(id, false))
    expect check_each(ann, id, [correct]) fails e and e.kind is :not_found
    expect board_of(ann, id) fails e and e.kind is :not_found
    admin.send(Server.puzzles.set_published(id, true))

    check_each(ann, id, [correct])
    expect check_each(ann, id, [correct]) fails e and e.message.contains("already solved")
    expect ann.send(Server.practice.try_out(id, correct)).hint is none
    expect board_of(ann, id).standing is :helped
  })
}

test "asking for help in two tabs while solving in a third gives a true result" with scenarios {
  play(() => {
    (id, ann) = (published(), joined("ann"))
    check_each(ann, id, [salted])
    simulate(only: [], () => {
      (asking, solving) = (Server.practice.remove_decoy(id), Server.practice.check(id, correct))
      replies =
        tasks.map_index(3, i => ann.post_call(if i == 1 { copy solving } else { copy asking }))
      removals = replies.count(reply => reply.status() == 200) - 1
      expect replies[1].status() == 200 and removals <= 1
      expect board_of(ann, id).removed.size == removals
      expect board_of(ann, id).standing == if removals == 0 { Standing.unaided } else { :helped }
    })
  })
}

test "a check that isn't saved is only for mentors, and those who have finished" with scenarios {
  play(() => {
    (id, ann, admin) = (published(), joined("ann"), signed_in("admin"))
    trying = Server.practice.try_out(id, poured_early)
    check_each(ann, id, [salted])
    expect ann.send(trying) fails e and e.kind is :forbidden
    expect anonymous().send(trying) fails e and e.kind is :signed_out
    expect admin.send(trying).hint == Hint.misplaced(2)
    expect admin.send(Server.practice.try_out(id, ["dance"])) fails e and e.kind is :invalid
    expect check_each(admin, id, [correct]) fails e and e.kind is :forbidden
    expect board_of(admin, id).standing is :untried
  })
}

test "a program that the pile can't make is refused, and isn't a try" with scenarios {
  play(() => {
    (id, ann) = (published(), joined("ann"))
    programs: List<List<Text>> = [[], ["dance"], ["pour", "pour"], List.filled(5000, Text("pour"))]
    for program in programs {
      expect check_each(ann, id, [program]) fails e and e.kind is :invalid
    }

    expect board_of(ann, id).tries == 0
  })
}

test "once a puzzle has been tried, only its wording can change" with scenarios {
  play(() => {
    (id, ann, admin) = (published(), joined("ann"), signed_in("admin"))
    seen = admin.send(Server.puzzles.get(id))
    check_each(ann, id, [salted])
    no_decoys = Edit.of(seen.form, PuzzleForm { ..seen.form, decoys: [] })
    expect admin.send(Server.puzzles.update(id, no_decoys)) fails e
      and e.message.contains("Make a copy")
    expect admin.send(Server.puzzles.delete(Seen.of(seen))) fails e
      and e.message.contains("Hide it")
    _ = admin.send(Server.puzzles.update(id, Edit.of(seen.form, PuzzleForm {
      ..seen.form,
      title: "Chai",
    })))

    expect board_of(ann, id).title == "Chai" and board_of(ann, id).tries == 1
  })
}

test "a tried puzzle can be renamed, even if a line was pasted with a hidden space" with scenarios {
  play(() => {
    var pasted = tea_form()
    pasted.lines[0].text = "fill cafetie\u{200b}\u{300}re"
    (id, ann, admin) = (published(pasted), joined("ann"), signed_in("admin"))
    check_each(ann, id, [["pour"]])
    shown = admin.send(Server.puzzles.get(id)).form
    _ = admin.send(Server.puzzles.update(id, Edit.of(shown, PuzzleForm { ..shown, title: "Chai" })))
    expect board_of(ann, id).title == "Chai"
  })
}

test "lines that look the same are interchangeable, though one was pasted with a hidden mark"
    with scenarios {
  play(() => {
    var pasted = tea_form()
    pasted.decoys[0].text = "pour\u{200e}"
    (id, ann) = (published(pasted), joined("ann"))
    pours = board_of(ann, id).pile.stacks.filter(stack => stack.line.starts_with("pour"))
    expect pours.map(stack => (stack.line, stack.copies)) == [("pour", 2)]
  })
}
