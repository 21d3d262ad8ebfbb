// A club uses clues, through the server and the page.
import calls { Edit, Seen }
import tasks
import test_tabs { BrowserTab, css, open_tab }
import server/scenarios { anonymous, becomes_true, kill, start, TestClient, wait }
import ../share/puzzle_form { Clue, PuzzleForm }
import ./access { ClueOffer }
import ./account { joined, sign_in_by_form, signed_in }
import ./main { play }
import ./practice { Board }
import ./progress { Standing }
import ./puzzles
import ./results
import ./support/club {
  ask_for_clue, ask_for_removal, board_of, check_each, kettle_clue, kettle_form, kettle_lines,
  published, saved_form,
}
import ./support/screens { marked_numbers, pick, program, table_column }

with scenarios, test_tabs

const other_clue: Clue = "An empty kettle can't boil."
const boiled_early: List<Text> = ["boil", "fill", "pour"]

fn change_clue(id: Str, clue: Clue) {
  shown = saved_form(id)
  change = Edit.of(shown, PuzzleForm { ..shown, clue })
  expect signed_in("admin").send(Server.puzzles.update(id, change)) == saved_form(id)
}

// A new learner, who has had one wrong try.
fn stuck(name: Str, id: Str) -> TestClient {
  learner = joined(name)
  check_each(learner, id, [boiled_early])
  learner
}

fn clues_on(tab: BrowserTab) -> List<Text> { tab.texts(css(".clue-text")) }

fn shows_only(tab: BrowserTab, clue: Text) -> Bool {
  clues_on(tab) == [clue] and not tab.is_visible("Show the clue")
}

fn shows_only_button(tab: BrowserTab) -> Bool {
  clues_on(tab).is_empty() and tab.is_visible("Show the clue")
}

fn shows_neither(tab: BrowserTab) -> Bool {
  clues_on(tab).is_empty() and not tab.is_visible("Show the clue")
}

// ## Writing it

test "a mentor writes a clue with a new puzzle, and its answer shows it" {
  play(() => {
    tab = signed_in("admin").open_tab("/puzzles/new")
    tab.type("Title", "Kettle")
    tab.type("What should the program do?", "Pour some hot water.")
    tab.type("Clue", kettle_clue)
    for at, line in kettle_form().lines { tab.type("Line {at + 1}", line.text) }
    for at, decoy in kettle_form().decoys {
      tab.click("Add a decoy")
      tab.type("Decoy {at + 1}", decoy.text)
    }

    tab.click("Save")
    expect clues_on(tab) == [kettle_clue]
    expect saved_form(signed_in("admin").send(Server.results.overview())[0].id) == kettle_form()
  })
}

test "a clue of 300 characters is saved, a longer one is refused, and a blank one is none" {
  play(() => {
    id = published(kettle_form())
    if each(false, true) { check_each(joined("ann"), id, [boiled_early]) }
    tab = signed_in("admin").open_tab("/puzzles/{id}/edit")
    expect tab.value("Clue") == kettle_clue
    tab.type("Clue", "é".repeat(301))
    tab.click("Save")
    expect tab.is_visible("Keep the clue to 300 characters or fewer.")
    expect saved_form(id) == kettle_form()

    tab.type("Clue", "é".repeat(300))
    tab.click("Save")
    expect saved_form(id).clue == "é".repeat(300)

    tab.click("Edit")
    tab.type("Clue", "   ")
    tab.click("Save")
    tab.click("Answer")
    expect clues_on(tab).is_empty() and tab.is_visible("There's none.")
    expect saved_form(id) == kettle_form(clue: "")
  })
}

test "a blank clue that's sent straight to the server is none too" {
  play(() => {
    blank: Clue = each("   ", "\n\t", "\u{a0}\u{3000}\u{200b}")
    id = published(kettle_form(clue: blank))
    expect saved_form(id).clue == ""
    check_each(joined("ann"), id, [boiled_early])
    for clue in [kettle_clue, blank] { change_clue(id, clue) }
    expect saved_form(id).clue == ""
  })
}

test "a learner or a visitor can't write, change or take away a clue" {
  play(() => {
    (id, ann) = (published(kettle_form()), joined("ann"))
    change = Edit.of(kettle_form(), kettle_form(clue: each(other_clue, "")))
    expect ann.send(Server.puzzles.update(id, change)) fails e and e.kind is :forbidden
    expect anonymous().send(Server.puzzles.update(id, change)) fails e and e.kind is :signed_out
    expect saved_form(id) == kettle_form()
  })
}

test "a mentor whose screen is out of date can't overwrite or delete another's clue" {
  play(() => {
    (id, admin) = (published(kettle_form()), signed_in("admin"))
    seen = admin.send(Server.puzzles.get(id))
    change_clue(id, other_clue)
    renaming = Edit.of(seen.form, PuzzleForm { ..seen.form, title: "Urn" })
    expect admin.send(Server.puzzles.update(id, renaming)) fails e and e.code == "changed_elsewhere"
    expect admin.send(Server.puzzles.delete(Seen.of(seen))) fails e
      and e.code == "changed_elsewhere"
    expect saved_form(id) == kettle_form(clue: other_clue)
  })
}

test "a copy has a clue of its own" {
  play(() => {
    id = published(kettle_form())
    copy_id = signed_in("admin").send(Server.puzzles.duplicate(id))
    change_clue(id, "")
    expect saved_form(copy_id).clue == kettle_clue
  })
}

// ## Asking for it

test "asking, once or twice, changes nothing on her board but the clue" {
  play(() => {
    id = published(kettle_form())
    ann = stuck("ann", id)
    before = board_of(ann, id)
    expect before.clue is :ready and before.help is :ready
    for _ in 0..2 {
      ask_for_clue(ann, id)
      expect board_of(ann, id)
        == Board { ..before, clue: :shown(kettle_clue), has_asked_for_clue: true }
    }
  })
}

test "the clue is refused before a try, while the puzzle is hidden, and if there's none" {
  play(() => {
    (id, plain_id, admin) =
      (published(kettle_form()), published(kettle_form(clue: "")), signed_in("admin"))
    bo = joined("bo")
    for untried in [id, plain_id] {
      expect ask_for_clue(bo, untried) fails e and e.message.starts_with("Have a try first.")
      check_each(bo, untried, [boiled_early])
    }

    expect ask_for_clue(bo, plain_id) fails e and e.message == "This puzzle has no clue."
    expect board_of(bo, plain_id).clue is :no_clue
    expect ask_for_clue(anonymous(), id) fails e and e.kind is :signed_out

    admin.send(Server.puzzles.set_published(id, false))
    expect ask_for_clue(bo, id) fails e and e.kind is :not_found
    admin.send(Server.puzzles.set_published(id, true))
    expect board_of(bo, id).clue is :ready

    // A request that was refused isn't help.
    for tried in [id, plain_id] {
      check_each(bo, tried, [kettle_lines])
      expect board_of(bo, tried).standing is :unaided
    }
  })
}

test "a puzzle that's finished after asking isn't unaided, even if the clue has gone" {
  play(() => {
    id = published(kettle_form())
    ann = stuck("ann", id)
    ask_for_clue(ann, id)
    if each(false, true) { change_clue(id, "") }
    check_each(ann, id, [kettle_lines])
    expect board_of(ann, id).standing is :helped
    tally = signed_in("admin").send(Server.results.of_puzzle(id)).tally
    expect tally.unaided == 0 and tally.helped == 1
  })
}

test "asking once she has solved it, or as a mentor, isn't help" {
  play(() => {
    (id, admin) = (published(kettle_form()), signed_in("admin"))
    ann = stuck("ann", id)
    check_each(ann, id, [kettle_lines])
    for caller in [ann, admin] {
      ask_for_clue(caller, id)
      expect board_of(caller, id).clue == ClueOffer.shown(kettle_clue)
    }

    expect board_of(ann, id).standing is :unaided and board_of(admin, id).standing is :untried
  })
}

test "asking while she solves it and a mentor takes the clue away gives a true result" {
  play(() => {
    (id, admin) = (published(kettle_form()), signed_in("admin"))
    ann = stuck("ann", id)
    taking_away = Edit.of(kettle_form(), kettle_form(clue: ""))
    simulate(only: [], () => {
      is_done = tasks.map_index(4, i => match i {
        0 => ann.post_call(Server.practice.check(id, kettle_lines)).status() == 200
        1 => admin.post_call(Server.puzzles.update(id, taking_away)).status() == 200
        2 => ann.post_call(Server.practice.remove_decoy(id)).status() == 200
        else => ann.post_call(Server.practice.show_clue(id)).status() == 200
      })

      board = board_of(ann, id)
      expect is_done[0] and is_done[1] and board.tries == 2 and board.clue is :no_clue
      expect board.removed.size == Int(is_done[2]) and (is_done[3] or not board.has_asked_for_clue)
      has_had_help = is_done[2] or board.has_asked_for_clue
      expect board.standing == if has_had_help { Standing.helped } else { :unaided }
    })
  })
}

test "a program gets the same verdict with no clue, with one, and once it's shown" {
  play(() => {
    (plain_id, id) = (published(kettle_form(clue: "")), published(kettle_form()))
    lines = kettle_lines + ["stir"]
    (ann, bo) = (stuck("ann", id), joined("bo"))
    ask_for_clue(ann, id)
    var programs = List<List<Text>>()
    for first in lines {
      for second in lines {
        programs.push([first, second])
        for third in lines { programs.push([first, second, third]) }
      }
    }

    programs.retain(it => Set.of(it).size == it.size and it != kettle_lines)
    for tried in programs + [kettle_lines] {
      check_each(bo, plain_id, [tried])
      for learner in [ann, bo] {
        check_each(learner, id, [tried])
        expect board_of(learner, id).latest == board_of(bo, plain_id).latest
      }
    }
  })
}

// ## Reading it

test "a learner asks for the clue after a wrong try, and can still have a decoy removed" {
  play(() => {
    tab = joined("ann").open_tab("/puzzles/{published(kettle_form())}")
    expect shows_neither(tab)
    pick(tab, boiled_early)
    tab.click("Check my program")
    expect marked_numbers(tab) == ["1"] and shows_only_button(tab)

    tab.click("Show the clue")
    expect tab.has_text(css("dialog"), "the puzzle will count as solved with help.")
    tab.click("Keep trying")
    expect shows_only_button(tab)
    tab.click("Show the clue")
    tab.click("Show it")
    expect shows_only(tab, kettle_clue) and tab.is_focused(css(".clue"))
    expect tab.is_visible("1 try") and program(tab) == boiled_early
    expect marked_numbers(tab) == ["1"] and tab.count(css(".tile")) == 4

    tab.click("Remove a decoy")
    expect tab.texts(css(".removed .line")) == ["pour"] and tab.is_visible("1 try")
    tab.click("Move down line 1, boil")
    tab.click("Check my program")
    expect tab.is_visible("Solved with help") and shows_only(tab, kettle_clue)
    expect tab.is_visible("It took 2 tries, with the clue shown and 1 decoy removed.")
  })
}

test "asking keeps a program that she hasn't checked, whatever the network does" {
  play(() => {
    id = published(kettle_form())
    tab = stuck("ann", id).open_tab("/puzzles/{id}")
    tab.click("Move down line 1, boil")
    tab.click("Show the clue")
    tab.set_network(each(:lost_request(1), :lost_reply(1), :repeat(5s)))
    tab.click("Show it")
    wait(45s)
    expect shows_only(tab, kettle_clue) and program(tab) == kettle_lines
    tab.click("Check my program")
    expect tab.is_visible("It took 2 tries, with the clue shown.")
  })
}

test "a learner who has had a decoy removed isn't warned again" {
  play(() => {
    id = published(kettle_form())
    ann = stuck("ann", id)
    ask_for_removal(ann, id)
    tab = ann.open_tab("/puzzles/{id}")
    tab.click("Show the clue")
    expect shows_only(tab, kettle_clue)
  })
}

test "the clue stays for the learner who asked, in the mentor's latest words" {
  play(() => {
    id = published(kettle_form())
    (ann, bo) = (stuck("ann", id), stuck("bo", id))
    ask_for_clue(ann, id)
    kill()
    start([])
    anns = open_tab("/puzzles/{id}", browser: "phone")
    sign_in_by_form(anns, "ann", "a-password")
    bos = bo.open_tab("/puzzles/{id}")
    expect shows_only(anns, kettle_clue) and shows_only_button(bos)

    change_clue(id, other_clue)
    wait(15s)
    expect shows_only(anns, other_clue) and shows_only_button(bos)
    copy_id = signed_in("admin").send(Server.puzzles.duplicate(id))

    change_clue(id, "")
    wait(15s)
    expect shows_neither(anns) and shows_neither(bos) and saved_form(copy_id).clue == other_clue

    change_clue(id, kettle_clue)
    wait(15s)
    expect shows_only(anns, kettle_clue) and shows_only_button(bos)
  })
}

test "a puzzle with no clue has no button, until a mentor writes one" {
  play(() => {
    id = published(kettle_form(clue: ""))
    tab = stuck("ann", id).open_tab("/puzzles/{id}")
    expect shows_neither(tab) and shows_neither(signed_in("admin").open_tab("/puzzles/{id}"))
    change_clue(id, kettle_clue)
    expect becomes_true(15s, () => shows_only_button(tab))
  })
}

test "a clue of spaces and a direction mark is offered, but one of spaces alone isn't" {
  play(() => {
    id = published(kettle_form())
    (clue, is_offered) = each(("  \u{200e} ", true), ("    ", false))
    editor = signed_in("admin").open_tab("/puzzles/{id}/edit")
    editor.type("Clue", clue)
    editor.click("Save")
    tab = stuck("ann", id).open_tab("/puzzles/{id}")
    expect if is_offered { shows_only_button(tab) } else { shows_neither(tab) }
  })
}

test "a learner who solves it at her first try sees the clue, and is unaided" {
  play(() => {
    tab = joined("cy").open_tab("/puzzles/{published(kettle_form())}")
    pick(tab, kettle_lines)
    tab.click("Check my program")
    expect tab.texts(css(".listing .line")) == kettle_lines and shows_only(tab, kettle_clue)
    expect tab.is_visible("You solved it unaided!")
      and tab.is_visible("You got it on your first try.")
    tab.click("Practice again")
    expect shows_only(tab, kettle_clue) and tab.is_visible("Solved unaided")
  })
}

test "a mentor shows the clue before checking anything, even if the puzzle is hidden" {
  play(() => {
    (id, admin) = (published(kettle_form()), signed_in("admin"))
    admin.send(Server.puzzles.set_published(id, each(true, false)))
    tab = admin.open_tab("/puzzles/{id}/results")
    tab.click("Try it")
    expect shows_only_button(tab)
    tab.click("Show the clue")
    expect shows_only(tab, kettle_clue) and tab.is_focused(css(".clue"))
    expect not admin.send(Server.puzzles.get(id)).has_been_tried
  })
}

test "the longest clue fits a phone, though it has no spaces" {
  play(() => {
    id = published(kettle_form(clue: "W".repeat(300)))
    ann = stuck("ann", id)
    ask_for_clue(ann, id)
    if each(false, true) { check_each(ann, id, [kettle_lines]) }
    tab = ann.open_tab("/puzzles/{id}")
    tab.resize(375, 667)
    expect shows_only(tab, "W".repeat(300)) and not tab.overflows_horizontally(css("html"))
  })
}

// ## What mentors see

test "mentors see who asked for the clue, and after which try" {
  play(() => {
    id = published(kettle_form())
    (ann, bo, cy) = (stuck("ann", id), stuck("bo", id), stuck("cy", id))
    ask_for_clue(ann, id)
    ask_for_removal(ann, id)
    ask_for_clue(bo, id)
    check_each(bo, id, [["boil", "pour"]])
    ask_for_clue(bo, id)
    for learner in [ann, bo, cy] { check_each(learner, id, [kettle_lines]) }

    tab = signed_in("admin").open_tab("/puzzles/{id}/results")
    expect tab.texts(css(".figures dd")) == ["1", "2", "0", "0"]
    expect table_column(tab, 1) == ["cy", "ann", "bo"]
    expect table_column(tab, 4) == ["0", "1 + clue", "Clue"]
    tab.click("Help used")
    expect table_column(tab, 4)[1] == "Clue"
    tab.click("See bo's tries")
    expect tab.texts(css(".attempt p"))
      == ["Placed boil before fill", "Asked for the clue", "Left out fill", "Correct"]
  })
}

test "mentors see that she asked, even after a try that wasn't kept" {
  set_time_limit(3m)
  play(() => {
    (id, ann) = (published(kettle_form()), joined("ann"))
    asked_after = each(99, 100, 101)
    for number in 1..=101 {
      check_each(ann, id, [[kettle_lines[number % 3]]])
      if number == asked_after { ask_for_clue(ann, id) }
    }

    tab = signed_in("admin").open_tab("/puzzles/{id}/results")
    tab.click("See ann's tries")
    expect tab.texts(css(".attempt:has(.primary) h3"))
      == [if asked_after == 100 { Text("1 more try, not kept") } else { "Try {asked_after}" }]
  })
}
