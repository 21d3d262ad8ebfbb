// A mentor looks after the club's puzzles through the page.
import calls { Edit }
import test_tabs { css, open_tab }
import server/scenarios { becomes_true, wait }
import ../share/puzzle_form { PuzzleForm, tea_form }
import ../share/solution { two_claps }
import ./account { join_by_form, joined, signed_in }
import ./main { play }
import ./practice
import ./puzzles
import ./support/club {
  ask_for_clue, ask_for_removal, busy_club, check_each, correct, kettle_form, kettle_lines,
  poured_early, published, published_chain, salted,
}
import ./support/screens { marked_numbers, pick, pointed_out, program, table_column }

with scenarios, test_tabs

test "the example in README.md goes as it says" {
  play(() => {
    (mentor, ann) = (signed_in("admin").open_tab("/"), open_tab("/", browser: "private"))
    mentor.click("Add the sample puzzles")
    join_by_form(ann, "Ann")
    ann.click("A cup of tea")
    pick(ann, [
      "boil the kettle", "fill the kettle with water", "put a tea bag in the cup",
      "pour the water into the cup", "take the tea bag out",
    ])
    ann.click("Check my program")
    expect marked_numbers(ann) == ["1"]
    expect ann.has_text(css("main"), "Not yet. “boil the kettle” doesn't fit at line 1.")
    ann.click("Move down line 1, boil the kettle")
    ann.click("Check my program")
    expect ann.is_visible("You solved it unaided!")

    mentor.click("A cup of tea")
    expect [1, 2, 3].map(it => table_column(mentor, it)) == [["Ann"], ["Solved unaided"], ["2"]]
    expect mentor.texts(css(".mistakes p"))
      == ["Placed boil the kettle before fill the kettle with water"]
    mentor.click("See Ann's tries")
    expect mentor.texts(css(".attempt h3")) == ["Try 1", "Try 2"]
  })
}

test "the list counts each puzzle's results" {
  play(() => {
    _ = busy_club()
    tab = signed_in("admin").open_tab("/")
    expect table_column(tab, 3) == ["2", "1"]
    expect table_column(tab, 4) == ["1", "0"] and table_column(tab, 5) == ["1", "0"]
    expect tab.count(css("tbody tr:first-child .tally span")) == 3
    for (standing, count) in [("unaided", 2), ("helped", 1), ("trying", 1)] {
      style = tab.attribute(css("tbody tr:first-child .tally .is-{standing}"), "style")
      expect style?.contains("flex-grow: {count}") == true
    }
  })
}

test "a puzzle's screen says who was unaided, and ranks the mistakes" {
  play(() => {
    tab = signed_in("admin").open_tab("/puzzles/{busy_club()}/results")
    expect tab.texts(css(".figures dt"))
      == ["Solved unaided", "Solved with help", "Still trying", "Not started"]
    expect tab.texts(css(".figures dd")) == ["2", "1", "1", "1"]
    expect table_column(tab, 1) == ["ann", "eve", "bo", "cy", "di"]
    expect table_column(tab, 2)
      == ["Solved unaided", "Solved unaided", "Solved with help", "Still trying", "Not started"]
    expect table_column(tab, 3) == ["2", "1", "3", "4", "0"]
    expect table_column(tab, 4) == ["0", "0", "1", "0", "0"]

    expect tab.texts(css(".mistakes p"))[..2]
      == ["Placed pour before boil kettle", "Used the decoy freeze"]
    expect tab.texts(css(".mistakes p"))[2..].sorted()
      == ["Left out bag in cup", "Used the decoy add salt"]
    expect tab.texts(css(".mistakes small"))[..3]
      == ["3 of 4 learners, 3 times", "1 of 4 learners, 2 times", "1 of 4 learners, 1 time"]
    expect tab.attribute(css(".mistakes li:first-child .bar span"), "style")?.contains("75%")
      == true
  })
}

test "a mentor reads one learner's tries, and the puzzle's answer" {
  play(() => {
    tab = signed_in("admin").open_tab("/puzzles/{busy_club()}/results")
    tab.click("See bo's tries")
    expect tab.texts(css(".attempt p")) == [
      "Used the decoy add salt",
      "Asked for help, which removed add salt",
      "Placed pour before boil kettle",
      "Correct",
    ]
    expect tab.texts(css(".attempt .marked .line")) == ["add salt", "pour"]
    tab.click("Close")
    tab.click("Answer")
    expect tab.texts(css(".answer .badge")) == ["after 1", "after 2, 3"]
    expect tab.texts(css(".decoys li")) == ["freeze", "add salt"]
  })
}

test "six mistakes are shown, until a mentor asks for them all" {
  play(() => {
    decoys = List.filled_by(7, at => "slip {at + 1}")
    id = published_chain(["hop", "rest"], decoy_texts: decoys)
    check_each(joined("cy"), id, decoys.map(decoy => [decoy].list()))
    check_each(joined("di"), id, [["slip 7"]])
    tab = signed_in("admin").open_tab("/puzzles/{id}/results")
    expect tab.count(css(".mistakes li")) == 6
    expect tab.texts(css(".mistakes p"))[0] == "Used the decoy slip 7"
    expect tab.texts(css(".mistakes small"))[0] == "2 of 2 learners, 2 times"
    tab.click("Show all 7")
    expect tab.texts(css(".mistakes p")).sorted() == decoys.map(decoy => "Used the decoy {decoy}")
  })
}

// Publishes the kettle, and returns its id. Ann has had two decoys removed and asked for the clue,
// Bo has had two removed, Cy has had no help, and Di has only asked for the clue.
fn kettle_with_each_help() -> Text {
  id = published(kettle_form())
  (ann, bo, cy, di) = (joined("ann"), joined("bo"), joined("cy"), joined("di"))
  for line in ["stir", "fill"] {
    for learner in [ann, bo, cy, di] { check_each(learner, id, [[line]]) }
    for learner in [ann, bo] { ask_for_removal(learner, id) }
  }

  for learner in [ann, di] { ask_for_clue(learner, id) }
  id
}

test "sorting by help counts the clue as one more" {
  play(() => {
    tab = signed_in("admin").open_tab("/puzzles/{kettle_with_each_help()}/results")
    tab.click("Help used")
    expect table_column(tab, 1) == ["cy", "di", "bo", "ann"]
    expect table_column(tab, 4) == ["0", "Clue", "2", "2 + clue"]
    tab.click("Help used")
    expect table_column(tab, 1) == ["ann", "bo", "di", "cy"]
    expect table_column(tab, 4) == ["2 + clue", "2", "Clue", "0"]
  })
}

test "a learner who becomes a mentor keeps her pile and her result, but leaves the progress screen" {
  play(() => {
    id = kettle_with_each_help()
    office = signed_in("admin").open_tab("/people")
    office.click("Make bo@example.com mentor")

    bos = signed_in("bo").open_tab("/puzzles/{id}")
    expect bos.texts(css(".tile .line")).sorted() == kettle_lines.sorted()
    expect bos.is_visible("You need them all")
    pick(bos, kettle_lines)
    bos.click("Check my program")
    expect bos.is_visible("That order works!")

    office.visit("/puzzles/{id}/results")
    row = table_column(office, 1).find("bo") else panic("she isn't listed")
    expect table_column(office, 2)[row] == "Still trying" and table_column(office, 3)[row] == "2"
    office.click("Progress")
    expect table_column(office, 1) == ["ann", "cy", "di"]
  })
}

test "a line that could follow either of two is just said to be too early" {
  play(() => {
    id = published(PuzzleForm.of("Claps", "Clap after each move.", two_claps))
    check_each(joined("ann"), id, [["clap", "jump", "hop", "clap"]])
    tab = signed_in("admin").open_tab("/puzzles/{id}/results")
    expect tab.texts(css(".mistakes p")) == ["Placed clap too early"]
  })
}

test "the results follow the learners as they work, and Delete goes at the first try" {
  play(() => {
    (id, ann) = (published(), joined("ann"))
    tab = signed_in("admin").open_tab("/puzzles/{id}/results")
    expect tab.is_visible("Nobody has made a mistake yet.") and tab.is_visible("Delete")
    expect tab.texts(css(".figures dd")) == ["0", "0", "0", "1"]
    check_each(ann, id, [salted])
    wait(3h)
    check_each(ann, id, [correct])
    wait(330s)
    expect becomes_true(15s, () => table_column(tab, 2) == ["Solved unaided"])
    expect table_column(tab, 5) == ["5 minutes ago"] and not tab.is_visible("Delete")
  })
}

test "a mentor adds the samples, and then tries, hides, copies and deletes one" {
  play(() => {
    (tab, ann) = (signed_in("admin").open_tab("/"), joined("ann"))
    tab.click("Add the sample puzzles")
    tab.click("Fetch the gem")
    tab.click("Try it")
    for _ in 0..4 { tab.click("Pick step forward") }
    expect tab.is_visible("1 left")
    tab.click("Check my program")
    expect tab.has_text(css("main"), "“pick up the gem” is missing.")
    tab.back()
    tab.click("Hide")
    expect ann.send(Server.practice.list()).size == 6

    tab.click("Make a copy")
    expect tab.value("Title") == "Fetch the gem (copy)"
    tab.click("Cancel")
    tab.click("Publish")
    expect ann.send(Server.practice.list()).size == 7
    tab.click("Delete")
    tab.click("Delete it")
    expect tab.address() == "/" and table_column(tab, 2).size == 7
    expect table_column(tab, 2)[6] == "Fetch the gem Hidden"
    expect table_column(tab, 1) == ["1", "2", "3", "4", "5", "6", ""]
  })
}

test "the progress screen has each learner's standing on each published puzzle" {
  play(() => {
    (id, admin) = (busy_club(), signed_in("admin"))
    tab = admin.open_tab("/")
    tab.click("Progress")
    expect table_column(tab, 1) == ["ann", "bo", "cy", "di", "eve"]
    expect table_column(tab, 3) == ["1", "0", "0", "1", "1"]
    expect table_column(tab, 4) == ["0", "1", "0", "0", "0"]
    expect table_column(tab, 5) == ["0", "0", "1", "0", "0"]
    expect tab.texts(css(".square.is-unaided")) == ["1", "2", "1"]

    admin.send(Server.puzzles.set_published(id, false))
    expect becomes_true(15s, () => table_column(tab, 3) == ["0", "0", "0", "1", "0"])
    expect tab.count(css(".square")) == 5
  })
}

test "a mentor who corrects a constraint in another tab sees her order accepted" {
  play(() => {
    (id, admin) = (published(), signed_in("admin"))
    tab = admin.open_tab("/puzzles/{id}")
    pick(tab, poured_early)
    tab.click("Check my program")
    editor = admin.open_tab("/puzzles/{id}/edit")
    editor.click("Line 4 comes after line 2")
    editor.click("Save")
    expect becomes_true(15s, () => tab.is_visible("That order works!"))
  })
}

type Revision = loosened | tightened | decoy_swapped | line_reworded | restored

fn revised(revision: Revision) -> PuzzleForm {
  var form = tea_form()
  match revision {
    :loosened => form.lines[3].after = []
    :tightened => form.lines[2].after = [1]
    :decoy_swapped => (form.lines[3].text, form.decoys[1].text) = ("add salt", "pour")
    :line_reworded => form.lines[0].text = "fill the kettle"
    :restored => {}
  }

  form
}

test "however a puzzle changes, a mentor who is trying it is told what's true now" {
  play(() => {
    (id, admin) = (published(), signed_in("admin"))
    tab = admin.open_tab("/puzzles/{id}")
    pick(tab, each(correct, poured_early, salted))
    tab.click("Check my program")
    for revision in Revision.all {
      shown = admin.send(Server.puzzles.get(id)).form
      _ = admin.send(Server.puzzles.update(id, Edit.of(shown, revised(revision))))
      wait(5s)
      if not tab.is_disabled("Check my program") { tab.click("Check my program") }
      lines = program(tab)
      marked = pointed_out(tab)
      match admin.send(Server.practice.try_out(id, lines)).hint {
        none => expect marked.is_empty() and tab.is_visible("That order works!")
        some(:misplaced(at)) => expect marked == [lines[at]]
        some(:missing(line)) => expect marked == [line]
      }
    }
  })
}

test "a trial that's checked in an outage gets its verdict afterward" {
  play(() => {
    tab = signed_in("admin").open_tab("/puzzles/{published()}")
    pick(tab, correct)
    tab.set_network(:offline)
    tab.click("Check my program")
    wait(1m)
    expect tab.has_text(css("body"), "can't be reached") and not tab.is_visible("That order works!")
    tab.set_network(:ok)
    expect becomes_true(30s, () => tab.is_visible("That order works!"))
  })
}

test "a mistake in the number of identical lines is described truly" {
  play(() => {
    id = published_chain(["hop", "rest", "hop"], decoy_texts: ["hop", "hop"])
    check_each(joined("ann"), id, [["hop", "rest", "hop", "hop", "hop"], ["hop", "rest"]])
    tab = signed_in("admin").open_tab("/puzzles/{id}/results")
    expect tab.texts(css(".mistakes p")).sorted()
      == ["Used hop too few times", "Used hop too many times"]
  })
}

test "what's said of a line is true, however many copies are needed, offered and used" {
  play(() => {
    needed = each(0, 1, 2)
    hops = List.filled(4, Text("hop"))
    id = published_chain(["stand", "rest"] + hops[..needed], decoy_texts: hops[..2])
    (ann, tab) = (joined("ann"), signed_in("admin").open_tab("/puzzles/{id}/results"))
    var sentences = List<Text>()
    for used in 0..=needed + 2 {
      if used == needed { continue }
      check_each(ann, id, [["stand", "rest"] + hops[..used]])
      sentences.push(match (needed, used) {
        (0, _) => "Used the decoy hop"
        (1, 0) => "Left out hop"
        _ if used < needed => "Used hop too few times"
        else => "Used hop too many times"
      })
    }

    tab.reload()
    tab.click("See ann's tries")
    expect tab.texts(css(".attempt p")) == sentences

    // A line is only called a decoy once the last copy has gone.
    for removals in 1..=2 {
      check_each(ann, id, [if removals == 1 { ["hop"] } else { ["rest"] }])
      ask_for_removal(ann, id)
      label = if needed == 0 and removals == 2 { "Decoy removed" } else { "One copy removed" }
      expect ann.open_tab("/puzzles/{id}").texts(css(".removed small"))
        == List.filled(removals, Text(label))
    }
  })
}

test "help is shown among a learner's tries, even if the try that earned it wasn't kept" {
  play(() => {
    (id, ann) = (published(), joined("ann"))
    for _ in 0..51 { check_each(ann, id, [poured_early, salted]) }
    ask_for_removal(ann, id)
    check_each(ann, id, [correct])
    tab = signed_in("admin").open_tab("/puzzles/{id}/results")
    tab.click("See ann's tries")
    expect tab.texts(css(".attempt p")).last_items(2)
      == ["Asked for help, which removed add salt", "Correct"]
    expect tab.texts(css(".attempt h3"))[98..] == ["Try 99", "3 more tries, not kept", "Try 103"]
  })
}
