// A mentor writes puzzles through the page.
import calls { Edit }
import test_tabs { BrowserTab, css }
import server/scenarios { wait }
import ../share/puzzle_form { loops_form, loops_marked, ProgramLine, PuzzleForm, tea_form }
import ./account { joined, sign_in_by_form, signed_in }
import ./main { play }
import ./puzzles
import ./results
import ./support/club { check_each, published, salted, saved_form }
import ./support/screens { carry }

with scenarios, test_tabs

fn only_puzzle() -> PuzzleForm {
  [summary] =
    signed_in("admin").send(Server.results.overview()) else panic("there should be one puzzle")
  saved_form(summary.id)
}

fn write_tea(tab: BrowserTab) {
  tab.type("Title", "Tea")
  tab.type("What should the program do?", "Make a cup of tea.")
  tab.press_in("Line 3", "enter")
  for at, line in tea_form().lines { tab.type("Line {at + 1}", line.text) }
}

test "a mentor writes a puzzle, and sees the orders that it accepts as she goes" {
  play(() => {
    tab = signed_in("admin").open_tab("/puzzles/new")
    write_tea(tab)
    expect tab.is_visible("1 order is accepted")
    tab.click("Line 3 comes after line 2")
    expect tab.is_visible("6 orders are accepted")
    tab.click("Line 4 comes after line 2")
    expect tab.is_visible("3 orders are accepted")
    tab.click(css("aside button", text: "3"))
    expect tab.texts(css("aside .line")) == ["bag in cup", "fill kettle", "boil kettle", "pour"]

    for _ in 0..3 { tab.click("Add a decoy") }
    for at, decoy in ["freeze", "a slip", " add  salt"] { tab.type("Decoy {at + 1}", decoy) }
    tab.click("Remove decoy 2")
    tab.set_network(each(:ok, :lost_reply(1)))
    tab.click("Save")
    wait(45s)
    expect only_puzzle() == tea_form()
  })
}

test "a blank line is explained, and what was typed survives a reload" {
  play(() => {
    tab = signed_in("admin").open_tab("/puzzles/new")
    write_tea(tab)
    tab.type("Line 2", " ")
    tab.click("Save")
    expect tab.is_visible("Write a line of up to 120 characters.")
    wait(5s)
    tab.reload()
    expect tab.value("Line 4") == "pour" and tab.is_checked("Line 4 comes after line 3")
  })
}

test "removing a line keeps the order of those around it" {
  play(() => {
    tab = signed_in("admin").open_tab("/puzzles/{published()}/edit")
    tab.click("Remove line 2")
    tab.click("Save")
    expect only_puzzle().lines.map(line => line.after) == [[], [], [0, 1]]
  })
}

test "a line that's moved above one that it needs can't be saved until that's settled" {
  play(() => {
    tab = signed_in("admin").open_tab("/puzzles/{published()}/edit")
    carry(tab, "Move line 2", -1)
    problem = "Line 1 has to come after line 2, but isn't below it."
    expect tab.value("Line 1") == "boil kettle" and tab.has_text(css("aside"), problem)
    tab.click("Save")
    expect only_puzzle() == tea_form()
    tab.click("Allow only this order")
    tab.click("Save")
    expect only_puzzle().lines.map(line => line.after) == [[], [0], [1], [2]]
  })
}

test "a mentor can reword a puzzle that has been tried, but isn't offered its lines" {
  play(() => {
    id = published()
    check_each(joined("ann"), id, [salted])
    tab = signed_in("admin").open_tab("/puzzles/{id}/edit")
    expect tab.has_text(css("form"), "its lines can't change") and not tab.is_visible("Add a line")
    tab.type("Title", "Chai")
    tab.click("Save")
    expect only_puzzle() == PuzzleForm { ..tea_form(), title: "Chai" }
  })
}

test "two mentors' edits to different parts are both kept" {
  play(() => {
    (id, admin) = (published(), signed_in("admin"))
    tab = admin.open_tab("/puzzles/{id}/edit")
    tab.type("Line 1", "fill the kettle")
    _ = admin.send(Server.puzzles.update(id, Edit.of(tea_form(), PuzzleForm {
      ..tea_form(),
      title: "Chai",
    })))

    wait(15s)
    tab.click("Save")
    expect tab.address().ends_with("/edit") and tab.value("Title") == "Chai"
    tab.click("Save")
    expect only_puzzle().title == "Chai" and only_puzzle().lines[0].text == "fill the kettle"
  })
}

test "a learner who goes to the editor's address isn't given it" {
  play(() => {
    tab = joined("ann").open_tab(each("/puzzles/new", "/puzzles/{published()}/edit"))
    expect tab.is_visible("Go to the puzzles") and not tab.is_visible("Save")
  })
}

test "an unsaved puzzle doesn't stay on the computer after the mentor signs out" {
  play(() => {
    tab = signed_in("admin").open_tab("/puzzles/new")
    write_tea(tab)
    wait(5s)
    tab.set_allowed(:dialogs, true)
    tab.click("Sign out")
    sign_in_by_form(tab, "admin", "a-password")
    tab.visit("/puzzles/new")
    expect tab.value("Title") == "" and not tab.screen().contains("fill kettle")
  })
}

test "Cancel leaves a new puzzle for the list, and the form is then blank" {
  play(() => {
    tab = signed_in("admin").open_tab("/")
    tab.click("New puzzle")
    tab.type("Title", "Make toast")
    wait(5s)
    tab.click("Cancel")
    expect tab.address() == "/" and tab.is_visible("No puzzles yet")
    tab.click("New puzzle")
    expect tab.value("Title") == "" and not tab.screen().contains("Make toast")
  })
}

test "Cancel leaves an edit for the puzzle's screen, and the old title stays" {
  play(() => {
    id = published()
    tab = signed_in("admin").open_tab("/puzzles/{id}/edit")
    tab.type("Title", "Chai")
    wait(5s)
    tab.click("Cancel")
    expect tab.address() == "/puzzles/{id}/results" and tab.texts(css("h1")) == ["Tea"]
    tab.click("Edit")
    expect tab.value("Title") == "Tea" and not tab.screen().contains("Chai")
  })
}

// test/two_tabs.py does this over plain http.
test "a Cancel or a Save in a second tab leaves the first tab's puzzle alone" {
  play(() => {
    admin = signed_in("admin")
    first = admin.open_tab("/puzzles/new")
    first.type("Title", "Make toast")
    wait(5s)
    second = admin.open_tab("/puzzles/new")
    expect second.value("Title") == "" and second.count("Continue here") == 1
    write_tea(second)
    second.click(each("Cancel", "Save"))
    wait(5s)
    expect first.value("Title") == "Make toast"
    first.reload()
    expect first.value("Title") == "Make toast"
  })
}

test "the editor copes with 16 lines that can go in very many orders" {
  play(() => {
    lines = List.filled_by(16, id => ProgramLine { id, text: if id < 14 { "hop" } else { "skip" } })
    id = published(PuzzleForm { ..tea_form(), lines })
    tab = signed_in("admin").open_tab("/puzzles/{id}/edit")
    expect tab.is_visible("Over 50 orders are accepted") and tab.is_disabled("Add a line")
    tab.click("Allow only this order")
    expect tab.is_visible("1 order is accepted")
  })
}

// ## Blocks

fn shown_blocks(tab: BrowserTab) -> List<Text> { tab.texts(css("[aria-label^=Unmark]")) }

// How many brackets are drawn beside each of the first `count` lines.
fn bracket_counts(tab: BrowserTab, count: Int) -> List<Int> {
  List.filled_by(count, at => tab.count(css("li:nth-child({at + 1}) .bracket")))
}

test "a mentor marks blocks by mouse or keyboard, and the accepted orders follow" {
  play(() => {
    tab = signed_in("admin").open_tab("/puzzles/{published(loops_marked([]))}/edit")
    expect tab.is_visible("14 orders are accepted")
    tab.click("Start a block at line 1")
    tab.click("End the block at line 3")
    tab.press_in("Start a block at line 6", "enter")
    tab.press_in("End the block at line 4", "space")
    expect shown_blocks(tab) == ["Block 1–3", "Block 4–6"]
      and tab.is_visible("2 orders are accepted")
    wait(5s)
    tab.reload()
    tab.click("Save")
    expect only_puzzle() == loops_form()
  })
}

test "a mentor unmarks a block, and the focus stays at its line" {
  play(() => {
    tab = signed_in("admin").open_tab("/puzzles/{published(loops_form())}/edit")
    tab.press_in("Unmark block 4–6", "enter")
    expect shown_blocks(tab) == ["Block 1–3"] and tab.is_focused("Start a block at line 4")
    expect tab.is_visible("4 orders are accepted")
    tab.click("Save")
    expect only_puzzle() == loops_marked([(1, 3)])
  })
}

test "the editor says why a block can't be marked, and marking can be canceled" {
  play(() => {
    tab = signed_in("admin").open_tab("/puzzles/{published(loops_marked([(1, 3)]))}/edit")
    tab.click("Start a block at line 3")
    tab.click("End the block at line 5")
    expect tab.has_text(css(".marks .alert"), "Blocks 1–3 and 3–5 partly overlap.")
    if each(true, false) { tab.press("escape") } else { tab.click("Cancel the block at line 3") }
    expect tab.count(css(".marks .alert")) == 0
    tab.click("Start a block at line 1")
    tab.click("End the block at line 3")
    expect tab.is_visible("Lines 1–3 are already a block.") and shown_blocks(tab) == ["Block 1–3"]
  })
}

test "the editor and the answer both show what each block covers" {
  play(() => {
    id = published(loops_marked([(1, 3), (1, 5), (4, 5)]))
    tab = signed_in("admin").open_tab("/puzzles/{id}/edit")
    expect bracket_counts(tab, 6) == [2, 2, 2, 2, 2, 0]
    tab.click("Cancel")
    tab.click("Answer")
    expect bracket_counts(tab, 6) == [2, 2, 2, 2, 2, 0]
    expect tab.texts(css(".answer li:has(.opens) .line-number")) == ["1", "4"]
    expect tab.texts(css(".answer li:has(.closes) .line-number")) == ["3", "5"]
    expect tab.texts(css(".answer .badge:not(.primary)")) == ["block 1–3", "block 1–5", "block 4–5"]
  })
}

test "a line joins a block and leaves it, and a block with one line goes" {
  play(() => {
    tab = signed_in("admin").open_tab("/puzzles/{published(loops_form())}/edit")
    tab.click("Add a line")
    expect tab.is_focused("Line 7")
    tab.type("Line 7", "wave")
    tab.click("Line 7 comes after line 6")
    carry(tab, "Move line 7", -4)
    expect tab.value("Line 3") == "wave" and shown_blocks(tab) == ["Block 1–4", "Block 5–7"]
    carry(tab, "Move line 3", 4)
    expect tab.value("Line 7") == "wave" and shown_blocks(tab) == ["Block 1–3", "Block 4–6"]
    tab.click("Remove line 5")
    expect shown_blocks(tab) == ["Block 1–3", "Block 4–5"]
    tab.click("Remove line 5")
    expect shown_blocks(tab) == ["Block 1–3"]
    tab.click("Save")
    expect only_puzzle().lines.map(line => line.block_ends) == [[2], [], [], [], []]
  })
}

test "a block isn't put around other lines when a second mentor has changed them" {
  play(() => {
    (unmarked, admin) = (loops_marked([]), signed_in("admin"))
    id = published(unmarked)
    tab = admin.open_tab("/puzzles/{id}/edit")
    tab.click("Start a block at line 1")
    tab.click("End the block at line 3")
    longer = PuzzleForm { ..unmarked, lines: [ProgramLine { id: 9, text: "bow" }] + unmarked.lines }
    theirs = admin.send(Server.puzzles.update(id, Edit.of(unmarked, longer)))

    wait(15s)
    tab.click("Save")
    expect only_puzzle() == theirs
    expect tab.value("Line 1") == "repeat 3 times:" and shown_blocks(tab) == ["Block 1–3"]
  })
}

test "the editor and the answer cope with the deepest blocks, even on a phone" {
  set_time_limit(2m)
  play(() => {
    ends = List.filled_by(15, it => it + 1)
    lines = List.filled_by(16, id => {
      ProgramLine { id, text: "hop", block_ends: if id == 0 { copy ends } else { [] } }
    })

    tab = signed_in("admin")
      .open_tab("/puzzles/{published(PuzzleForm { ..tea_form(), lines })}/edit")
    tab.resize(390, 800)
    expect tab.is_visible("1 order is accepted") and shown_blocks(tab).size == 15
    expect not tab.overflows_horizontally(css("html"))
    tab.click("Cancel")
    tab.click("Answer")
    expect bracket_counts(tab, 3) == [15, 15, 14] and not tab.overflows_horizontally(css("html"))
  })
}
