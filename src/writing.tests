// A mentor writes puzzles through the page.
import calls { Edit }
import test_tabs { BrowserTab, css }
import server/scenarios { wait }
import ../share/puzzle_form { ProgramLine, PuzzleForm, tea_form }
import ./account { joined, sign_in_by_form, signed_in }
import ./main { play }
import ./practice { check_each, salted }
import ./puzzles { published }
import ./results

with scenarios, test_tabs

fn only_puzzle() -> PuzzleForm {
  admin = signed_in("admin")
  [summary] = admin.send(Server.results.overview()) else panic("there should be one puzzle")
  admin.send(Server.puzzles.get(summary.id)).form
}

fn write_tea(tab: BrowserTab) {
  tab.type("Title", "Tea")
  tab.type("What should the program do?", "Make a cup of tea.")
  tab.press_in("Line 3", "enter")
  for at, line in tea_form().lines { tab.type("Line {at + 1}", line.text) }
}

test "a mentor writes a puzzle, and sees the orders that it accepts as she goes" {
  play(() => {
    tab = signed_in("admin").open_tab("/puzzles/new")
    write_tea(tab)
    expect tab.is_visible("1 order is accepted")
    tab.click("Line 3 comes after line 2")
    expect tab.is_visible("6 orders are accepted")
    tab.click("Line 4 comes after line 2")
    expect tab.is_visible("3 orders are accepted")
    tab.click(css("aside button", text: "3"))
    expect tab.texts(css("aside .line")) == ["bag in cup", "fill kettle", "boil kettle", "pour"]

    for _ in 0..3 { tab.click("Add a decoy") }
    for at, decoy in ["freeze", "a slip", " add  salt"] { tab.type("Decoy {at + 1}", decoy) }
    tab.click("Remove decoy 2")
    tab.set_network(each(:ok, :lost_reply(1)))
    tab.click("Save")
    wait(45s)
    expect only_puzzle() == tea_form()
  })
}

test "a blank line is explained, and what was typed survives a reload" {
  play(() => {
    tab = signed_in("admin").open_tab("/puzzles/new")
    write_tea(tab)
    tab.type("Line 2", " ")
    tab.click("Save")
    expect tab.is_visible("Write a line of up to 120 characters.")
    wait(5s)
    tab.reload()
    expect tab.value("Line 4") == "pour" and tab.is_checked("Line 4 comes after line 3")
  })
}

test "removing a line keeps the order of those around it" {
  play(() => {
    tab = signed_in("admin").open_tab("/puzzles/{published()}/edit")
    tab.click("Remove line 2")
    tab.click("Save")
    expect only_puzzle().lines.map(line => line.after) == [[], [], [0, 1]]
  })
}

test "a line that's moved above one that it needs can't be saved until that's settled" {
  play(() => {
    tab = signed_in("admin").open_tab("/puzzles/{published()}/edit")
    tab.press_in("Move line 2", "space")
    for key in ["up", "space"] { tab.press(key) }
    problem = "Line 1 has to come after line 2, but isn't below it."
    expect tab.value("Line 1") == "boil kettle" and tab.has_text(css("aside"), problem)
    tab.click("Save")
    expect only_puzzle() == tea_form()
    tab.click("Allow only this order")
    tab.click("Save")
    expect only_puzzle().lines.map(line => line.after) == [[], [0], [1], [2]]
  })
}

test "a mentor can reword a puzzle that has been tried, but isn't offered its lines" {
  play(() => {
    id = published()
    check_each(joined("ann"), id, [salted])
    tab = signed_in("admin").open_tab("/puzzles/{id}/edit")
    expect tab.has_text(css("form"), "its lines can't change") and not tab.is_visible("Add a line")
    tab.type("Title", "Chai")
    tab.click("Save")
    expect only_puzzle() == PuzzleForm { ..tea_form(), title: "Chai" }
  })
}

test "two mentors' edits to different parts are both kept" {
  play(() => {
    (id, admin) = (published(), signed_in("admin"))
    tab = admin.open_tab("/puzzles/{id}/edit")
    tab.type("Line 1", "fill the kettle")
    _ = admin.send(Server.puzzles.update(id, Edit.of(tea_form(), PuzzleForm {
      ..tea_form(),
      title: "Chai",
    })))

    wait(15s)
    tab.click("Save")
    expect tab.address().ends_with("/edit") and tab.value("Title") == "Chai"
    tab.click("Save")
    expect only_puzzle().title == "Chai" and only_puzzle().lines[0].text == "fill the kettle"
  })
}

test "a learner who goes to the editor's address isn't given it" {
  play(() => {
    tab = joined("ann").open_tab(each("/puzzles/new", "/puzzles/{published()}/edit"))
    expect tab.is_visible("Go to the puzzles") and not tab.is_visible("Save")
  })
}

test "an unsaved puzzle doesn't stay on the computer after the mentor signs out" {
  play(() => {
    tab = signed_in("admin").open_tab("/puzzles/new")
    write_tea(tab)
    wait(5s)
    tab.set_allowed(:dialogs, true)
    tab.click("Sign out")
    sign_in_by_form(tab, "admin", "a-password")
    tab.visit("/puzzles/new")
    expect tab.value("Title") == "" and not tab.screen().contains("fill kettle")
  })
}

test "the editor copes with 16 lines that can go in very many orders" {
  play(() => {
    lines = List.filled_by(16, id => ProgramLine { id, text: if id < 14 { "hop" } else { "skip" } })
    id = published(PuzzleForm { ..tea_form(), lines })
    tab = signed_in("admin").open_tab("/puzzles/{id}/edit")
    expect tab.is_visible("Over 50 orders are accepted") and tab.is_disabled("Add a line")
    tab.click("Allow only this order")
    expect tab.is_visible("1 order is accepted")
  })
}
