// A club uses clues, through the server and the page.
import calls { Edit, Seen }
import test_tabs { css }
import server/scenarios { anonymous }
import ../share/puzzle_form { Clue, PuzzleForm }
import ../share/solution { Solution, Step }
import ./account { joined, signed_in }
import ./main { play }
import ./practice { check_each }
import ./puzzles { published }
import ./results

with scenarios, test_tabs

const first_clue: Clue = "What has to be in the kettle first?"
const second_clue: Clue = "An empty kettle can't boil."
const boiled_early: List<Text> = ["boil the water", "fill the kettle", "pour the water"]

fn kettle_form(clue: Clue = first_clue) -> PuzzleForm {
  steps = [
    Step { text: "fill the kettle" },
    Step { text: "boil the water", after: [0] },
    Step { text: "pour the water", after: [1] },
  ]

  answer = Solution { steps, decoys: ["freeze the water"] }
  PuzzleForm.of("Kettle", "Pour some hot water.", answer, clue: clue)
}

fn saved_form(id: Str) -> PuzzleForm { signed_in("admin").send(Server.puzzles.get(id)).form }

fn change_clue(id: Str, clue: Clue) {
  shown = saved_form(id)
  change = Edit.of(shown, PuzzleForm { ..shown, clue })
  expect signed_in("admin").send(Server.puzzles.update(id, change)) == saved_form(id)
}

// ## Writing it

test "a mentor writes a clue with a new puzzle, and its answer shows it" {
  play(() => {
    tab = signed_in("admin").open_tab("/puzzles/new")
    tab.type("Title", "Kettle")
    tab.type("What should the program do?", "Pour some hot water.")
    tab.type("Clue", first_clue)
    for at, line in kettle_form().lines { tab.type("Line {at + 1}", line.text) }
    tab.click("Add a decoy")
    tab.type("Decoy 1", "freeze the water")
    tab.click("Save")
    expect tab.texts(css(".clue")) == [first_clue]
    expect saved_form(signed_in("admin").send(Server.results.overview())[0].id) == kettle_form()
  })
}

test "a clue of 300 characters is saved, a longer one is refused, and a blank one is none" {
  play(() => {
    id = published(kettle_form())
    if each(false, true) { check_each(joined("ann"), id, [boiled_early]) }
    tab = signed_in("admin").open_tab("/puzzles/{id}/edit")
    expect tab.value("Clue") == first_clue
    tab.type("Clue", "é".repeat(301))
    tab.click("Save")
    expect tab.is_visible("Keep the clue to 300 characters or fewer.")
    expect saved_form(id) == kettle_form()

    tab.type("Clue", "é".repeat(300))
    tab.click("Save")
    expect saved_form(id).clue == "é".repeat(300)

    tab.click("Edit")
    tab.type("Clue", "   ")
    tab.click("Save")
    tab.click("Answer")
    expect tab.count(css(".clue")) == 0 and tab.is_visible("There's none.")
    expect saved_form(id) == kettle_form(clue: "")
  })
}

test "a blank clue that's sent straight to the server is none too" {
  play(() => {
    blank: Clue = each("   ", "\n\t", "\u{a0}\u{3000}\u{200b}")
    id = published(kettle_form(clue: blank))
    expect saved_form(id).clue == ""
    check_each(joined("ann"), id, [boiled_early])
    for clue in [first_clue, blank] { change_clue(id, clue) }
    expect saved_form(id).clue == ""
  })
}

test "a learner or a visitor can't write, change or take away a clue" {
  play(() => {
    (id, ann) = (published(kettle_form()), joined("ann"))
    change = Edit.of(kettle_form(), kettle_form(clue: each(second_clue, "")))
    expect ann.send(Server.puzzles.update(id, change)) fails e and e.kind is :forbidden
    expect anonymous().send(Server.puzzles.update(id, change)) fails e and e.kind is :signed_out
    expect saved_form(id) == kettle_form()
  })
}

test "a mentor whose screen is out of date can't overwrite or delete another's clue" {
  play(() => {
    (id, admin) = (published(kettle_form()), signed_in("admin"))
    seen = admin.send(Server.puzzles.get(id))
    change_clue(id, second_clue)
    renaming = Edit.of(seen.form, PuzzleForm { ..seen.form, title: "Urn" })
    expect admin.send(Server.puzzles.update(id, renaming)) fails e and e.code == "changed_elsewhere"
    expect admin.send(Server.puzzles.delete(Seen.of(seen))) fails e
      and e.code == "changed_elsewhere"
    expect saved_form(id) == kettle_form(clue: second_clue)
  })
}

test "a copy has a clue of its own" {
  play(() => {
    id = published(kettle_form())
    copy_id = signed_in("admin").send(Server.puzzles.duplicate(id))
    change_clue(id, "")
    expect saved_form(copy_id).clue == first_clue
  })
}
