// What a removed decoy does to the program on a learner's screen.
import test_tabs { BrowserTab, css }
import server/scenarios { becomes_true }
import ./account { joined, signed_in }
import ./main { play }
import ./support/club { check_each, kettle_form, published, published_sample }
import ./support/screens { marked_numbers, pick, program }

with scenarios, test_tabs

const step = "step forward"
const to_the_gem: List<Text> = [step, step, "turn left", step, step, "pick up the gem"]
const too_far: List<Text> = [step, step, step, "turn left", step, step, "pick up the gem"]

// She's only asked to confirm her first help.
fn remove_first_decoy(tab: BrowserTab) {
  tab.click("Remove a decoy")
  tab.click("Remove it")
}

test "help takes the step too many, and leaves a correct walk to the gem" {
  play(() => {
    (id, ann) = (published_sample("Fetch the gem"), joined("ann"))
    tab = ann.open_tab("/puzzles/{id}")
    pick(tab, too_far)
    tab.click("Check my program")
    expect marked_numbers(tab) == ["3"]
    remove_first_decoy(tab)
    expect program(tab) == to_the_gem and marked_numbers(tab).is_empty()
    tab.reload()
    for screen in [tab, ann.open_tab("/puzzles/{id}", browser: "phone")] {
      expect program(screen) == to_the_gem and marked_numbers(screen).is_empty()
    }

    tab.click("Check my program")
    expect tab.is_visible("Solved with help")
      and tab.is_visible("It took 2 tries, with 1 decoy removed.")

    results = signed_in("admin").open_tab("/puzzles/{id}/results")
    results.click("See ann's tries")
    expect results.texts(css("dialog .listing .line")) == too_far + to_the_gem
  })
}

// Checks a program that's wrong at line 1, and has the spare "pour" removed.
fn after_removal_at_kettle(lines: List<Text>) -> BrowserTab {
  (id, ann) = (published(kettle_form(decoys: ["pour"])), joined("ann"))
  check_each(ann, id, [lines])
  tab = ann.open_tab("/puzzles/{id}")
  expect marked_numbers(tab) == ["1"] and tab.is_visible("1 is a decoy")
  remove_first_decoy(tab)
  expect tab.is_visible("You need them all")
  tab
}

test "help takes the copy that's marked" {
  play(() => {
    tab = after_removal_at_kettle(["pour", "fill", "boil", "pour"])
    expect program(tab) == ["fill", "boil", "pour"] and marked_numbers(tab).is_empty()
  })
}

test "help takes the last copy if none is marked" {
  play(() => {
    tab = after_removal_at_kettle(["boil", "pour", "fill", "pour"])
    expect program(tab) == ["boil", "pour", "fill"] and marked_numbers(tab) == ["1"]
  })
}

test "help leaves a program that her pile can still make" {
  play(() => {
    tab = after_removal_at_kettle(["pour", "fill", "boil"])
    expect program(tab) == ["pour", "fill", "boil"] and marked_numbers(tab) == ["1"]
  })
}

test "help goes by the mark on her screen, if she has changed her program since the check" {
  play(() => {
    (id, ann) = (published(kettle_form(decoys: ["pour"])), joined("ann"))
    check_each(ann, id, [["pour", "fill", "boil", "pour"]])
    tab = ann.open_tab("/puzzles/{id}")
    tab.click("Move down line 1, pour")
    expect marked_numbers(tab).is_empty()
    remove_first_decoy(tab)
    expect program(tab) == ["fill", "pour", "boil"]
  })
}

test "a later try on another device doesn't change which line help took" {
  play(() => {
    (id, ann) = (published_sample("Fetch the gem"), joined("ann"))
    check_each(ann, id, [too_far])
    tab = ann.open_tab("/puzzles/{id}")
    tab.click("Pick turn right")
    remove_first_decoy(tab)
    expect program(tab) == to_the_gem + ["turn right"]
    check_each(ann, id, [["turn left"]])
    tab.reload()
    expect tab.is_visible("2 tries") and program(tab) == to_the_gem + ["turn right"]
  })
}

test "a program that only help has changed gives way to a later try on another device" {
  play(() => {
    (id, ann) = (published_sample("Fetch the gem"), joined("ann"))
    check_each(ann, id, [too_far])
    tab = ann.open_tab("/puzzles/{id}")
    remove_first_decoy(tab)
    check_each(ann, id, [["turn left"]])
    tab.reload()
    expect program(tab) == ["turn left"]
  })
}

test "a device that missed two removals loses both lines when she comes back to it" {
  play(() => {
    (id, ann) = (published(kettle_form()), joined("ann"))
    laptop = ann.open_tab("/puzzles/{id}")
    pick(laptop, ["pour", "stir", "fill", "boil", "pour"])
    laptop.click("All puzzles")

    phone = ann.open_tab("/puzzles/{id}", browser: "phone")
    pick(phone, ["stir"])
    phone.click("Check my program")
    remove_first_decoy(phone)
    pick(phone, ["fill"])
    phone.click("Check my program")
    phone.click("Remove a decoy")

    laptop.back()
    expect becomes_true(15s, () => laptop.is_visible("You need them all"))
    expect program(laptop) == ["pour", "fill", "boil"] and marked_numbers(laptop).is_empty()
    expect laptop.texts(css(".removed .line")) == ["stir", "pour"]
    expect laptop.texts(css(".removed small")) == ["Decoy removed", "One copy removed"]
  })
}
