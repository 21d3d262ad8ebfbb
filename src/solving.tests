// A learner solves puzzles through the page.
import random
import test_tabs { BoundingBox, BrowserTab, css }
import server/scenarios { becomes_true, wait }
import ./account { joined, sign_in_by_form, signed_in }
import ./main { play }
import ./puzzles
import ./support/club {
  ask_for_removal, check_each, correct, poured_early, published, published_chain, published_sample,
  salted,
}
import ./support/screens { carry, pick, pointed_out, program }

with scenarios, test_tabs

test "a learner follows the pointers, and solves a puzzle unaided" {
  play(() => {
    tab = joined("ann").open_tab("/puzzles/{published()}")
    expect tab.is_visible("2 are decoys") and tab.is_disabled("Check my program")
    expect not tab.is_visible("Remove a decoy")
    pick(tab, ["bag in cup", "fill kettle", "pour"])
    expect tab.is_visible("3 of 4 lines")
    tab.click("Check my program")
    expect tab.is_visible("Not yet. “boil kettle” is missing. Where could it go?")
    expect pointed_out(tab) == ["boil kettle"]

    pick(tab, ["boil kettle"])
    expect pointed_out(tab).is_empty() and tab.is_visible("Last try: “boil kettle” is missing.")
    tab.click("Check my program")
    expect pointed_out(tab) == ["pour"]
      and tab.has_text(css("main"), "“pour” doesn't fit at line 3.")
    tab.reload()
    expect program(tab) == poured_early and tab.is_visible("2 tries")

    tab.click("Move down line 3, pour")
    tab.click("Move up line 2, fill kettle")
    tab.click("Check my program")
    expect tab.is_visible("You solved it unaided!") and tab.is_visible("It took 3 tries.")
    expect tab.texts(css(".listing .line")) == ["fill kettle", "bag in cup", "boil kettle", "pour"]
  })
}

test "a learner puts a line back, and starts over" {
  play(() => {
    tab = joined("ann").open_tab("/puzzles/{published()}")
    pick(tab, ["freeze", "pour", "add salt"])
    tab.click("Put back line 2, pour")
    expect program(tab) == ["freeze", "add salt"]
    tab.click("Start over")
    expect program(tab).is_empty() and tab.is_visible("0 of 4 lines")
  })
}

test "a line can be moved several places by its handle" {
  play(() => {
    tab = joined("ann").open_tab("/puzzles/{published()}")
    pick(tab, ["pour", "fill kettle", "boil kettle"])
    carry(tab, "Move pour", 2)
    expect program(tab) == ["fill kettle", "boil kettle", "pour"]
  })
}

test "a learner is warned what help costs, and practice doesn't win it back" {
  play(() => {
    tab = joined("ann").open_tab("/puzzles/{published()}")
    pick(tab, salted)
    tab.click("Check my program")
    tab.click("Remove a decoy")
    tab.click("Keep trying")
    expect program(tab) == salted
    tab.click("Remove a decoy")
    tab.click("Remove it")
    expect program(tab) == correct and tab.texts(css(".removed .line")) == ["add salt"]
    expect tab.is_visible("1 is a decoy") and tab.is_disabled("Try again for more help")

    tab.click("Check my program")
    expect tab.is_visible("It took 2 tries, with 1 decoy removed.")
    tab.click("Practice again")
    pick(tab, correct)
    tab.click("Check my program")
    expect tab.is_visible("That order works!")
    expect tab.is_visible("Solved with help") and tab.is_visible("2 tries")
  })
}

test "one decoy is removed, whatever the network does" {
  play(() => {
    (id, ann) = (published(), joined("ann"))
    check_each(ann, id, [salted])
    tab = ann.open_tab("/puzzles/{id}")
    tab.click("Remove a decoy")
    tab.set_network(each(:lost_request(1), :lost_reply(1), :repeat(5s)))
    tab.click("Remove it")
    wait(45s)
    expect tab.texts(css(".removed .line")) == ["add salt"]
    expect not tab.has_text(css("body"), "Have another try")
  })
}

test "an open puzzle follows help from another device, and goes if a mentor hides it" {
  play(() => {
    (id, ann) = (published(), joined("ann"))
    check_each(ann, id, [salted])
    tab = ann.open_tab("/puzzles/{id}")
    ask_for_removal(ann, id)
    expect becomes_true(15s, () => program(tab) == correct)
    signed_in("admin").send(Server.puzzles.set_published(id, false))
    expect becomes_true(15s, () => tab.has_text(css("body"), "A mentor may have hidden"))
  })
}

test "the first screen shows how far a learner has got, and where to go next" {
  play(() => {
    (ids, ann) = (List.filled_by(5, _ => published()), joined("ann"))
    check_each(ann, ids[1], [salted, poured_early])
    check_each(ann, ids[2], [salted])
    ask_for_removal(ann, ids[2])
    for id in ids[2..] { check_each(ann, id, [correct]) }
    check_each(joined("bo"), ids[0], [correct])

    tab = ann.open_tab("/")
    expect tab.is_visible("You've solved 3 of 5 puzzles, 2 of them unaided.")
    expect tab.texts(css(".cards .badge"))
      == ["Not started", "Still trying", "Solved with help", "Solved unaided", "Solved unaided"]
    expect tab.texts(css(".cards small")) == ["2 tries", "2 tries", "1 try", "1 try"]
    for at, standing in ["untried", "trying", "helped", "unaided", "unaided"] {
      expect tab.count(css(".trail .is-{standing}:nth-child({at + 1})")) == 1
    }

    tab.click("Keep going")
    expect tab.address() == "/puzzles/{ids[1]}"
    tab.click("Move down line 3, pour")
    tab.click("Check my program")
    tab.click("Next puzzle")
    expect tab.address() == "/puzzles/{ids[0]}" and program(tab).is_empty()
  })
}

test "a program that hasn't been checked is still there after a reload" {
  play(() => {
    tab = joined("ann").open_tab("/puzzles/{published()}")
    pick(tab, poured_early)
    tab.reload()
    expect program(tab) == poured_early
  })
}

type Change = pick | move | put_back | start_over
type Break = reload | other_puzzle | new_tab | hidden_for_a_while

test "whatever she has done since her last check outlasts any break" {
  set_time_limit(3m)
  play(() => {
    (id, other_id, ann) = (published(), published(), joined("ann"))
    var tab = ann.open_tab("/puzzles/{id}")
    pick(tab, poured_early)
    tab.click("Check my program")
    for change in Change.all {
      match change {
        :pick => tab.click("Pick freeze")
        :move => tab.click("Move up line 2, fill kettle")
        :put_back => tab.click("Put back line 3, pour")
        :start_over => tab.click("Start over")
      }

      hers = program(tab)
      for pause in Break.all {
        match pause {
          :reload => tab.reload()
          :other_puzzle => {
            tab.visit("/puzzles/{other_id}")
            expect program(tab).is_empty()
            tab.back()
          }
          :new_tab => {
            tab.close()
            tab = ann.open_tab("/puzzles/{id}")
          }
          :hidden_for_a_while => for is_published in [false, true] {
            signed_in("admin").send(Server.puzzles.set_published(id, is_published))
            expect becomes_true(15s, () => tab.is_visible("Your program") == is_published)
          }
        }

        wait(1s)
        expect program(tab) == hers
      }
    }
  })
}

test "a program that she has checked gives way to a later try on another device" {
  play(() => {
    (id, ann) = (published(), joined("ann"))
    tab = ann.open_tab("/puzzles/{id}")
    pick(tab, salted)
    tab.click("Check my program")
    check_each(ann, id, [poured_early])
    tab.reload()
    expect program(tab) == poured_early
  })
}

test "a program isn't left on a shared computer once she has signed out" {
  play(() => {
    (id, _) = (published(), joined("bo"))
    tab = joined("ann").open_tab("/puzzles/{id}")
    pick(tab, correct)
    tab.click("Sign out")
    sign_in_by_form(tab, each("bo", "ann"), "a-password")
    tab.visit("/puzzles/{id}")
    expect tab.is_visible("0 of 4 lines")
  })
}

test "a learner can solve a puzzle in a browser that stores nothing" {
  play(() => {
    tab = joined("ann").open_tab("/puzzles/{published()}")
    tab.set_storage_full(true)
    pick(tab, poured_early)
    tab.click("Check my program")
    tab.click("Move down line 3, pour")
    expect program(tab) == correct
    tab.click("Check my program")
    expect tab.is_visible("You solved it unaided!")
  })
}

test "a change that's made while a check is on its way is kept" {
  play(() => {
    tab = joined("ann").open_tab("/puzzles/{published()}")
    pick(tab, poured_early)
    tab.set_network(:late_request(3s))
    tab.click("Check my program")
    tab.click("Move down line 3, pour")
    tab.set_network(:ok)
    expect not tab.is_visible("1 try")
    wait(45s)
    expect tab.is_visible("1 try") and program(tab) == correct
  })
}

// ## On a phone

test "on a phone, the program starts on the screen below nine lines" {
  play(() => {
    tab = joined("ann").open_tab("/puzzles/{published_sample("Morning chores")}")
    tab.resize(375, 667)
    pick(tab, ["fill the can"])
    first_row = tab.bounding_box(css(".placed"))
    expect tab.count(css(".tile")) == 9 and first_row.y + first_row.height <= 667.0
    expect tab.bounding_boxes(css(".tile")).all(tile => tile.height >= 44.0)
    expect not tab.overflows_horizontally(css("html"))
  })
}

// Where the tiles are, measured from the top of the pile.
fn tiles(tab: BrowserTab) -> List<BoundingBox> {
  top = tab.bounding_box(css(".pile")).y
  tab.bounding_boxes(css(".tile")).map(box => BoundingBox { ..box, y: box.y - top })
}

test "on a phone, nothing in the pile moves as lines are picked, missed and put back" {
  play(() => {
    long = "walk to the far end of the garden, and look behind the shed"
    lines: List<Text> = ["hop", long, "turn left and right", long, "rest for a while"]
    tab = joined("ann").open_tab("/puzzles/{published_chain(lines)}")
    tab.resize(390, 800)
    at_first = tiles(tab)
    for line in lines {
      tab.click("Pick {line}")
      expect tiles(tab) == at_first
    }

    tab.click("Put back line 2, {long}")
    tab.click("Check my program")
    expect tab.is_visible("Missing") and tiles(tab) == at_first
  })
}

// ## Identical lines

fn picked_at_chain(lines: [Text]) -> BrowserTab {
  tab = joined("ann").open_tab("/puzzles/{published_chain(lines)}")
  pick(tab, lines)
  tab
}

test "the keyboard moves a line on past an identical one" {
  play(() => {
    tab = joined("ann").open_tab("/puzzles/{published_chain(["hop", "rest", "hop"])}")
    pick(tab, ["hop", "hop", "rest"])
    tab.press_in("Move down line 1, hop", "enter")
    tab.press("enter")
    expect program(tab) == ["hop", "rest", "hop"]
  })
}

test "every arrow moves its line one place, and the focus goes with it" {
  play(() => {
    var expected: List<Text> = ["hop", "hop", "rest", "hop"]
    tab = picked_at_chain(expected)
    (arrow, step) = each(("Move up", -1), ("Move down", 1))
    for from in 0..expected.size {
      (line, to) = (copy expected[from], (from + step).clamp(0, expected.size - 1))
      tab.press_in("{arrow} line {from + 1}, {line}", "enter")
      expected.swap(from, to)
      expect program(tab) == expected and tab.is_focused("{arrow} line {to + 1}, {line}")
    }
  })
}

test "help that takes a spare copy doesn't call the needed line a decoy" {
  play(() => {
    (id, ann) = (published_chain(["hop", "rest"], decoy_texts: ["hop"]), joined("ann"))
    check_each(ann, id, [["rest", "hop"]])
    ask_for_removal(ann, id)
    tab = ann.open_tab("/puzzles/{id}")
    expect tab.texts(css(".removed small")) == ["One copy removed"]
  })
}

test "a double click puts back one line, even if the next is identical" {
  play(() => {
    first = each("step forward", "turn right")
    tab = picked_at_chain([first, "step forward", "turn left", "pick up the gem"])
    tab.double_click("Put back line 1, {first}")
    expect program(tab) == ["step forward", "turn left", "pick up the gem"]
    wait(1s)
    tab.click("Put back line 1, step forward")
    expect program(tab) == ["turn left", "pick up the gem"]
  })
}

type Gesture = put_back | double_put_back | arrow | double_arrow | handle

// The CSS for a line's row, or for something in it.
fn in_line(at: Int, selector: Str = "") -> Text { css(".sheet li:nth-child({at + 1}){selector}") }

test "whatever she does to a line happens to it alone, and the focus stays with it" {
  set_time_limit(3m)
  play(() => {
    var expected: List<Text> = ["hop", "hop", "hop", "rest", "rest", "hop"]
    tab = picked_at_chain(expected)
    var rng = random.new(each(1, 2))
    for _ in 0..30 {
      (from, other) = (rng.below(expected.size), rng.below(expected.size))
      line = expected.remove(from)
      name = "line {from + 1}, {line}"
      (arrow, beside) = match (other - from).clamp(-1, 1) {
        0 if from == 0 => ("Move down", 1)
        1 => ("Move down", from + 1)
        else => ("Move up", from - 1)
      }

      gesture = Gesture.all[rng.below(Gesture.all.size)]
      match gesture {
        :put_back => tab.click("Put back {name}")
        :double_put_back => tab.double_click("Put back {name}")
        :arrow => tab.press_in("{arrow} {name}", "enter")
        :double_arrow => tab.double_click("{arrow} {name}")
        :handle => carry(tab, in_line(from, " [aria-label='Move {line}']"), other - from)
      }

      wait(1s)
      if gesture is :put_back | :double_put_back {
        expect program(tab) == expected
        tab.click("Pick {line}")
        expected.push(line)
      } else {
        to = if gesture is :handle { other } else { beside }
        expected.insert(to, line)
        expect program(tab) == expected

        // A double click's second press moves nothing, but the browser focuses what it lands on.
        focused = if gesture is :double_arrow { from } else { to }
        expect tab.count(in_line(focused, ":focus-within")) == 1
      }
    }
  })
}

test "the keys go on moving the line that she dropped, past an identical one" {
  play(() => {
    tab = picked_at_chain(["hop", "hop", "turn", "rest"])
    carry(tab, in_line(0, " [aria-label='Move hop']"), 2)
    carry(tab, css(":focus"), 1)
    expect program(tab) == ["hop", "turn", "rest", "hop"]
  })
}

test "she keeps hold of a line while help takes an identical one" {
  play(() => {
    (id, ann) =
      (published_chain(["rest", "hop", "turn", "hop"], decoy_texts: ["hop"]), joined("ann"))
    check_each(ann, id, [["hop", "rest", "hop", "turn", "hop"]])
    tab = ann.open_tab("/puzzles/{id}")
    tab.press_in(in_line(2, " [aria-label='Move hop']"), "space")
    ask_for_removal(ann, id)
    expect becomes_true(15s, () => tab.is_visible("4 of 4 lines"))
    for key in ["up", "up", "space"] { tab.press(key) }
    expect program(tab) == ["hop", "rest", "turn", "hop"]
  })
}

// ## Indentation

// How many levels in each of these lines is drawn.
fn levels(tab: BrowserTab, list: Str, count: Int) -> List<Int> {
  List.filled_by(count, at => {
    style = tab.attribute(css("{list} li:nth-child({at + 1}) .line"), "style") else ""
    [0, 1, 2, 3, 4].first_where(level => style.replace(" ", "").contains(":{level * 2}ch")) else -1
  })
}

test "a closing word ends the indentation even with punctuation, for a learner and in the answer" {
  play(() => {
    lines: List<Text> = [
      "if it is raining:", "take an umbrella", "otherwise, if it is sunny:", "take a hat",
      each("end if", "End."), "go outside",
    ]
    id = published_chain(lines)
    (tab, answer) = (
      joined("ann").open_tab("/puzzles/{id}"),
      signed_in("admin").open_tab("/puzzles/{id}/results"),
    )
    pick(tab, lines)
    expect levels(tab, ".sheet", 6) == [0, 1, 0, 1, 0, 0]
    tab.click("Check my program")
    answer.click("Answer")
    for screen in [tab, answer] { expect levels(screen, ".listing", 6) == [0, 1, 0, 1, 0, 0] }
  })
}

test "no line is drawn more than four levels in, and her last puzzle leads back to the list" {
  play(() => {
    openings: List<Text> = ["if a:", "if b:", "if c:", "if d:", "if e:"]
    lines = openings + ["hop"] + List.filled(5, Text("end if"))
    expected = [0, 1, 2, 3, 4, 4, 4, 3, 2, 1, 0]
    tab = picked_at_chain(lines)
    expect levels(tab, ".sheet", 11) == expected
    tab.click("Check my program")
    expect levels(tab, ".listing", 11) == expected
    expect tab.is_visible("Back to the puzzles") and not tab.is_visible("Next puzzle")
  })
}
