// A club uses blocks, through the server and the page.
import calls { Edit }
import test_tabs { css }
import server/scenarios
import ../share/puzzle_form { loops_form, loops_marked, PuzzleForm }
import ../share/solution { cinema, clap_and_loop, counting, lines_at, Solution, two_loops }
import ./account { joined, signed_in }
import ./feedback { Hint }
import ./main { play }
import ./puzzles
import ./results
import ./support/club { ask_for_removal, board_of, check_each, published }
import ./support/screens { pick }

with scenarios, test_tabs

fn published_answer(answer: Solution) -> Text { published(PuzzleForm.of("Loops", "Loop.", answer)) }

// What mentors read under "Most common mistakes", in alphabetical order.
fn mistakes_at(id: Str) -> List<Text> {
  signed_in("admin").open_tab("/puzzles/{id}/results").texts(css(".mistakes p")).sorted()
}

test "two loops can go in either order" {
  play(() => {
    tab = joined("ann").open_tab("/puzzles/{published(loops_form())}")
    pick(tab, ["repeat 2 times:", "jump", "end repeat", "repeat 3 times:", "clap", "end repeat"])
    tab.click("Check my program")
    expect tab.is_visible("You solved it unaided!")
      and tab.is_visible("You got it on your first try.")
  })
}

test "one loop can't go in the other, and a learner is told so in the usual words" {
  play(() => {
    id = published(loops_form())
    tab = joined("bo").open_tab("/puzzles/{id}")
    pick(tab, lines_at(two_loops, [1, 2, 4, 5, 3, 6]))
    tab.click("Check my program")
    expect tab.is_visible(
      "Not yet. “repeat 2 times:” doesn't fit at line 3. It may belong further down, or not at all."
    )
    expect mistakes_at(id) == ["Put repeat 2 times: inside the block repeat 3 times:"]

    tab.click("Put back line 6, end repeat")
    tab.click("Check my program")
    expect tab.is_visible("Not yet. Another “end repeat” is needed. Where could it go?")
    expect mistakes_at(id)
      == ["Put repeat 2 times: inside the block repeat 3 times:", "Used end repeat too few times"]
  })
}

test "a pointer doesn't pass over a dead end" {
  play(() => {
    (id, ann) = (published_answer(counting), joined("ann"))
    check_each(ann, id, [lines_at(counting, [2, 1, 3, 4])])
    expect board_of(ann, id).latest?.hint == Hint.misplaced(0)
    expect mistakes_at(id) == ["Placed for each name: before set count to 0"]
  })
}

test "mentors read which of two nested blocks was interrupted" {
  play(() => {
    (id, ann) = (published_answer(cinema), joined("ann"))
    check_each(ann, id, [
      lines_at(cinema, [1, 2, 7, 3, 4, 5, 6]),
      lines_at(cinema, [1, 2, 3, 4, 7, 5, 6]),
    ])
    tab = signed_in("admin").open_tab("/puzzles/{id}/results")
    tab.click("See ann's tries")
    expect tab.texts(css(".attempt .marked .line-number")) == ["3", "5"]
    expect tab.texts(css(".attempt p")) == [
      "Put open the door inside the block for each seat:",
      "Put open the door inside the block for each row:",
    ]
  })
}

test "help leaves a copy for the block, and one for outside it" {
  play(() => {
    (id, ann) = (published_answer(clap_and_loop), joined("ann"))
    check_each(ann, id, [["repeat 2 times:", "clap", "clap", "end repeat"]])
    expect board_of(ann, id).latest?.hint == Hint.misplaced(2)
    expect mistakes_at(id) == ["Put clap inside the block repeat 2 times:"]

    ask_for_removal(ann, id)
    stacks = board_of(ann, id).pile.stacks
    expect stacks.first_where(stack => stack.line == "clap")?.copies == 2
    check_each(ann, id, [["repeat 2 times:", "clap", "end repeat", "clap"]])
    expect board_of(ann, id).standing is :helped
  })
}

const refusals: [([(Int, Int)], Str)] = [
  (
    [(1, 3), (3, 5)],
    "Blocks 1–3 and 3–5 partly overlap. Put one inside the other, or keep them apart.",
  ),
  ([(2, 2)], "The block at line 2 needs two or more lines."),
  ([(3, 1)], "The block at line 3 needs two or more lines."),
  ([(1, 3), (1, 3)], "Lines 1–3 are already a block."),
  ([(4, 7)], "The block at line 4 takes in a line that isn't there."),
]

test "what isn't a block is refused with a reason, and nothing is saved" {
  play(() => {
    (id, admin) = (published(loops_form()), signed_in("admin"))
    for (blocks, reason) in refusals {
      form = loops_marked(blocks)
      expect admin.send(Server.puzzles.add(form)) fails e and e.message == reason
      expect admin.send(Server.puzzles.update(id, Edit.of(loops_form(), form))) fails e
        and e.message == reason
    }

    expect admin.send(Server.results.overview()).size == 1
    expect admin.send(Server.puzzles.get(id)).form == loops_form()
  })
}

test "a tried puzzle keeps its blocks, and so does its copy, where they can be changed" {
  play(() => {
    (id, admin) = (published(loops_form()), signed_in("admin"))
    check_each(joined("ann"), id, [["clap"]])
    (dropped, added) = (loops_marked([(1, 3)]), loops_marked([(1, 3), (1, 6), (4, 6)]))
    for form in [dropped, added] {
      expect admin.send(Server.puzzles.update(id, Edit.of(loops_form(), form))) fails e
        and e.message.contains("Make a copy")
    }

    renamed = PuzzleForm { ..loops_form(), title: "Dance" }
    _ = admin.send(Server.puzzles.update(id, Edit.of(loops_form(), renamed)))
    expect admin.send(Server.puzzles.get(id)).form == renamed

    copy_id = admin.send(Server.puzzles.duplicate(id))
    made = admin.send(Server.puzzles.get(copy_id)).form
    expect made.lines == loops_form().lines
    _ = admin.send(Server.puzzles.update(copy_id, Edit.of(made, added)))
    expect admin.send(Server.puzzles.get(copy_id)).form == added
  })
}
