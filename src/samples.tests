import ../share/puzzle_form { PuzzleForm, solution_of }
import ../share/search

test "each sample accepts as many orders as were counted by hand" {
  counts = all().map(((_, answer)) => search.accepted_programs(answer, 100).size)
  expect counts == [4, 2, 3, 1, 4, 2, 3]
}

test "the water may be poured before the tea bag goes in, but the bag comes out last" {
  (_, answer) = tea()
  (fill, boil, pour) =
    ("fill the kettle with water", "boil the kettle", "pour the water into the cup")
  (put_in, take_out) = ("put a tea bag in the cup", "take the tea bag out")
  expect search.accepts(answer, [fill, boil, pour, put_in, take_out])
  expect not search.accepts(answer, [fill, boil, pour, take_out, put_in])
  expect not search.accepts(answer, [fill, boil, put_in, take_out, pour])
}

test "the tasks say that the pen goes down, and the can is filled, just once" {
  expect square().0.task.contains("pen goes down just once")
  expect chores().0.task.contains("can is filled just once")
}

test "without its blocks, the last sample would accept one loop inside the other" {
  (_, answer) = chores()
  tangled = [0, 1, 2, 4, 5, 6, 3, 7].map(at => answer.steps[at].text)
  expect not search.accepts(answer, tangled)
  expect search.accepts(Solution { ..answer, blocks: [] }, tangled)
}

test "the editor would save each sample just as it is" {
  for (puzzle, answer) in all() {
    form = PuzzleForm.of(puzzle.title, puzzle.task, answer)
    expect solution_of(form.lines, form.decoys) == answer
  }
}
