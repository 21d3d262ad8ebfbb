import ../share/puzzle_form { PuzzleForm, solution_of }
import ../share/search

test "each sample accepts as many orders as were counted by hand" {
  counts = all().map(((_, answer)) => search.accepted_programs(answer, 100).size)
  expect counts == [3, 2, 3, 1, 4, 2, 3]
}

test "without its blocks, the last sample would accept one loop inside the other" {
  (_, answer) = chores()
  tangled = [0, 1, 2, 4, 5, 6, 3, 7].map(at => answer.steps[at].text)
  expect not search.accepts(answer, tangled)
  expect search.accepts(Solution { ..answer, blocks: [] }, tangled)
}

test "the editor would save each sample just as it is" {
  for (puzzle, answer) in all() {
    form = PuzzleForm.of(puzzle.title, puzzle.task, answer)
    expect solution_of(form.lines, form.decoys) == answer
  }
}
