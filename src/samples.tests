import ../share/puzzle_form { PuzzleForm, solution_of }
import ../share/search
import ../share/solution { permutations }

test "each sample accepts as many orders as were counted by hand" {
  counts = all().map(((_, answer)) => search.accepted_programs(answer, 100).size)
  expect counts == [4, 2, 3, 1, 4, 2, 3]
}

test "the water may be poured before the tea bag goes in, but the bag comes out last" {
  (_, answer) = tea()
  (fill, boil, pour) =
    ("fill the kettle with water", "boil the kettle", "pour the water into the cup")
  (put_in, take_out) = ("put a tea bag in the cup", "take the tea bag out")
  expect search.accepts(answer, [fill, boil, pour, put_in, take_out])
  expect not search.accepts(answer, [fill, boil, pour, take_out, put_in])
  expect not search.accepts(answer, [fill, boil, put_in, take_out, pour])
}

test "the tasks say that the pen goes down, and the can is filled, just once" {
  expect square().0.task.contains("pen goes down just once")
  expect chores().0.task.contains("can is filled just once")
}

test "without its blocks, the last sample would accept one loop inside the other" {
  (_, answer) = chores()
  tangled = [0, 1, 2, 4, 5, 6, 3, 7].map(at => answer.steps[at].text)
  expect not search.accepts(answer, tangled)
  expect search.accepts(Solution { ..answer, blocks: [] }, tangled)
}

test "the editor would save each sample just as it is" {
  for (puzzle, answer) in all() {
    form = PuzzleForm.of(puzzle.title, puzzle.task, answer)
    expect solution_of(form.lines, form.decoys) == answer
  }
}

// ## Running the samples
// This model knows nothing of constraints or blocks. It runs a program, and sees whether what
// happened is what the task asks for.

// There are 2 plants, 3 fish and 5 scores, and the third guess is right.
table rounds_of(opening: Str) -> Int {
  "repeat 4 times:"             => 4
  "for each plant:"             => 2
  "for each fish:"              => 3
  "for each score in the list:" => 5
  "while the guess is wrong:"   => 2
  else                          => panic("the model doesn't know this loop")
}

// What a program does, in order. A loop's first line is there each time that it's tested. This is
// none if the loops and their ends don't match.
fn run(program: [Text]) -> List<Text>? {
  var done = List<Text>(), starts = List<Int>()
  for line in program {
    if line.ends_with(":") { starts.push(done.size) }
    if line.starts_with("end ") {
      start = try starts.pop()
      (opening, round) = (copy done[start], done[start..].list())
      for _ in 1..rounds_of(opening) { done.extend(round) }
      done.push(opening)
    } else {
      done.push(line)
    }
  }

  if starts.is_empty() { done } else { none }
}

// What was done, with each line shortened to the first of these words that it has. The rest go.
fn story(done: [Text], words: [Str]) -> Text {
  done
    .filter_map(line => words.first_where(word => line.contains(word)).map(it => Text(it)))
    .join(" ")
}

fn times(count: Int, words: Str) -> Text { List.filled(count, Text(words)).join(" ") }

fn makes_tea(done: [Text]) -> Bool {
  story(done, ["fill", "boil", "pour"]) == "fill boil pour"
    and done.last() == "take the tea bag out"
}

fn draws_square(done: [Text], task: Str) -> Bool {
  var is_down = false
  for line in done {
    if line.contains("pen") { is_down = line.contains("down") }
    if line.contains("forward") and not is_down { return false }
  }

  moves = story(done, ["forward", "turn"])
  (moves == times(4, "forward turn") or moves == times(4, "turn forward"))
    and story(done, ["forward", "lift"]) == "{times(4, "forward")} lift"
    and not is_down
    and (story(done, ["down"]) == "down" or not task.contains("down just once"))
}

fn swaps(done: [Text]) -> Bool {
  var values = Map<Text, Int>()
  for line in done {
    [_, name, _, source] = line.words().list() else return false
    values[name] = (source.to_int() else values.get(source).map(it => copy it)) else return false
  }

  values.get("left") == 8 and values.get("right") == 3
}

fn fetches_gem(done: [Text]) -> Bool {
  story(done, ["step", "left", "gem"]) == "step step left step step gem"
}

fn shows_average(done: [Text]) -> Bool {
  story(done, ["set total", "add score", "show"]) == "set total {times(5, "add score")} show"
    and story(done, ["set count", "add 1", "show"]) == "set count {times(5, "add 1")} show"
}

fn plays_guessing(done: [Text]) -> Bool {
  story(done, ["ask", "while", "again", "got it"])
      == "ask {times(2, "while again ask")} while got it"
    and story(done, ["secret", "while"]) == "secret {times(3, "while")}"
}

fn does_chores(done: [Text], task: Str) -> Bool {
  (water, feed) = (times(2, "water"), times(3, "feed"))
  jobs = story(done, ["water", "feed", "play"])
  (jobs == "{water} {feed} play" or jobs == "{feed} {water} play")
    and story(done, ["fill", "water"]).starts_with("fill")
    and (story(done, ["fill"]) == "fill" or not task.contains("filled just once"))
}

fn does_task(puzzle: Puzzle, done: [Text]) -> Bool {
  match puzzle.title {
    "A cup of tea" => makes_tea(done)
    "Draw a square" => draws_square(done, puzzle.task)
    "Swap two numbers" => swaps(done)
    "Fetch the gem" => fetches_gem(done)
    "Find the average" => shows_average(done)
    "The guessing game" => plays_guessing(done)
    "Morning chores" => does_chores(done, puzzle.task)
    else => panic("each sample needs a model of its task")
  }
}

test "a sample accepts just the orders of its lines that do its task" {
  (puzzle, answer) = copy all()[each(0..all().size)]
  programs = permutations(answer.steps.size).map(order => order.map(at => answer.steps[at].text))
  working = programs.filter(program => run(program) is some(done) and does_task(puzzle, done))
  expect Set.of(working).keys().sorted() == search.accepted_programs(answer, 100).sorted()
}
