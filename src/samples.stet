// Puzzles that a new club can start with, from the easiest to the hardest.
import ../share/solution { Block, Solution, Step }
import ./state { Puzzle }

pub fn all() -> List<(Puzzle, Solution)> {
  [tea(), square(), swap(), robot(), average(), guessing(), chores()]
}

fn step(text: Str, after: List<Int> = []) -> Step { Step { text, after } }

// Steps that only work in the order given.
fn in_order(lines: [Str]) -> List<Step> {
  List.filled_by(lines.size, at => step(lines[at], after: if at == 0 { [] } else { [at - 1] }))
}

fn tea() -> (Puzzle, Solution) {
  task = "Tell a robot how to make a cup of hot tea. There's more than one right order."
  steps = [
    step("fill the kettle with water"),
    step("boil the kettle", after: [0]),
    step("put a tea bag in the cup"),
    step("pour the water into the cup", after: [1]),
    step("take the tea bag out", after: [2, 3]),
  ]

  (
    Puzzle { title: "A cup of tea", task },
    Solution { steps, decoys: ["put the kettle in the fridge"] },
  )
}

fn square() -> (Puzzle, Solution) {
  task = "Make the turtle draw a square, and then lift its pen. It only draws while its pen is down, and the pen goes down just once."
  steps = [
    step("put the pen down"),
    step("repeat 4 times:", after: [0]),
    step("go forward 100 steps", after: [1]),
    step("turn right 90 degrees", after: [1]),
    step("end repeat", after: [2, 3]),
    step("lift the pen", after: [4]),
  ]

  decoys: List<Text> = ["repeat 3 times:", "turn right 45 degrees"]
  (Puzzle { title: "Draw a square", task }, Solution { steps, decoys })
}

fn swap() -> (Puzzle, Solution) {
  task = "Start with 3 in left and 8 in right. Then swap them, by first copying left to spare."
  steps = [
    step("set left to 3"),
    step("set right to 8"),
    step("set spare to left", after: [0]),
    step("set left to right", after: [1, 2]),
    step("set right to spare", after: [3]),
  ]

  (Puzzle { title: "Swap two numbers", task }, Solution { steps, decoys: ["set right to left"] })
}

fn robot() -> (Puzzle, Solution) {
  task = "Walk two squares ahead, turn left, and walk two more. Pick up the gem that's there."
  steps = in_order([
    "step forward", "step forward", "turn left", "step forward", "step forward", "pick up the gem",
  ])
  decoys: List<Text> = ["turn right", "step forward"]
  (Puzzle { title: "Fetch the gem", task }, Solution { steps, decoys })
}

fn average() -> (Puzzle, Solution) {
  task = "Add up a list of scores, counting them as you go. Then show their average, just once."
  steps = [
    step("set total to 0"),
    step("set count to 0"),
    step("for each score in the list:", after: [0, 1]),
    step("add score to total", after: [2]),
    step("add 1 to count", after: [2]),
    step("end for", after: [3, 4]),
    step("show total ÷ count", after: [5]),
  ]

  decoys: List<Text> = ["set total to score", "show count ÷ total"]
  (Puzzle { title: "Find the average", task }, Solution { steps, decoys })
}

fn guessing() -> (Puzzle, Solution) {
  task = "Pick a secret number, and ask for a guess. While the guess is wrong, say so and then ask again. Cheer at the end."
  steps = [
    step("pick a secret number"),
    step("ask for a guess"),
    step("while the guess is wrong:", after: [0, 1]),
    step("say “Try again”", after: [2]),
    step("ask for a guess", after: [3]),
    step("end while", after: [4]),
    step("say “You got it!”", after: [5]),
  ]

  decoys: List<Text> = [
    "while the guess is right:",
    "pick a secret number",
    "say the secret number",
  ]
  (Puzzle { title: "The guessing game", task }, Solution { steps, decoys })
}

fn chores() -> (Puzzle, Solution) {
  task = "Water every plant, and feed every fish. The can is filled just once, and starts out empty. Do the two jobs in either order, and then go out to play."
  steps = [
    step("fill the can"),
    step("for each plant:", after: [0]),
    step("water the plant", after: [1]),
    step("end for", after: [2]),
    step("for each fish:"),
    step("feed the fish", after: [4]),
    step("end for", after: [5]),
    step("go out to play", after: [3, 6]),
  ]

  blocks: List<Block> = [Block { first: 1, last: 3 }, Block { first: 4, last: 6 }]
  decoys: List<Text> = ["water the fish", "feed the plant"]
  (Puzzle { title: "Morning chores", task }, Solution { steps, decoys, blocks })
}
