import ../share/solution { lines_at, tea, two_loops }
import ./feedback { find_mistake }
import ./progress { with_try }

fn work(programs: [List<Text>], answer: Solution = tea) -> Progress {
  var so_far: Progress? = none
  for program in programs {
    so_far = with_try(so_far, program, find_mistake(answer, program), Moment.epoch())
  }

  so_far else panic("there was a try")
}

test "a mistake that two learners made outranks one that a learner made three times" {
  stuck = work([["freeze"], ["fill kettle", "freeze"], ["bag in cup", "freeze"]])
  hasty = work([["bag in cup", "fill kettle", "pour", "boil kettle"], ["pour"], ["boil kettle"]])
  done = work([
    ["fill kettle", "bag in cup", "pour", "boil kettle"],
    ["fill kettle", "bag in cup", "boil kettle", "pour"],
  ])

  expect ranked(tea, [stuck, hasty, done]) == [
    CommonMistake { slip: :too_early("pour", "boil kettle"), learners: 2, times: 2 },
    CommonMistake { slip: :used_decoy("freeze"), learners: 1, times: 3 },
    CommonMistake { slip: :left_out("bag in cup"), learners: 1, times: 2 },
  ]
  expect ranked(tea, []).is_empty()
}

test "an interrupted block is counted and ranked like the rest, wherever it happened" {
  late = lines_at(two_loops, [1, 2, 4, 5, 3, 6])
  early = lines_at(two_loops, [1, 4, 5, 6, 2, 3])
  everyones = [work([["clap"], late, early], answer: two_loops), work([late], answer: two_loops)]
  expect ranked(two_loops, everyones) == [
    CommonMistake {
      slip: :interrupts("repeat 2 times:", "repeat 3 times:"),
      learners: 2,
      times: 3,
    },
    CommonMistake { slip: :too_few_copies("end repeat"), learners: 1, times: 1 },
  ]
}

test "a needed line that's used once too often isn't called a decoy" {
  attempt = work([["fill kettle", "fill kettle"]]).latest
  expect slip_in(tea, attempt) == Slip.extra_copy("fill kettle")
}
