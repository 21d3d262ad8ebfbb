import ../share/solution { tea }
import ./feedback { find_mistake }
import ./progress { with_try }

fn work(programs: [List<Text>]) -> Progress {
  var so_far: Progress? = none
  for program in programs {
    so_far = with_try(so_far, program, find_mistake(tea, program), Moment.epoch())
  }

  so_far else panic("there was a try")
}

test "a mistake that two learners made outranks one that a learner made three times" {
  stuck = work([["freeze"], ["fill kettle", "freeze"], ["bag in cup", "freeze"]])
  hasty = work([["bag in cup", "fill kettle", "pour", "boil kettle"], ["pour"], ["boil kettle"]])
  done = work([
    ["fill kettle", "bag in cup", "pour", "boil kettle"],
    ["fill kettle", "bag in cup", "boil kettle", "pour"],
  ])

  expect ranked(tea, [stuck, hasty, done]) == [
    CommonMistake { slip: :too_early("pour", "boil kettle"), learners: 2, times: 2 },
    CommonMistake { slip: :used_decoy("freeze"), learners: 1, times: 3 },
    CommonMistake { slip: :left_out("bag in cup"), learners: 1, times: 2 },
  ]
  expect ranked(tea, []).is_empty()
}

test "a needed line that's used once too often isn't called a decoy" {
  attempt = work([["fill kettle", "fill kettle"]]).latest
  expect slip_in(tea, attempt) == Slip.extra_copy("fill kettle")
}
