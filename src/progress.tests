pub fn wrong_try(progress: Progress?, line: Str = "pour") -> Progress {
  with_try(progress, [line], Mistake.missing("bag in cup"), Moment.epoch())
}

pub fn right_try(progress: Progress?) -> Progress {
  with_try(progress, ["fill kettle", "boil kettle", "bag in cup", "pour"], none, Moment.epoch())
}

pub fn with_removal(progress: Progress, line: Str = "freeze") -> Progress {
  removal = Removal { line, after_try: progress.latest.number }
  Progress { ..progress, removals: progress.removals + [removal] }
}

pub fn with_clue(progress: Progress) -> Progress {
  Progress { ..progress, clue_after_try: progress.latest.number }
}

test "a wrong try doesn't stop a result from being unaided, but help does" {
  expect standing_of(none) is :untried
  expect standing_of(each(wrong_try(none), with_removal(wrong_try(none)))) is :trying
  expect standing_of(right_try(wrong_try(none))) is :unaided
  expect standing_of(right_try(wrong_try(with_removal(wrong_try(none)), "fill kettle"))) is :helped
  expect standing_of(right_try(wrong_try(with_clue(wrong_try(none)), "fill kettle"))) is :helped
}

test "each different wrong try earns one removal" {
  helped = with_removal(wrong_try(wrong_try(none), "freeze"))
  expect wrong_try(none).has_earned_removal() and not helped.has_earned_removal()
  expect wrong_try(helped, "freeze") == helped
  expect wrong_try(helped, "add salt").has_earned_removal()
  expect not right_try(helped).has_earned_removal()
}

test "after very many tries, the count goes on and the help is remembered" {
  var work = wrong_try(none)
  for number in 2..=150 {
    work = wrong_try(work, "line {number}")
    if number == 120 { work = with_removal(work) }
  }

  work = right_try(work)
  expect work.tries().map(it => it.number) == List.filled_by(99, at => at + 1) + [151]
  expect standing_of(work) is :helped
}
