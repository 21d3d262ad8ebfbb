// Help is of two kinds: a *removal* takes a decoy from a learner's pile, and the *clue* is what the
// mentor wrote for those who are stuck. In the code, "help" means either, and a name that's about
// just one says which.

// Each removal counts as one, and so does the clue.
pub fn amount(removals: Size, has_asked_for_clue: Bool) -> Int {
  removals + Int(has_asked_for_clue)
}

pub fn has_had_any(removals: Size, has_asked_for_clue: Bool) -> Bool {
  amount(removals, has_asked_for_clue) > 0
}
