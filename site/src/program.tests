import ../../share/solution { Word, texts }

test "no two rows share an id, however the program has changed" (was: List<Word>, now: List<Word>) {
  earlier = rows(texts(was))
  later = rows(texts(now), earlier: earlier)
  expect later.map(row => row.line) == texts(now)
  expect Set.of(later.map(row => row.id)).size == now.size
  expect later.all(row => earlier.all(it => it.id != row.id or it.line == row.line))
  expect rows(texts(now), earlier: later) == later
}

test "a hint stands until the learner has done something about it" {
  misplaced = Verdict { program: ["a", "c", "b"], hint: Hint.misplaced(1) }
  expect standing_hint(misplaced, ["a", "c"]) == Hint.misplaced(1)
  expect standing_hint(misplaced, ["b", "c", "a"]) is none
  missing = Verdict { program: ["a"], hint: Hint.missing("a") }
  expect standing_hint(missing, ["b", "a"]) == Hint.missing("a")
  expect standing_hint(missing, ["a", "a"]) is none
}
