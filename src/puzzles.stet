// Writing and publishing puzzles. Every export here is for mentors only.
import calls { Edit, Seen }
import server/backend { Staff, Tx }
import ../share/puzzle_form { is_as_marked, is_well_formed, PuzzleForm, solution_of, Title }
import ../share/solution { Solution }
import ./access
import ./samples
import ./state { Puzzle, State }

// A puzzle with its answer, as a mentor sees it.
pub data FullPuzzle { key id: Text, form: PuzzleForm, is_published: Bool, has_been_tried: Bool }

fn full_puzzle(db: State, mentor: Staff, id: Str) -> FullPuzzle {
  (puzzle, answer) = access.puzzle_with_answer(db, mentor, id)
  FullPuzzle {
    id,
    form: PuzzleForm.of(puzzle.title, puzzle.task, answer, clue: access.clue_of(db, mentor, id)),
    is_published: puzzle.is_published,
    has_been_tried: db.has_been_tried(id),
  }
}

export query get(mentor: Staff, db: State, id: Text) -> FullPuzzle {
  claim if succeeds { result.form.clue == (db.saved_clue(id) else "") }

  full_puzzle(db, mentor, id)
}

// A new puzzle is hidden, so that the mentor can try it first. Returns its id.
export mutation add(_: Staff, edit db: State, edit tx: Tx, form: PuzzleForm) -> Text {
  claim succeeds == is_well_formed(form.lines, form.decoys)
  claim if succeeds { db.puzzles.row(result)?.is_published == false }
  claim if succeeds { db.saved_clue(result) == form.written_clue() }
  claim if succeeds {
    db.saved_answer(result) is some(saved) and is_as_marked(saved, form.lines, form.decoys)
  }

  id = tx.new_id()
  answer = solution_of(form.lines, form.decoys)
  db.add_puzzle(id, Puzzle { title: form.title, task: form.task }, answer)
  db.set_clue(id, form.written_clue())
  id
}

// Publishes the sample puzzles. It's only for an empty club, so two mentors can't both add them.
export mutation add_samples(_: Staff, edit db: State, edit tx: Tx) {
  if db.puzzles.size() > 0 { fail calls.invalid("The club already has puzzles.") }
  for (puzzle, answer) in samples.all() {
    db.add_puzzle(tx.new_id(), Puzzle { ..puzzle, is_published: true }, answer)
  }
}

// Saves what the mentor typed, and returns the form as it's now saved.
export mutation update(
  mentor: Staff,
  edit db: State,
  id: Text,
  change: Edit<PuzzleForm>,
) -> PuzzleForm {
  // The clue, the lines, the constraints, the blocks and the decoys are saved as she typed them.
  claim if succeeds {
    any shown: PuzzleForm {
      change.over(shown) returns typed
        and db.saved_clue(id) == typed.written_clue()
        and has_typed_answer(db, id, typed, was_tried: (old db).has_been_tried(id))
    }
  }

  // An edit doesn't publish or hide the puzzle.
  claim db.puzzles.row(id)?.is_published == (old db).puzzles.row(id)?.is_published

  // A puzzle that has been tried can always be reworded, clue and all, whatever its saved lines
  // are.
  claim if (old db).has_been_tried(id)
      and (old db).puzzles.row(id) is some(was)
      and (old db).saved_answer(id) is some(kept)
      and change.over(
        PuzzleForm.of(was.title, was.task, kept, clue: (old db).saved_clue(id))
      ) returns typed
      and only_rewords(typed, kept) {
    succeeds
      and db.puzzles.row(id) == Puzzle { ..was, title: typed.title, task: typed.task }
      and db.saved_clue(id) == typed.written_clue()
  }

  FullPuzzle { form: shown, is_published, has_been_tried, .. } = full_puzzle(db, mentor, id)
  typed = change.over(shown)
  if has_been_tried {
    (_, answer) = access.puzzle_with_answer(db, mentor, id)
    check_keeps_answer(typed, answer)
  } else {
    db.set_answer(id, solution_of(typed.lines, typed.decoys))
  }

  db.puzzles.put(id, Puzzle { title: typed.title, task: typed.task, is_published })
  db.set_clue(id, typed.written_clue())
  full_puzzle(db, mentor, id).form
}

fn check_keeps_answer(typed: PuzzleForm, answer: Solution) {
  // Lines that she has left alone aren't tidied again, since that might change them.
  if typed == PuzzleForm.of(typed.title, typed.task, answer, clue: typed.clue) { return }
  if solution_of(typed.lines, typed.decoys) != answer {
    fail calls.invalid(
      "A learner has tried this puzzle, so its lines can't change. Make a copy, and change that."
    )
  }
}

// What she typed is tidied as it's saved, apart from a tried puzzle's lines that she left alone.
spec fn has_typed_answer(db: State, id: Text, typed: PuzzleForm, was_tried: Bool) -> Bool {
  db.saved_answer(id) is some(answer)
    and (is_as_marked(answer, typed.lines, typed.decoys)
      or (was_tried and only_rewords(typed, answer)))
}

// Whether the form is just this answer's, with any title, task and clue.
spec fn only_rewords(typed: PuzzleForm, answer: Solution) -> Bool {
  typed == PuzzleForm.of(typed.title, typed.task, answer, clue: typed.clue)
}

// Makes a hidden copy that nobody has tried, and returns its id.
export mutation duplicate(mentor: Staff, edit db: State, edit tx: Tx, id: Text) -> Text {
  claim if succeeds { db.saved_answer(result) == (old db).saved_answer(id) }
  claim if succeeds { db.saved_clue(result) == (old db).saved_clue(id) }
  claim if succeeds { db.puzzles.row(result)?.is_published == false }

  (original, answer) = access.puzzle_with_answer(db, mentor, id)
  title = Title.of("{original.title} (copy)") else original.title
  copy_id = tx.new_id()
  db.add_puzzle(copy_id, Puzzle { title, task: original.task }, answer)
  db.set_clue(copy_id, access.clue_of(db, mentor, id))
  copy_id
}

export mutation set_published(mentor: Staff, edit db: State, id: Text, is_published: Bool) {
  (saved, _) = access.puzzle_with_answer(db, mentor, id)
  db.puzzles.put(id, Puzzle { ..saved, is_published })
}

export mutation delete(mentor: Staff, edit db: State, seen: Seen<FullPuzzle>) {
  claim if succeeds { db.saved_clue(seen.value.id) is none }

  id = seen.value.id
  if db.has_been_tried(id) {
    fail calls.invalid("A learner has tried this puzzle, so it can't be deleted. Hide it instead.")
  }

  seen.check_unchanged(full_puzzle(db, mentor, id))
  db.puzzles.remove(id)
  db.answers.remove(id)
  db.clues.remove(id)
}
