// One learner's work on one puzzle. Her result isn't saved, but follows from her tries and her
// help.
import ../share/help
import ./feedback { Mistake }

// Tries are numbered from 1. A correct one has no mistake.
pub data Try { number: Int, program: List<Text>, mistake: Mistake?, at: Moment }

// A decoy that was removed, and the number of the wrong try that it followed.
pub data Removal { line: Text, after_try: Int }

// It begins with her first try. If she has asked for the clue, `clue_after_try` is the number of
// the wrong try that she asked after.
pub data Progress {
  earlier: List<Try> = [],
  latest: Try,
  removals: List<Removal> = [],
  clue_after_try: Int? = none,
}

// A limit on what one learner can make the server store. She may go on trying after it.
const max_earlier_tries = 99

pub type Standing = untried | trying | helped | unaided

pub fn standing_of(progress: Progress?) -> Standing {
  claim (result is :untried) == (progress is none)
  claim (result is :helped | :unaided) == (progress is some(it) and it.latest.mistake is none)
  claim (result is :unaided)
    == (progress is some(it)
      and it.latest.mistake is none
      and it.removals.is_empty()
      and it.clue_after_try is none)

  some(work) = progress else return :untried
  if not work.is_solved() { return :trying }
  has_asked_for_clue = work.clue_after_try is not none
  if help.has_had_any(work.removals.size, has_asked_for_clue) { :helped } else { :unaided }
}

pub fn Progress.is_solved(self) -> Bool { @latest.mistake is none }

pub fn Progress.tries(self) -> List<Try> { @earlier + [@latest] }

pub spec fn Progress.times_removed(self, line: Text) -> Int {
  @removals.count(removal => removal.line == line)
}

pub fn Progress.add_removal(edit self, line: Text) {
  claim every text: Text {
    @times_removed(text) == (old self).times_removed(text) + Int(text == line)
  }

  claim @removals.starts_with(old @removals)

  @removals.push(Removal { line, after_try: @latest.number })
}

pub fn Progress.removed_lines(self) -> List<Text> {
  claim result.size == @removals.size and every at, line in result { line == @removals[at].line }
  claim every line: Text { result.count_of(line) == @times_removed(line) }

  @removals.map(removal => removal.line)
}

// Each wrong try earns one removal, and she can't save them up.
pub fn Progress.has_earned_removal(self) -> Bool {
  not @is_solved() and @removals.last()?.after_try != @latest.number
}

// Returns the progress after one more try. Checking the same program again changes nothing, so a
// second tab or an impatient click doesn't count against her.
pub fn with_try(
  progress: Progress?,
  program: List<Text>,
  mistake: Mistake?,
  at: Moment,
) -> Progress {
  var work = progress else return Progress { latest: Try { number: 1, program, mistake, at } }
  if work.latest.program == program { return work }
  if work.earlier.size < max_earlier_tries { work.earlier.push(work.latest) }
  work.latest = Try { number: work.latest.number + 1, program, mistake, at }
  work
}
