// Ranks the mistakes that learners have made on one puzzle.
import ../share/solution { Solution }
import ./progress { Progress, Try }

// A mistake by its lines alone, so that it's the same wherever in a program it was made.
pub type Slip =
  | used_decoy(line: Text)
  | extra_copy(line: Text)
  | too_early(line: Text, needs: Text)
  | out_of_order(line: Text)
  | left_out(line: Text)

pub fn slip_in(answer: Solution, attempt: Try) -> Slip? {
  slip: Slip = match try attempt.mistake {
    :spare(at) if answer.copies_needed(attempt.program[at]) == 0 => :used_decoy(attempt.program[at])
    :spare(at) => :extra_copy(attempt.program[at])
    :too_early(at, needs) => :too_early(attempt.program[at], needs)
    :out_of_order(at) => :out_of_order(attempt.program[at])
    :missing(line) => :left_out(line)
  }

  slip
}

pub data CommonMistake { slip: Slip, learners: Int = 0, times: Int = 0 }

// This goes by learners first, so that one who is stuck can't outweigh the rest of the club.
pub fn ranked(answer: Solution, everyones_work: [Progress]) -> List<CommonMistake> {
  var found = Map<Slip, CommonMistake>()
  for work in everyones_work {
    slips = work.tries().filter_map(attempt => slip_in(answer, attempt))
    for slip in Set.of(slips) {
      edit mistake = found.get_or_insert(slip, CommonMistake { slip })
      mistake.learners += 1
      mistake.times += slips.count(it => it == slip)
    }
  }

  found.values().sorted_by(mistake => (-mistake.learners, -mistake.times))
}
