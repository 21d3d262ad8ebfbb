// Ranks the mistakes that learners have made on one puzzle.
import ../share/solution { Solution }
import ./feedback { Mistake }
import ./progress { Progress, Try }

// A mistake by its lines alone, so that it's the same wherever in a program it was made.
pub type Slip =
  | used_decoy(line: Text)
  | extra_copy(line: Text)
  | too_early(line: Text, needs: Text)
  | out_of_order(line: Text)
  | interrupts(line: Text, opening: Text)
  | left_out(line: Text)
  | too_few_copies(line: Text)

// What each one tells a mentor about a program.
pub spec fn Slip.is_true_of(self, answer: Solution, program: [Text]) -> Bool {
  match self {
    :used_decoy(line) => program.has(line) and answer.copies_needed(line) == 0
    :extra_copy(line) => 0 < answer.copies_needed(line) < program.count_of(line)
    :too_early(line, needs) => any at, placed in program {
      placed == line and Mistake.too_early(at, needs).is_true_of(answer, program)
    }
    :out_of_order(line) => any at, placed in program {
      placed == line and Mistake.out_of_order(at).is_true_of(answer, program)
    }
    :interrupts(line, opening) => any at, placed in program {
      placed == line and Mistake.interrupts(at, opening).is_true_of(answer, program)
    }
    :left_out(line) => not program.has(line) and answer.copies_needed(line) > 0
    :too_few_copies(line) => program.count_of(line) < answer.copies_needed(line)
  }
}

pub fn slip_in(answer: Solution, attempt: Try) -> Slip? {
  claim (result is none) == (attempt.mistake is none)
  claim if attempt.mistake is some(mistake) and mistake.is_true_of(answer, attempt.program) {
    result is some(slip) and slip.is_true_of(answer, attempt.program)
  }

  slip: Slip = match try attempt.mistake {
    :spare(at) if answer.copies_needed(attempt.program[at]) == 0 => :used_decoy(attempt.program[at])
    :spare(at) => :extra_copy(attempt.program[at])
    :too_early(at, needs) => :too_early(attempt.program[at], needs)
    :out_of_order(at) => :out_of_order(attempt.program[at])
    :interrupts(at, opening) => :interrupts(attempt.program[at], opening)
    :missing(line) if answer.copies_needed(line) > 1 => :too_few_copies(line)
    :missing(line) => :left_out(line)
  }

  slip
}

pub data CommonMistake { slip: Slip, learners: Int = 0, times: Int = 0 }

// Whether these are the right figures for `slips`, which has a list of each learner's.
pub spec fn are_counted(mistakes: [CommonMistake], slips: [List<Slip>]) -> Bool {
  mistakes.all_distinct(mistake => mistake.slip)
    and (every hers in slips {
      every slip in hers {
        any mistake in mistakes { mistake.slip == slip }
      }
    })
    and every mistake in mistakes {
      mistake.learners == slips.count(hers => hers.has(mistake.slip))
        and mistake.times == slips.sum(hers => hers.count_of(mistake.slip))
        and mistake.learners > 0
    }
}

// There's one for each wrong try that's been kept.
pub fn slips_in(answer: Solution, work: Progress) -> List<Slip> {
  claim result == (work.earlier + [work.latest]).filter_map(attempt => slip_in(answer, attempt))

  work.tries().filter_map(attempt => slip_in(answer, attempt))
}

// This goes by learners first, so that one who is stuck can't outweigh the rest of the club.
pub fn ranked(answer: Solution, everyones_work: [Progress]) -> List<CommonMistake> {
  claim are_counted(result, everyones_work.map(work => slips_in(answer, work)))
  claim every at in 1..result.size {
    (result[at - 1].learners, result[at - 1].times) >= (result[at].learners, result[at].times)
  }

  slips = everyones_work.map(work => slips_in(answer, work))
  var found = Map<Slip, CommonMistake>()
  for at, hers in slips {
    invariant is_tally(found, slips[..at])

    add_learner(edit found, hers)
  }

  found.values().sorted_by(mistake => (-mistake.learners, -mistake.times))
}

spec fn is_tally(found: Map<Slip, CommonMistake>, slips: [List<Slip>]) -> Bool {
  (every slip, mistake in found { mistake.slip == slip and mistake.learners > 0 })
    and every slip: Slip {
      (found.get(slip)?.learners else 0) == slips.count(hers => hers.has(slip))
        and (found.get(slip)?.times else 0) == slips.sum(hers => hers.count_of(slip))
    }
}

fn add_learner(edit found: Map<Slip, CommonMistake>, hers: [Slip]) {
  claim every slip: Slip {
    if hers.has(slip) {
      found.get(slip) is some(now)
        and now.slip == ((old found).get(slip)?.slip else slip)
        and now.learners == ((old found).get(slip)?.learners else 0) + 1
        and now.times == ((old found).get(slip)?.times else 0) + hers.count_of(slip)
    } else {
      found.get(slip) == (old found).get(slip)
    }
  }

  for slip in Set.of(hers) {
    edit mistake = found.get_or_insert(slip, CommonMistake { slip })
    mistake.learners += 1
    mistake.times += hers.count(it => it == slip)
  }
}
