// Whether a melody and a run limit make a fair exercise.
part proofs/difficulty

import ./keys
import ./notation { Line, Melody, Note, RunLimit }
import ./runs { always_rests_in_time }
import ./score { Score }

pub const impossible_reason = "No pair could pass this. With a limit of 1 the players take strict turns, so the melody needs a rest or an even number of beats."

pub fn can_be_passed(melody: Melody, limit: RunLimit) -> Bool {
  limit > 1 or melody.size % 2 == 0 or melody.has(none)
}

// The brief lets such a pair pass, but there's then nothing to interlock.
pub fn can_be_played_alone(melody: Melody, limit: RunLimit) -> Bool {
  runs.is_within_limit(melody, limit)
}

// Every exercise that's accepted has an answer, which is to share out its beats by turns. Only
// proofs and tests call this, since finding an answer is the students' job.
pub fn taking_turns(melody: Melody, limit: RunLimit) -> Score {
  claim never panics
  claim result.melody == melody and result.run_limit == limit
  claim if can_be_passed(melody, limit) { result.passes() }

  (polos, sangsih) = (turns(melody, 0), turns(melody, 1))
  if can_be_passed(melody, limit) {
    proof rests_between_turns(melody, limit, 0, polos)
    proof rests_between_turns(melody, limit, 1, sangsih)
  }

  Score { melody, run_limit: limit, keys: keys.unrestricted, polos, sangsih }
}

fn turns(melody: Melody, player: Int) -> Line {
  claim are_turns(melody, player, result)

  seam = melody.find(none) else 0
  List.filled_by(melody.size, beat => {
    turn = if beat < seam { beat + melody.size } else { beat }
    if turn % 2 == player { melody[beat] } else { none }
  })
}

// No exercise is refused that some pair could have passed.
pub proof fn refuses_only_the_impossible(attempt: Score) {
  claim if attempt.passes() { can_be_passed(attempt.melody, attempt.run_limit) }

  if attempt.passes() and not can_be_passed(attempt.melody, attempt.run_limit) {
    // Whoever starts would also have the last beat, and so two in a row at the repeat.
    alternates(attempt, attempt.melody.size - 1)
  }
}
