// Whether a melody, a run limit and keys make a fair exercise.
part proofs/difficulty

import ./keys
import ./notation { Line, max_limit, Melody, Note, RunLimit }
import ./puzzle { Puzzle }
import ./runs { always_rests_in_time }
import ./score { Score, Side }

pub fn can_be_passed(puzzle: Puzzle) -> Bool {
  claim result == puzzle.has_answer()

  puzzle.answer() is not none
}

// Why no two parts could pass.
pub type Obstacle = no_key(beat: Int, note: Note) | needs_limit(RunLimit) | no_limit_works

spec fn has_no_key(puzzle: Puzzle, beat: Int) -> Bool {
  puzzle.melody.get(beat) is some(some(note))
    and not puzzle.keys.polos.has(note)
    and not puzzle.keys.sangsih.has(note)
}

spec fn works_with(puzzle: Puzzle, run_limit: RunLimit) -> Bool {
  Puzzle { ..puzzle, run_limit }.has_answer()
}

pub fn obstacle(puzzle: Puzzle) -> Obstacle? {
  spec has_every_key = every beat in 0..puzzle.melody.size { not has_no_key(puzzle, beat) }
  claim (result is none) == puzzle.has_answer()
  claim if result is some(found) {
    match found {
      :no_key(beat, note) => has_no_key(puzzle, beat)
        and puzzle.melody[beat] == note
        and every earlier in 0..beat { not has_no_key(puzzle, earlier) }
      :needs_limit(smallest) => has_every_key
        and works_with(puzzle, smallest)
        and every limit: RunLimit { limit >= smallest or not works_with(puzzle, limit) }
      :no_limit_works => has_every_key and every limit: RunLimit { not works_with(puzzle, limit) }
    }
  }

  if can_be_passed(puzzle) { return none }

  for beat, sign in puzzle.melody {
    if sign is some(note)
        and not puzzle.keys.has(:polos, note)
        and not puzzle.keys.has(:sangsih, note) {
      return Obstacle.no_key(beat, note)
    }
  }

  for run_limit in 1..=max_limit {
    invariant every limit: RunLimit { limit >= run_limit or not works_with(puzzle, limit) }

    if can_be_passed(Puzzle { ..puzzle, run_limit }) { return Obstacle.needs_limit(run_limit) }
  }

  Obstacle.no_limit_works
}

pub fn Obstacle.reason(self) -> Text {
  why: Text = match self {
    :no_key(beat, note) => "Beat {beat + 1} has a {note}, which is on neither part's keys."
    :needs_limit(limit) => "The smallest limit that would work is {limit}."
    :no_limit_works => "With these keys, no limit up to {max_limit} would work."
  }

  "No pair could pass this. {why}"
}

// The brief lets such a pair pass, but there's then nothing to interlock.
pub fn can_be_played_alone(puzzle: Puzzle) -> Bool {
  claim result == any attempt: Score {
    puzzle.is_for(attempt)
      and attempt.passes()
      and (attempt.polos.all(beat => beat is none) or attempt.sangsih.all(beat => beat is none))
  }

  silence: Line = List.filled(puzzle.melody.size, none)
  puzzle.with_parts(copy puzzle.melody, silence).passes()
    or puzzle.with_parts(silence, copy puzzle.melody).passes()
}

// ## Exercises from before there were keys

// What those had to meet. They're read with all seven keys, and still have to pass `can_be_passed`.
pub fn allows_turns(melody: Melody, limit: RunLimit) -> Bool {
  limit > 1 or melody.size % 2 == 0 or melody.has(none)
}

// Each of them has an answer, which is to share out its beats by turns. Only proofs and tests call
// this.
pub fn taking_turns(melody: Melody, limit: RunLimit) -> Score {
  claim never panics
  claim result.melody == melody and result.run_limit == limit and result.keys == keys.unrestricted
  claim if allows_turns(melody, limit) { result.passes() }

  (polos, sangsih) = (turns(melody, 0), turns(melody, 1))
  if allows_turns(melody, limit) {
    proof rests_between_turns(melody, limit, 0, polos)
    proof rests_between_turns(melody, limit, 1, sangsih)
  }

  Score { melody, run_limit: limit, keys: keys.unrestricted, polos, sangsih }
}

pub proof fn earlier_exercises_can_be_passed(melody: Melody, run_limit: RunLimit) {
  require allows_turns(melody, run_limit)
  claim can_be_passed(Puzzle { melody, run_limit, keys: keys.unrestricted })

  refuses_only_the_impossible(taking_turns(melody, run_limit))
}

fn turns(melody: Melody, player: Int) -> Line {
  claim are_turns(melody, player, result)

  seam = melody.find(none) else 0
  List.filled_by(melody.size, beat => {
    turn = if beat < seam { beat + melody.size } else { beat }
    if turn % 2 == player { melody[beat] } else { none }
  })
}

// No exercise is refused that some pair could have passed.
pub proof fn refuses_only_the_impossible(attempt: Score) {
  spec puzzle = Puzzle { melody: attempt.melody, run_limit: attempt.run_limit, keys: attempt.keys }
  claim if attempt.passes() { can_be_passed(puzzle) }
}
