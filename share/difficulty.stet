// Whether a melody, a run limit and keys make a fair exercise.
part proofs/earlier_exercises

import ./notation { Line, max_limit, Note, RunLimit }
import ./puzzle { Puzzle }
import ./score { Score, Side }

pub fn can_be_passed(puzzle: Puzzle) -> Bool {
  // So no exercise is refused that some pair could have passed.
  claim result == puzzle.has_answer()

  puzzle.answer() is not none
}

// Why no two parts could pass.
pub type Obstacle = no_key(beat: Int, note: Note) | needs_limit(RunLimit) | no_limit_works

spec fn has_no_key(puzzle: Puzzle, beat: Int) -> Bool {
  puzzle.melody.get(beat) is some(some(note))
    and not puzzle.keys.polos.has(note)
    and not puzzle.keys.sangsih.has(note)
}

spec fn works_with(puzzle: Puzzle, run_limit: RunLimit) -> Bool {
  Puzzle { ..puzzle, run_limit }.has_answer()
}

pub fn obstacle(puzzle: Puzzle) -> Obstacle? {
  spec has_every_key = every beat in 0..puzzle.melody.size { not has_no_key(puzzle, beat) }
  claim (result is none) == puzzle.has_answer()
  claim if result is some(found) {
    match found {
      :no_key(beat, note) => has_no_key(puzzle, beat)
        and puzzle.melody[beat] == note
        and every earlier in 0..beat { not has_no_key(puzzle, earlier) }
      :needs_limit(smallest) => has_every_key
        and works_with(puzzle, smallest)
        and every limit: RunLimit { limit >= smallest or not works_with(puzzle, limit) }
      :no_limit_works => has_every_key and every limit: RunLimit { not works_with(puzzle, limit) }
    }
  }

  if can_be_passed(puzzle) { return none }

  for beat, sign in puzzle.melody {
    if sign is some(note)
        and not puzzle.keys.has(:polos, note)
        and not puzzle.keys.has(:sangsih, note) {
      return Obstacle.no_key(beat, note)
    }
  }

  for run_limit in 1..=max_limit {
    invariant every limit: RunLimit { limit >= run_limit or not works_with(puzzle, limit) }

    if can_be_passed(Puzzle { ..puzzle, run_limit }) { return Obstacle.needs_limit(run_limit) }
  }

  Obstacle.no_limit_works
}

pub fn Obstacle.reason(self) -> Text {
  why: Text = match self {
    :no_key(beat, note) => "Beat {beat + 1} has a {note}, which is on neither part's keys."
    :needs_limit(limit) => "The smallest limit that would work is {limit}."
    :no_limit_works => "With these keys, no limit up to {max_limit} would work."
  }

  "No pair could pass this. {why}"
}

// The brief lets such a pair pass, but there's then nothing to interlock.
pub fn can_be_played_alone(puzzle: Puzzle) -> Bool {
  claim result == any attempt: Score {
    puzzle.is_for(attempt)
      and attempt.passes()
      and (attempt.polos.all(beat => beat is none) or attempt.sangsih.all(beat => beat is none))
  }

  silence: Line = List.filled(puzzle.melody.size, none)
  puzzle.with_parts(copy puzzle.melody, silence).passes()
    or puzzle.with_parts(silence, copy puzzle.melody).passes()
}
