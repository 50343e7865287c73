// Finding two parts that pass an exercise.
//
// All that one beat's choice means for the later beats is how many in a row each player has then
// struck. So the search goes through those streaks, and never tries the same ones twice on a beat.
part proofs/puzzle

import ./keys { Keys }
import ./notation { Line, Melody, Note, RunLimit }
import ./runs { always_rests_in_time }
import ./score { Score, Side }

// All that a pair is judged by.
pub data Puzzle { melody: Melody, run_limit: RunLimit, keys: Keys }

pub spec fn Puzzle.is_for(self, score: Score) -> Bool {
  score.melody == @melody and score.run_limit == @run_limit and score.keys == @keys
}

pub spec fn Puzzle.has_answer(self) -> Bool {
  any attempt: Score { @is_for(attempt) and attempt.passes() }
}

pub fn Puzzle.with_parts(self, polos: Line, sangsih: Line) -> Score {
  Score { melody: @melody, run_limit: @run_limit, keys: @keys, polos, sangsih }
}

// How many beats in a row each player has just struck. It's 0 after a rest.
data Streaks { polos: Int, sangsih: Int }

fn Streaks.of(self, side: Side) -> Int {
  if side is :polos { @polos } else { @sangsih }
}

// Returns none if no two parts pass.
pub fn Puzzle.answer(self) -> Score? {
  claim (result is not none) == @has_answer()
  claim if result is some(found) { @is_for(found) and found.passes() }

  // The parts repeat, so the players may come to the first beat with any streaks.
  for polos in 0..=@run_limit {
    invariant every tried: Streaks {
      if tried.polos < polos { not @can_finish_from(tried) }
    }

    for sangsih in 0..=@run_limit {
      invariant every tried: Streaks {
        if tried.polos == polos and tried.sangsih < sangsih { not @can_finish_from(tried) }
      }

      start = Streaks { polos, sangsih }
      var dead_ends = Set<(Int, Streaks)>()
      if @finish(start, 0, start, edit dead_ends) is some(trail) { return @score_along(trail) }
    }
  }

  prove every attempt: Score { not (@is_for(attempt) and attempt.passes()) } by {
    if @is_for(attempt) and attempt.passes() { has_a_start(attempt, self) }
  }

  none
}

// Plays from `beat` to the end, which has to leave neither streak longer than it was at the start.
// Returns the streaks before each of those beats, and after the last.
fn Puzzle.finish(
  self,
  start: Streaks,
  beat: Int,
  before: Streaks,
  edit dead_ends: Set<(Int, Streaks)>,
) -> List<Streaks>? {
  proved require 0 <= beat <= @melody.size and before.polos >= 0 and before.sangsih >= 0
  proved require @are_dead_ends(start, dead_ends)
  claim terminates
  claim @are_dead_ends(start, dead_ends)
  claim match result {
    some(trail) => @is_trail(start, beat, trail) and trail[0] == before
    none => not @can_finish(start, beat, before.polos, before.sangsih)
  }

  if before.polos > @run_limit or before.sangsih > @run_limit { return none }
  if beat == @melody.size {
    if before.polos > start.polos or before.sangsih > start.sangsih { return none }
    return [before]
  }

  if dead_ends.has((beat, before)) { return none }
  choices = @choices(beat, before)
  for at, after in choices {
    invariant @are_dead_ends(start, dead_ends)
    invariant every it in choices[..at] { not @can_finish(start, beat + 1, it.polos, it.sangsih) }

    // allow(deep-input): Each call is a beat later, and a melody has at most 32.
    if @finish(start, beat + 1, after, edit dead_ends) is some(later) { return [before] + later }
  }

  dead_ends.add((beat, before))
  none
}

// The streaks after each way of playing a beat. Doubling a note that needn't be doubled only tires
// someone, so that's left out.
fn Puzzle.choices(self, beat: Int, before: Streaks) -> List<Streaks> {
  claim every after: Streaks { result.has(after) == @is_choice(beat, before, after) }

  note = @melody[beat] else return [Streaks { polos: 0, sangsih: 0 }]
  (polos, sangsih) = (before.polos + 1, before.sangsih + 1)
  if @keys.needs_both(note) { return [Streaks { polos, sangsih }] }

  var found = List<Streaks>()
  if @keys.has(:polos, note) { found.push(Streaks { polos, sangsih: 0 }) }
  if @keys.has(:sangsih, note) { found.push(Streaks { polos: 0, sangsih }) }

  // The fresher player is tried first, so that the parts interlock where they can.
  if polos > sangsih { found.reversed() } else { found }
}

fn Puzzle.score_along(self, trail: [Streaks]) -> Score {
  proved require not trail.is_empty() and @is_trail(trail[0], 0, trail)
  claim @is_for(result) and result.passes()

  (polos, sangsih) = (@part_along(trail, :polos), @part_along(trail, :sangsih))
  proof keeps_to_the_limit(trail, :polos, polos, @run_limit)
  proof keeps_to_the_limit(trail, :sangsih, sangsih, @run_limit)
  @with_parts(polos, sangsih)
}

fn Puzzle.part_along(self, trail: [Streaks], side: Side) -> Line {
  List.filled_by(@melody.size, beat => if trail[beat + 1].of(side) > 0 {
    @melody[beat]
  } else {
    none
  })
}
