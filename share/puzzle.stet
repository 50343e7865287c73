// Finding two parts that pass an exercise.
//
// All that one beat's choice means for the later beats is how many in a row each player has then
// struck. So the search goes through those streaks, and never tries the same ones twice on a beat.
import ./keys { Keys }
import ./notation { Line, Melody, RunLimit }
import ./score { Score, Side }

// All that a pair is judged by.
pub data Puzzle { melody: Melody, run_limit: RunLimit, keys: Keys }

pub fn Puzzle.of(score: Score) -> Puzzle {
  Puzzle { melody: score.melody, run_limit: score.run_limit, keys: score.keys }
}

pub fn Puzzle.with_parts(self, polos: Line, sangsih: Line) -> Score {
  Score { melody: @melody, run_limit: @run_limit, keys: @keys, polos, sangsih }
}

// How many beats in a row each player has just struck. It's 0 after a rest.
data Streaks { polos: Int, sangsih: Int }

fn Streaks.of(self, side: Side) -> Int {
  if side is :polos { @polos } else { @sangsih }
}

// Returns none if no two parts pass.
pub fn Puzzle.answer(self) -> Score? {
  // The parts repeat, so the players may come to the first beat with any streaks.
  for polos in 0..=@run_limit {
    for sangsih in 0..=@run_limit {
      start = Streaks { polos, sangsih }
      var dead_ends = Set<(Int, Streaks)>()
      if @finish(start, 0, start, edit dead_ends) is some(trail) {
        return @with_parts(@part_along(trail, :polos), @part_along(trail, :sangsih))
      }
    }
  }

  none
}

// Plays from `beat` to the end, which has to leave neither streak longer than it was at the start.
// Returns the streaks before each of those beats, and after the last.
fn Puzzle.finish(
  self,
  start: Streaks,
  beat: Int,
  before: Streaks,
  edit dead_ends: Set<(Int, Streaks)>,
) -> List<Streaks>? {
  if before.polos > @run_limit or before.sangsih > @run_limit { return none }
  if beat == @melody.size {
    return if before.polos <= start.polos and before.sangsih <= start.sangsih {
      [before]
    } else {
      none
    }
  }

  if dead_ends.has((beat, before)) { return none }
  for after in @choices(beat, before) {
    if @finish(start, beat + 1, after, edit dead_ends) is some(later) { return [before] + later }
  }

  dead_ends.add((beat, before))
  none
}

// The streaks after each way of playing a beat. Doubling a note that needn't be doubled only tires
// someone, so that's left out.
fn Puzzle.choices(self, beat: Int, before: Streaks) -> List<Streaks> {
  note = @melody[beat] else return [Streaks { polos: 0, sangsih: 0 }]
  (polos, sangsih) = (before.polos + 1, before.sangsih + 1)
  if @keys.needs_both(note) { return [Streaks { polos, sangsih }] }

  var found = List<Streaks>()
  if @keys.has(:polos, note) { found.push(Streaks { polos, sangsih: 0 }) }
  if @keys.has(:sangsih, note) { found.push(Streaks { polos: 0, sangsih }) }

  // The fresher player is tried first, so that the parts interlock where they can.
  if polos > sangsih { found.reversed() } else { found }
}

fn Puzzle.part_along(self, trail: [Streaks], side: Side) -> Line {
  List.filled_by(@melody.size, beat => if trail[beat + 1].of(side) > 0 {
    @melody[beat]
  } else {
    none
  })
}
