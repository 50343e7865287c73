// Runs of strikes in a part. A part repeats, so its last beat is followed by its first.
part proofs/runs

import ./notation { Note, RunLimit }

// Beats count from 0, and go on counting through the repeats.
pub fn strikes_at(part: [Note?], beat: Int) -> Bool {
  claim if -part.size <= beat < 2 * part.size { result == is_struck(part, beat) }

  not part.is_empty() and part[beat.floor_mod(part.size)] is not none
}

// The same with no division, for a beat in this round, the one before or the one after.
spec fn is_struck(part: [Note?], beat: Int) -> Bool {
  shift = if beat < 0 { part.size } else if beat >= part.size { -part.size } else { 0 }
  part.get(beat + shift) is some(some(_))
}

// However long the part is played, there's a rest among any `limit + 1` beats in a row.
pub spec fn always_rests_in_time(part: [Note?], limit: Int) -> Bool {
  every start in 0..part.size {
    any beat in start..=start + limit { part[beat % part.size] is none }
  }
}

fn rests_in_time(part: [Note?], start: Size, limit: RunLimit) -> Bool {
  require start < part.size
  claim result == any beat in start..=start + limit { part[beat % part.size] is none }

  for beat in start..=start + limit {
    if part[beat % part.size] is none { return true }
  }

  false
}

pub fn is_within_limit(part: [Note?], limit: RunLimit) -> Bool {
  claim result == always_rests_in_time(part, limit)

  // A player who never rests is never let off, even if the melody is shorter than the limit.
  claim if result and not part.is_empty() { part.has(none) }

  for start in 0..part.size {
    if not rests_in_time(part, start, limit) { return false }
  }

  true
}

// All the strikes between two rests. It may go on past the last beat, into the repeat.
pub data Run { start: Int, length: Int }

spec fn is_all_strikes(part: [Note?], start: Int, length: Int) -> Bool {
  every beat in start..start + length { is_struck(part, beat) }
}

// A tiring run is over the limit, and has a rest just before it and just after it. A part with no
// rest is one such run, as long as the part.
pub spec fn is_tiring_run(part: [Note?], limit: Int, run: Run) -> Bool {
  if not part.has(none) { return run.start == 0 and run.length == part.size }

  0 <= run.start < part.size
    and limit < run.length < part.size
    and is_all_strikes(part, run.start, run.length)
    and not is_struck(part, run.start - 1)
    and not is_struck(part, run.start + run.length)
}

// Each tiring run once, in order.
pub fn tiring_runs(part: [Note?], limit: RunLimit) -> List<Run> {
  claim every run: Run { result.has(run) == is_tiring_run(part, limit, run) }
  claim every i in 1..result.size { result[i - 1].start < result[i].start }

  // A pair is never failed for a run that isn't shown, or shown one that doesn't fail them.
  claim if not part.is_empty() { result.is_empty() == always_rests_in_time(part, limit) }

  proof tires_only_in_a_run(part, limit)
  if not part.has(none) { return [Run { start: 0, length: part.size }] }

  var found = List<Run>()
  for start in 0..part.size {
    invariant every run in found { run.start < start and is_tiring_run(part, limit, run) }
    invariant every run: Run {
      if run.start < start and is_tiring_run(part, limit, run) { found.has(run) }
    }

    if strikes_at(part, start - 1) { continue }
    var length = 0
    while strikes_at(part, start + length) {
      invariant 0 <= length < part.size and is_all_strikes(part, start, length)

      length += 1
    }

    if length > limit { found.push(Run { start, length }) }
  }

  found
}

// `beats` is the length of the part.
pub fn Run.covers(self, beat: Int, beats: Int) -> Bool {
  spec end = @start + @length
  claim if 0 <= beat < beats and 0 <= @start < beats {
    result == (@start <= beat < end or beat + beats < end)
  }

  (beat - @start).floor_mod(beats) < @length
}

pub fn Run.last_beat(self, beats: Int) -> Int { (@start + @length - 1) % beats }
pub fn Run.crosses_repeat(self, beats: Int) -> Bool { @start + @length > beats }
pub fn Run.never_ends(self, beats: Int) -> Bool { @length == beats }
