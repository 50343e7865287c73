// Runs of strikes in a part. A part repeats, so its last beat is followed by its first.
import ./notation { Note, RunLimit }

// Beats count from 0, and go on counting through the repeats.
pub fn strikes_at(part: [Note?], beat: Int) -> Bool {
  not part.is_empty() and part[beat.floor_mod(part.size)] is not none
}

// However long the part is played, there's a rest among any `limit + 1` beats in a row.
pub spec fn always_rests_in_time(part: [Note?], limit: Int) -> Bool {
  every start in 0..part.size {
    any beat in start..=start + limit { part[beat % part.size] is none }
  }
}

fn rests_in_time(part: [Note?], start: Size, limit: RunLimit) -> Bool {
  require start < part.size
  claim result == any beat in start..=start + limit { part[beat % part.size] is none }

  for beat in start..=start + limit {
    if part[beat % part.size] is none { return true }
  }

  false
}

pub fn is_within_limit(part: [Note?], limit: RunLimit) -> Bool {
  claim result == always_rests_in_time(part, limit)

  // A player who never rests is never let off, even if the melody is shorter than the limit.
  claim if result and not part.is_empty() { part.has(none) }

  for start in 0..part.size {
    if not rests_in_time(part, start, limit) { return false }
  }

  true
}

// All the strikes between two rests. It may go on past the last beat, into the repeat.
pub data Run { start: Int, length: Int }

// The runs that are over the limit. A part with no rest is one run, as long as the part.
pub fn tiring_runs(part: [Note?], limit: RunLimit) -> List<Run> {
  if not part.has(none) { return [Run { start: 0, length: part.size }] }

  var found = List<Run>()
  for start in 0..part.size {
    if strikes_at(part, start - 1) { continue }
    var length = 0
    while strikes_at(part, start + length) { length += 1 }
    if length > limit { found.push(Run { start, length }) }
  }

  found
}

// `beats` is the length of the part.
pub fn Run.covers(self, beat: Int, beats: Int) -> Bool {
  (beat - @start).floor_mod(beats) < @length
}

pub fn Run.last_beat(self, beats: Int) -> Int { (@start + @length - 1) % beats }
pub fn Run.crosses_repeat(self, beats: Int) -> Bool { @start + @length > beats }
pub fn Run.never_ends(self, beats: Int) -> Bool { @length == beats }
