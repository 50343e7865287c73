// A score's limit and its faults, in words. People count beats from 1.
import ../../share/runs { Run }
import ../../share/score { Score, Side, Tally }

pub fn limit(run_limit: Int) -> Text {
  "Neither player may strike more than {run_limit.with_noun("beat", "beats")} in a row."
}

// Joins neighbors, as in "beats 1–3, 6". The beats have to be in order.
pub fn beat_list(beats: [Size]) -> Text {
  var spans = List<Text>(), first = 0
  for i, beat in beats {
    if i == 0 or beats[i - 1] != beat - 1 { first = beat }
    if beats.get(i + 1) == beat + 1 { continue }
    spans.push(if first == beat { "{beat + 1}" } else { "{first + 1}–{beat + 1}" })
  }

  noun = if beats.size == 1 { "beat" } else { "beats" }
  "{noun} {spans.join(", ")}"
}

pub fn gaps(score: Score) -> List<Text> {
  found = score.gaps()
  var said = List<Text>()
  unplayed = found.filter(beat => not Side.all.any(side => score.covers(side, beat)))
  if not unplayed.is_empty() { said.push("Nobody has the note on {beat_list(unplayed)}.") }

  // A gap that one part covers is a shared note, which the other has to strike too.
  for side in Side.all {
    missed = found.filter(beat => score.covers(side.other(), beat))
    if missed.is_empty() { continue }
    said.push("{side.label} is missing on {beat_list(missed)}, where both must strike.")
  }

  said
}

pub fn wrong_notes(score: Score) -> List<Text> {
  Side.all.flat_map(side => score.wrong_notes(side).map(beat => wrong_note(score, side, beat)))
}

fn wrong_note(score: Score, side: Side, beat: Size) -> Text {
  struck = score.part(side)[beat] else panic("a rest is never wrong")
  if not score.keys.has(side, struck) {
    return "{side.label} strikes {struck} on beat {beat + 1}, which is off that part's keys."
  }

  wanted = if score.melody[beat] is some(note) { "has {note}" } else { "rests" }
  "{side.label} strikes {struck} on beat {beat + 1}, where the melody {wanted}."
}

pub fn tiring_runs(score: Score) -> List<Text> {
  beats = score.melody.size
  Side.all.flat_map(side => score.tiring_runs(side).map(run => tiring_run(side, run, beats)))
}

fn tiring_run(side: Side, run: Run, beats: Int) -> Text {
  if run.never_ends(beats) { return "{side.label} never rests." }
  route = if run.crosses_repeat(beats) { "around the repeat to" } else { "to" }
  "{side.label} strikes {run.length} in a row, from beat {run.start + 1} {route} beat {run.last_beat(beats) + 1}."
}

// Such as "2 gaps, 1 tiring run".
pub fn faults(tally: Tally) -> Text {
  var found = List<Text>()
  if tally.gaps > 0 { found.push(tally.gaps.with_noun("gap", "gaps")) }
  if tally.wrong_notes > 0 {
    found.push(tally.wrong_notes.with_noun("wrong note", "wrong notes"))
  }

  if tally.tiring_runs > 0 {
    found.push(tally.tiring_runs.with_noun("tiring run", "tiring runs"))
  }

  if found.is_empty() { "Nothing to fix" } else { found.join(", ") }
}
