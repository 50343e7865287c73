import ./notation

fn part(text: Str) -> List<Note?> { notation.read_line(text) else panic("not a part") }

test "a run as long as the limit is allowed, and one beat more isn't" {
  expect is_within_limit(part("33.5 6..."), 2)
  expect not is_within_limit(part("335. 6..."), 2)
  expect tiring_runs(part("335. 6655 .1.."), 2)
    == [Run { start: 0, length: 3 }, Run { start: 4, length: 4 }]
}

test "a run is counted around the repeat" {
  expect not is_within_limit(part("35.. ...6"), 2)
  [run] = tiring_runs(part("35.. ...6"), 2) else panic("there's one run")
  expect run == Run { start: 7, length: 3 } and run.crosses_repeat(8) and run.last_beat(8) == 1
  expect [0, 1, 2, 3, 4, 5, 6, 7].filter(beat => run.covers(beat, 8)) == [0, 1, 7]
}

test "a run that ends on the last beat doesn't cross the repeat" {
  expect not tiring_runs(part(".356"), 2)[0].crosses_repeat(4)
}

test "a part with no rest exceeds even a limit that's longer than the melody" {
  expect not is_within_limit(part("3565"), 8)
  expect tiring_runs(part("3565"), 8)[0].never_ends(4)
}

// The slow way: play the part many times over, and measure the run that a beat in the middle is in.
fn is_in_tiring_run(line: [Note?], limit: Int, beat: Int) -> Bool {
  played = line.map(it => if it is none { "." } else { "x" }).join("").repeat(21)
  middle = 10 * line.size + beat
  run_start = (played.bytes[..=middle].find_last('.') else -1) + 1
  run_end = middle + (played.bytes[middle..].find('.') else played.size - middle)
  run_end - run_start > limit
}

test "the runs that are shown are those that are heard, for every rhythm of up to 9 beats" {
  for beats in 4..=9 {
    for rhythm in 0..1 << beats { expect_runs_as_heard(beats, rhythm) }
  }
}

type Beats = Int where 10 <= it <= notation.max_beats

// Putting two rhythms together leaves few rests, so that runs get as long as the higher limits.
test "the runs that are shown are those that are heard, in a longer part" (
  beats: Beats,
  first: u32,
  second: u32,
) {
  expect_runs_as_heard(beats, first)
  expect_runs_as_heard(beats, first | second)
}

test "the longest part's runs are found wherever its only rest is" {
  for rest in 0..32 { expect_runs_as_heard(32, 0xffff_ffff ^ (1 << rest)) }
}

// Each bit of `rhythm` is a strike.
fn expect_runs_as_heard(beats: Int, rhythm: Int) {
  line: List<Note?> =
    List.filled_by(beats, beat => if (rhythm >> beat) & 1 == 1 { Note.of(1) } else { none })
  for limit in 1..=8 {
    runs = tiring_runs(line, limit)
    expect runs.is_empty() == is_within_limit(line, limit)
    for beat in 0..beats {
      expect runs.any(run => run.covers(beat, beats)) == is_in_tiring_run(line, limit, beat)
    }
  }
}
