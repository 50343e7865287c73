import ./keys { telu, unrestricted }
import ./score { line }

pub fn puzzle_of(melody: Str, run_limit: RunLimit, keys: Keys) -> Puzzle {
  Puzzle { melody: line(melody), run_limit, keys }
}

// The slow way: try giving each note to polos, to sangsih and to both.
pub fn passing_scores(puzzle: Puzzle) -> List<Score> {
  var scores: List<Score> = [puzzle.with_parts(puzzle.melody, puzzle.melody)]
  for beat, note in puzzle.melody {
    if note is none { continue }
    scores += scores.flat_map(score => Side.all.map(side => score.with_beat(side, beat, none)))
  }

  scores.filter(score => score.passes())
}

fn written(answer: Score?) -> (Text, Text)? {
  answer.map(it => (notation.write_line(it.polos), notation.write_line(it.sangsih)))
}

test "the only parts that pass are the ones that are found" {
  expect written(puzzle_of("3563 5635 6536 5365", 3, telu(:both)).answer())
    == ("35.3 5.35 .53. 53.5", ".56. 56.5 65.6 5.65")
  expect written(puzzle_of("3356 53..", 2, telu(:either)).answer()) == ("33.. 53..", "..56 ....")
}

test "with all seven keys, the answer is to take turns" {
  expect written(puzzle_of("3563 5653", each(1..=8), unrestricted).answer())
    == ("3.6. 5.5.", ".5.3 .6.3")
}

// Every melody of this length on 3, 5, 6 and rests. In telu that's every kind of beat.
pub fn telu_melodies(beats: Int) -> List<Text> {
  if beats == 0 { return [""] }
  telu_melodies(beats - 1).flat_map(start => ["3", "5", "6", "."].map(sign => "{start}{sign}"))
}

test "an answer is found exactly when there is one, for every short melody in telu" {
  set_time_limit(2m)
  (beats, limit, keys) = (each(4, 5), each(1..=4), telu(each(:either, :both)))
  for melody in telu_melodies(beats) {
    if melody == ".".repeat(beats) { continue }
    puzzle = puzzle_of(melody, limit, keys)
    all = passing_scores(puzzle)
    expect if puzzle.answer() is some(found) { all.has(found) } else { all.is_empty() }
  }
}

test "the longest melody is given up on quickly, even if it only goes wrong at the end" {
  expect puzzle_of("5".repeat(23) + "3".repeat(9), each(1..=8), telu(:either)).answer() is none
  expect puzzle_of("5".repeat(24) + "3".repeat(8), 8, telu(:either)).answer()?.passes() == true
}
