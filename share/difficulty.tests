import ./keys { keys_of, telu, unrestricted }
import ./puzzle { passing_scores, puzzle_of }
import ./score { line }

// Tries every way of giving each note to one of the players.
fn has_answer(melody: Melody, run_limit: RunLimit) -> Bool {
  for choice in 0..1 << melody.size {
    var polos = copy melody, sangsih = copy melody
    for beat in 0..melody.size {
      if (choice >> beat) & 1 == 1 { polos[beat] = none } else { sangsih[beat] = none }
    }

    attempt = Score { melody, run_limit, keys: unrestricted, polos, sangsih }
    if attempt.passes() { return true }
  }

  false
}

test "an exercise is refused only if it has no answer" {
  melody = line(each("3565", "35653", "35.53", "3565 32", "3565 321", ".565 321"))
  limit = each(1..=3)
  expect can_be_passed(Puzzle { melody, run_limit: limit, keys: unrestricted })
    == has_answer(melody, limit)
}

test "taking turns through an odd number of beats uses a rest as the spare turn" {
  answer = taking_turns(line("35.53"), 1)
  expect answer.polos == line(".5..3") and answer.sangsih == line("3..5.") and answer.passes()
}

test "one player can play a melody alone if its own rests come often enough" {
  expect can_be_played_alone(puzzle_of("35.6 5.", 2, unrestricted))
  expect not can_be_played_alone(puzzle_of("35.6 5.2", 2, unrestricted))
}

test "one player can't play alone without every key, or if both must strike one" {
  expect can_be_played_alone(puzzle_of(each("35.3 53.5", "65.6 56.5"), 3, telu(:either)))
  doubled = puzzle_of("35.3 53.5", 3, telu(:both))
  expect can_be_passed(doubled) and not can_be_played_alone(doubled)
  expect can_be_played_alone(puzzle_of("33.3 ....", 3, telu(:both)))
  expect not can_be_played_alone(puzzle_of("35.6 53.5", 3, telu(:either)))
}

test "the smallest limit that works is given, counting around the repeat" {
  expect obstacle(puzzle_of("3356 533.", each(1, 2), telu(:either))) == Obstacle.needs_limit(3)
  expect obstacle(puzzle_of("3356 53..", 2, telu(:either))) is none
  expect obstacle(puzzle_of("3366 5633", 2, telu(:either))) == Obstacle.needs_limit(4)
  expect obstacle(puzzle_of("3333 3333 6", 7, telu(:either))) == Obstacle.needs_limit(8)
}

test "the first note that nobody has a key for is named, at any limit" {
  expect obstacle(puzzle_of("3565 3212", each(1..=8), telu(:either))) == Obstacle.no_key(5, 2)
}

test "no limit works if a player could never rest, or not within 8 beats" {
  (melody, keys) = each(
    ("3535", keys_of("35", "6")),
    ("3565", keys.Keys { ..unrestricted, sharing: :both }),
    ("3333 3333 36", telu(:either)),
  )

  expect obstacle(puzzle_of(melody, each(1..=8), keys)) == Obstacle.no_limit_works
}

type ShortMelody = List<Note?> where 4 <= it.size <= 7

// Each bit is a key.
fn keys_in(bits: u8) -> List<Note> { notation.all_notes.filter(note => (bits >> note) & 1 == 1) }

test "refusals and warnings agree with trying every two parts, whatever the keys" (
  line: ShortMelody,
  run_limit: RunLimit,
  polos: u8,
  sangsih: u8,
  sharing: keys.Sharing,
  covers_melody: Bool,
) {
  set_time_limit(2m)
  melody = Melody.of(line) else return

  // Random keys seldom cover a melody, so sangsih may be given whatever polos lacks.
  polos_keys = keys.PartKeys.of(keys_in(polos)) else return
  sangsih_keys =
    keys.PartKeys.of(keys_in(if covers_melody { sangsih | ~polos } else { sangsih })) else return
  puzzle = Puzzle {
    melody,
    run_limit,
    keys: keys.Keys { polos: polos_keys, sangsih: sangsih_keys, sharing },
  }

  passing = passing_scores(puzzle)
  expect can_be_played_alone(puzzle)
    == passing.any(score => Side.all.any(side => score.part(side).all(beat => beat is none)))

  found = obstacle(puzzle)
  expect (found is none) == not passing.is_empty()
  match found {
    none => {}
    some(:needs_limit(limit)) => {
      expect not passing_scores(Puzzle { ..puzzle, run_limit: limit }).is_empty()
      expect passing_scores(Puzzle { ..puzzle, run_limit: limit - 1 }).is_empty()
    }
    else => expect passing_scores(Puzzle { ..puzzle, run_limit: 8 }).is_empty()
  }
}
