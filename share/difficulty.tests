import ./score { line, Score }

// Tries every way of giving each note to one of the players.
fn has_answer(melody: Melody, run_limit: RunLimit) -> Bool {
  for choice in 0..1 << melody.size {
    var polos = copy melody, sangsih = copy melody
    for beat in 0..melody.size {
      if (choice >> beat) & 1 == 1 { polos[beat] = none } else { sangsih[beat] = none }
    }

    attempt = Score { melody, run_limit, keys: keys.unrestricted, polos, sangsih }
    if attempt.passes() { return true }
  }

  false
}

test "an exercise is refused only if it has no answer" {
  melody = line(each("3565", "35653", "35.53", "3565 32", "3565 321", ".565 321"))
  limit = each(1..=3)
  expect can_be_passed(melody, limit) == has_answer(melody, limit)
}

test "taking turns through an odd number of beats uses a rest as the spare turn" {
  answer = taking_turns(line("35.53"), 1)
  expect answer.polos == line(".5..3") and answer.sangsih == line("3..5.") and answer.passes()
}

test "one player can play a melody alone if its own rests come often enough" {
  expect can_be_played_alone(line("35.6 5."), 2)
  expect not can_be_played_alone(line("35.6 5.2"), 2)
}
