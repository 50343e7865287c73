import ./keys { keys_of, telu, unrestricted }
import ./notation

pub fn line(text: Str) -> Line { notation.read_line(text) else panic("not a line") }

fn score_of(
  melody: Str,
  polos: Str,
  sangsih: Str,
  run_limit: RunLimit = 2,
  keys: Keys = unrestricted,
) -> Score {
  Score { melody: line(melody), run_limit, keys, polos: line(polos), sangsih: line(sangsih) }
}

test "parts that interlock pass, and may share a note" {
  expect score_of("3565 32.2", "3.6. 3...", ".5.5 .2.2").passes()
  expect score_of("3565 32.2", "35.5 3...", ".56. 32.2").passes()
}

test "a melody note that nobody strikes is a gap, and a melody's rest isn't" {
  gappy = score_of("3565 32.2", "3... 3...", ".5.5 .2..")
  expect gappy.gaps() == [2, 7] and not gappy.passes()
}

test "a wrong note doesn't cover its beat" {
  missed = score_of("3565", "3.1.", ".5.5")
  expect missed.gaps() == [2] and missed.wrong_notes(:polos) == [2]
  expect missed.wrong_notes(:sangsih).is_empty()
}

test "a wrong note fails a pair even if the partner covers the beat, or the melody rests" {
  clash = score_of("35.5", "3...", "15.5", run_limit: 3)
  expect clash.tally() == Tally { gaps: 0, wrong_notes: 1, tiring_runs: 0 } and not clash.passes()
  in_the_rest = score_of("35.5", "3.5.", ".5.5")
  expect in_the_rest.wrong_notes(:polos) == [2] and not in_the_rest.passes()
}

test "either part fails by a run that only shows around the repeat" {
  (tired, fresh) = ("35.. ..35", "..65 32..")
  expect score_of("3565 3235", tired, fresh, run_limit: 4).passes()
  expect not score_of("356. 3235", tired, "..6. 32..", run_limit: 3).passes()
  expect not score_of("356. 3235", "..6. 32..", tired, run_limit: 3).passes()
}

test "the tally adds up both parts" {
  expect score_of("3565 3212", "356. ..6.", ".1.. 5212").tally()
    == Tally { gaps: 2, wrong_notes: 3, tiring_runs: 2 }
}

test "a score passes exactly when its tally shows nothing to fix" {
  melody = line("35.6 5")
  beats: List<Note?> = [none, 3, 5, 6]
  (polos, sangsih) = (line(each("3..6 .", "35.. 5", "35.6 5")), line(each(".5.. 5", "...6 .")))
  var changed = polos
  changed[each(0..5)] = beats[each(0..4)]
  keys = each(copy unrestricted, telu(:either), keys_of("356", "56", :both))
  tried = Score { melody, run_limit: each(1..=3), keys, polos: changed, sangsih }
  expect tried.passes() == (tried.tally() == Tally { gaps: 0, wrong_notes: 0, tiring_runs: 0 })
}

test "in telu, a shared note is one gap until both parts strike it" {
  (melody, polos) = ("3563 5635 6536 5365", "35.3 5.35 .53. 53.5")
  expect score_of(melody, polos, ".56. 56.5 65.6 5.65", run_limit: 3, keys: telu(:both)).passes()

  lone = score_of(melody, polos, "..6. 56.5 65.6 5.65", run_limit: 3, keys: telu(:both))
  expect lone.gaps() == [1] and lone.tally() == Tally { gaps: 1, wrong_notes: 0, tiring_runs: 0 }
  expect not lone.passes() and lone.with_beat(:polos, 1, none).tally() == lone.tally()
  expect Score { ..lone, keys: telu(:either) }.passes()
}

test "strict turns stray off the keys, and those strikes cover nothing" {
  turns = score_of("3563 5653", "3.6. 5.5.", ".5.3 .6.3", keys: telu(:either))
  expect turns.wrong_notes(:polos) == [2] and turns.wrong_notes(:sangsih) == [3, 7]
  expect turns.gaps() == [2, 3, 7] and turns.tally().tiring_runs == 0 and not turns.passes()
  expect Score { ..turns, keys: unrestricted }.passes()
}

test "a strike off the keys is one wrong note, whatever else is there, and counts in a run" {
  strayed = score_of("356.", each("356.", "351."), "..6.", keys: telu(:either))
  expect strayed.tally() == Tally { gaps: 0, wrong_notes: 1, tiring_runs: 1 }
  expect not Score { ..strayed, run_limit: 3 }.passes()
}
