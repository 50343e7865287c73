// Whether a melody and a run limit make a fair exercise.
import ./notation { Melody, Note, RunLimit }
import ./runs { always_rests_in_time }

pub const impossible_reason = "No pair could pass this. With a limit of 1 the players take strict turns, so the melody needs a rest or an even number of beats."

pub fn can_be_passed(melody: Melody, limit: RunLimit) -> Bool {
  limit > 1 or melody.size % 2 == 0 or melody.has(none)
}

// The brief lets such a pair pass, but there's then nothing to interlock.
pub fn can_be_played_alone(melody: Melody, limit: RunLimit) -> Bool {
  runs.is_within_limit(melody, limit)
}

// The players take turns. In a melody of odd length, someone has to have two turns in a row, and
// that's put at the beat `seam`.
spec fn turns(melody: [Note?], seam: Int, player: Int) -> [Note?] {
  range_list(0, melody.size).map(beat => {
    turn = if beat < seam { beat + melody.size } else { beat }
    if turn % 2 == player { melody[beat] } else { none }
  })
}

// Every exercise that's accepted has an answer, which is to share out its beats by turns.
pub proof fn taking_turns_passes(melody: Melody, limit: RunLimit) {
  require can_be_passed(melody, limit)

  spec seam = melody.find(none) else 0
  spec polos = turns(melody, seam, 0)
  spec sangsih = turns(melody, seam, 1)
  claim every beat in 0..melody.size {
    (polos[beat] == melody[beat] and sangsih[beat] is none)
      or (sangsih[beat] == melody[beat] and polos[beat] is none)
  }

  claim always_rests_in_time(polos, limit) and always_rests_in_time(sangsih, limit)

  rests_between_turns(melody, limit, seam, 0)
  rests_between_turns(melody, limit, seam, 1)
}

proof fn rests_between_turns(melody: Melody, limit: RunLimit, seam: Int, player: Int) {
  require can_be_passed(melody, limit) and seam == (melody.find(none) else 0) and 0 <= player <= 1

  spec part = turns(melody, seam, player)
  claim always_rests_in_time(part, limit)

  prove every start in 0..part.size {
    any beat in start..=start + limit { part[beat % part.size] is none }
  } by {
    spec second = if start + 1 < part.size { start + 1 } else { 0 }
    spec third = if second + 1 < part.size { second + 1 } else { 0 }
    prove start % part.size == start
    prove (start + 1) % part.size == second
    prove (start + 2) % part.size == third
    prove part[start] is none or part[second] is none or (limit > 1 and part[third] is none)
  }
}
