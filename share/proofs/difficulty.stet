// Why taking turns keeps to the limit.
part of difficulty

// The players take turns. In a melody of odd length, someone has to have two turns in a row, and
// that's put at the beat `seam`.
spec fn are_turns(melody: [Note?], player: Int, part: [Note?]) -> Bool {
  seam = melody.find(none) else 0
  part.size == melody.size and every beat in 0..melody.size {
    turn = if beat < seam { beat + melody.size } else { beat }
    part[beat] == if turn % 2 == player { melody[beat] } else { none }
  }
}

proof fn rests_between_turns(melody: Melody, limit: RunLimit, player: Int, part: [Note?]) {
  require allows_turns(melody, limit) and 0 <= player <= 1 and are_turns(melody, player, part)
  claim always_rests_in_time(part, limit)

  prove every start in 0..part.size {
    any beat in start..=start + limit { part[beat % part.size] is none }
  } by {
    spec second = if start + 1 < part.size { start + 1 } else { 0 }
    spec third = if second + 1 < part.size { second + 1 } else { 0 }
    prove (start + 1) % part.size == second
    prove (start + 2) % part.size == third

    // The third beat is only needed at the seam, in a melody of odd length that has no rest.
    prove part[start] is none or part[second] is none or (limit > 1 and part[third] is none)
  }
}
