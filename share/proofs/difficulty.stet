// Why taking turns keeps to the limit, and why nothing else helps when it doesn't.
part of difficulty

// The players take turns. In a melody of odd length, someone has to have two turns in a row, and
// that's put at the beat `seam`.
spec fn are_turns(melody: [Note?], player: Int, part: [Note?]) -> Bool {
  seam = melody.find(none) else 0
  part.size == melody.size and every beat in 0..melody.size {
    turn = if beat < seam { beat + melody.size } else { beat }
    part[beat] == if turn % 2 == player { melody[beat] } else { none }
  }
}

proof fn rests_between_turns(melody: Melody, limit: RunLimit, player: Int, part: [Note?]) {
  require can_be_passed(melody, limit) and 0 <= player <= 1 and are_turns(melody, player, part)
  claim always_rests_in_time(part, limit)

  prove every start in 0..part.size {
    any beat in start..=start + limit { part[beat % part.size] is none }
  } by {
    spec second = if start + 1 < part.size { start + 1 } else { 0 }
    spec third = if second + 1 < part.size { second + 1 } else { 0 }
    prove (start + 1) % part.size == second
    prove (start + 2) % part.size == third

    // The third beat is only needed at the seam, in a melody of odd length that has no rest.
    prove part[start] is none or part[second] is none or (limit > 1 and part[third] is none)
  }
}

// With a limit of 1 and no rest in the melody, whoever starts has every other beat, and no more.
proof fn alternates(attempt: Score, beat: Int) {
  require attempt.passes() and attempt.run_limit == 1 and not attempt.melody.has(none)
  require 0 <= beat < attempt.melody.size

  spec starter = if attempt.polos[0] is none { attempt.sangsih } else { attempt.polos }
  claim (starter[beat] is not none) == (beat % 2 == 0)

  if beat > 0 {
    alternates(attempt, beat - 1)
    rests_after_a_strike(attempt.polos, beat - 1)
  }
}

proof fn rests_after_a_strike(part: [Note?], beat: Int) {
  require always_rests_in_time(part, 1) and 0 <= beat < part.size

  spec next = if beat + 1 < part.size { beat + 1 } else { 0 }
  claim part[beat] is none or part[next] is none
}
