// Why every exercise that was saved before there were keys can still be passed, and so still opens.
// Nothing here runs in the app.
part of difficulty

import ../keys
import ../notation { Melody }
import ../runs { always_rests_in_time }

// What those exercises had to meet. They're now read with all seven keys.
fn allows_turns(melody: Melody, limit: RunLimit) -> Bool {
  limit > 1 or melody.size % 2 == 0 or melody.has(none)
}

pub proof fn earlier_exercises_can_be_passed(melody: Melody, run_limit: RunLimit) {
  require allows_turns(melody, run_limit)
  claim can_be_passed(Puzzle { melody, run_limit, keys: keys.unrestricted })

  prove taking_turns(melody, run_limit).passes()
}

// Each of them has an answer, which is to share out its beats by turns.
fn taking_turns(melody: Melody, limit: RunLimit) -> Score {
  claim never panics
  claim result.melody == melody and result.run_limit == limit and result.keys == keys.unrestricted
  claim if allows_turns(melody, limit) { result.passes() }

  (polos, sangsih) = (turns(melody, 0), turns(melody, 1))
  if allows_turns(melody, limit) {
    proof rests_between_turns(melody, limit, 0, polos)
    proof rests_between_turns(melody, limit, 1, sangsih)
  }

  Score { melody, run_limit: limit, keys: keys.unrestricted, polos, sangsih }
}

fn turns(melody: Melody, player: Int) -> Line {
  claim are_turns(melody, player, result)

  seam = melody.find(none) else 0
  List.filled_by(melody.size, beat => {
    turn = if beat < seam { beat + melody.size } else { beat }
    if turn % 2 == player { melody[beat] } else { none }
  })
}

// The players take turns. In a melody of odd length, someone has to have two turns in a row, and
// that's put at the beat `seam`.
spec fn are_turns(melody: [Note?], player: Int, part: [Note?]) -> Bool {
  seam = melody.find(none) else 0
  part.size == melody.size and every beat in 0..melody.size {
    turn = if beat < seam { beat + melody.size } else { beat }
    part[beat] == if turn % 2 == player { melody[beat] } else { none }
  }
}

proof fn rests_between_turns(melody: Melody, limit: RunLimit, player: Int, part: [Note?]) {
  require allows_turns(melody, limit) and 0 <= player <= 1 and are_turns(melody, player, part)
  claim always_rests_in_time(part, limit)

  prove every start in 0..part.size {
    any beat in start..=start + limit { part[beat % part.size] is none }
  } by {
    spec second = if start + 1 < part.size { start + 1 } else { 0 }
    spec third = if second + 1 < part.size { second + 1 } else { 0 }
    prove (start + 1) % part.size == second
    prove (start + 2) % part.size == third

    // The third beat is only needed at the seam, in a melody of odd length that has no rest.
    prove part[start] is none or part[second] is none or (limit > 1 and part[third] is none)
  }
}
