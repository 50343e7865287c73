// Which parts a pair's screen shows. Each try but the latest is a hand-in, and the latest is one
// too while it's locked.
import ../../share/score { Score, Side }
import ../../src/pairs { PairPage }
import ./roll_input { Writing }

pub fn latest(pair: PairPage) -> Int {
  if pair.is_locked { pair.hand_ins.size - 1 } else { pair.hand_ins.size }
}

pub fn score_of_hand_in(pair: PairPage, position: Int) -> Score? {
  claim (result is not none) == (0 <= position < pair.hand_ins.size)
  claim if result is some(judged) {
    judged.melody == pair.score.melody
      and judged.run_limit == pair.score.run_limit
      and judged.keys == pair.score.keys
      and judged.polos == pair.hand_ins[position].polos
      and judged.sangsih == pair.hand_ins[position].sangsih
  }

  hand_in = try pair.hand_ins.get(position)
  Score { ..pair.score, polos: hand_in.polos, sangsih: hand_in.sangsih }
}

// A strike shows at once, before the server has it.
pub fn on_show(pair: PairPage, earlier_try: Int?, mine: Side?, unsaved: [Writing]) -> Score {
  // Whenever a student can approve, they're looking at the parts that `pair.versions` numbers.
  claim if not pair.is_locked and earlier_try is none and unsaved.is_empty() {
    result == pair.score
  }

  // A hand-in is shown as it was handed in: the one that's chosen, or else the one that's locked.
  spec position = earlier_try else if pair.is_locked { pair.hand_ins.size - 1 } else { -1 }
  claim if mine is none and 0 <= position < pair.hand_ins.size {
    score_of_hand_in(pair, position) == result
  }

  var score = score_of_hand_in(pair, earlier_try else latest(pair)) else pair.score
  if mine is some(side) {
    for writing in unsaved { score = score.with_beat(side, writing.beat, writing.note) }
  }

  score
}
