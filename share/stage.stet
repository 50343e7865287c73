// How far a pair has got.
import ./score { Score }

// `tone` is the class that colors its badge.
pub table Stage | label: Str         | tone: Literal {
  not_started   | "Not started"      | "muted"
  writing       | "Writing"          | "hue-1"
  sent_back     | "Sent back"        | "warning"
  half_approved | "One has approved" | "hue-1"
  agreed        | "Ready to hand in" | "primary"
  unfinished    | "Unfinished"       | "muted"
  not_passed    | "Doesn't pass"     | "danger"
  passed        | "Passed"           | "success"
}

pub fn Stage.is_handed_in(self) -> Bool { self is :passed | :not_passed }

// The verdict on a hand-in, both in the server's lists and on the pair's screen.
pub fn of_hand_in(handed_in: Score) -> Stage {
  claim (result is :passed) == handed_in.passes() and result.is_handed_in()

  if handed_in.passes() { :passed } else { :not_passed }
}
