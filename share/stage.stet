// How far a pair has got. `tone` is the class that colors its badge.
pub table Stage | label: Str         | tone: Literal {
  not_started   | "Not started"      | "muted"
  writing       | "Writing"          | "hue-1"
  sent_back     | "Sent back"        | "warning"
  half_approved | "One has approved" | "hue-1"
  agreed        | "Ready to hand in" | "primary"
  unfinished    | "Unfinished"       | "muted"
  not_passed    | "Doesn't pass"     | "danger"
  passed        | "Passed"           | "success"
}

pub fn Stage.is_handed_in(self) -> Bool { self is :passed | :not_passed }
