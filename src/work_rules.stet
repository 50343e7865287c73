// How a pair's work may change. `State.rules` holds every mutation to these, and no mutation calls
// them, so that one slip can't change both the code and its rule.
import ../share/score { Side }
import ./work { Part, Seat, Work }

// One change to a pair's work. `seat` is that of whoever made it, or none for a stranger.
pub data Step { was: Work, now: Work, seat: Seat? }

fn Step.is_by(self, side: Side) -> Bool { @seat == Seat.player(side) }

fn is_same_writing(was: Part, now: Part) -> Bool {
  was.notes == now.notes and was.version == now.version
}

pub fn changes_only_own_part(step: Step) -> Bool {
  (step.is_by(:polos) or is_same_writing(step.was.polos, step.now.polos))
    and (step.is_by(:sangsih) or is_same_writing(step.was.sangsih, step.now.sangsih))
}

pub fn makes_new_versions(step: Step) -> Bool {
  is_versioned(step.was.polos, step.now.polos) and is_versioned(step.was.sangsih, step.now.sangsih)
}

fn is_versioned(was: Part, now: Part) -> Bool {
  is_same_writing(was, now) or (now.version > was.version and now.notes.size == was.notes.size)
}
