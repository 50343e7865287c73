// How a pair's work may change. `State.rules` holds every mutation to these, and no mutation calls
// them, so that one slip can't change both the code and its rule.
import ../share/puzzle { Puzzle }
import ../share/score { Side }
import ./work { Part, Seat, Versions, Work }

// One change to a pair's work. `seat` is that of whoever made it, or none for a stranger.
// `is_closing` says that the same change closes the pair's exercise, which only its composer can
// do.
pub data Step { was: Work, now: Work, seat: Seat?, is_closing: Bool = false }

fn Step.is_by(self, side: Side) -> Bool { @seat == Seat.player(side) }

fn is_same_writing(was: Part, now: Part) -> Bool {
  was.notes == now.notes and was.version == now.version
}

pub fn changes_only_own_part(step: Step) -> Bool {
  (step.is_by(:polos) or is_same_writing(step.was.polos, step.now.polos))
    and (step.is_by(:sangsih) or is_same_writing(step.was.sangsih, step.now.sangsih))
}

pub fn makes_new_versions(step: Step) -> Bool {
  is_versioned(step.was.polos, step.now.polos) and is_versioned(step.was.sangsih, step.now.sangsih)
}

fn is_versioned(was: Part, now: Part) -> Bool {
  is_same_writing(was, now) or (now.version > was.version and now.notes.size == was.notes.size)
}

fn Step.is_sending_back(self) -> Bool { @was.is_locked and not @now.is_locked }

fn current_versions(of: Work) -> Versions {
  Versions { polos: of.polos.version, sangsih: of.sangsih.version }
}

pub fn approves_only_for_self(step: Step) -> Bool {
  is_own_approval(step, :polos, step.was.polos.approved, step.now.polos.approved)
    and is_own_approval(step, :sangsih, step.was.sangsih.approved, step.now.sangsih.approved)
}

fn is_own_approval(step: Step, side: Side, was: Versions?, now: Versions?) -> Bool {
  if now == was { return true }
  if now is none { return step.is_by(side) or step.is_sending_back() }
  step.is_by(side) and now == current_versions(step.was)
}

pub fn hands_in_only_approved(step: Step) -> Bool {
  Step { was, now, .. } = step
  is_locking = now.is_locked and not was.is_locked
  if not is_locking { return now.hand_ins.size <= was.hand_ins.size }

  latest = now.hand_ins.last() else return false
  (step.is_by(:polos) or step.is_by(:sangsih) or step.is_closing)
    and latest.is_collected == step.is_closing
    and now.hand_ins.size == was.hand_ins.size + 1
    and was.polos.approved == latest.versions
    and was.sangsih.approved == latest.versions
    and latest.versions == current_versions(was)
    and latest.polos == was.polos.notes
    and latest.sangsih == was.sangsih.notes
}

// What closing an exercise does to each of its pairs.
pub fn collects_if_finished(was: Work, now: Work, puzzle: Puzzle) -> Bool {
  is_finished = not was.is_locked
    and was.polos.approved == current_versions(was)
    and was.sangsih.approved == current_versions(was)
    and puzzle.with_parts(was.polos.notes, was.sangsih.notes).passes()
  if is_finished { now.is_locked } else { now == was }
}

pub fn respects_lock(step: Step) -> Bool {
  Step { was, now, .. } = step
  if now.is_locked { return now.polos == was.polos and now.sangsih == was.sangsih }
  not was.is_locked
    or (step.seat == Seat.composer and now.polos.approved is none and now.sangsih.approved is none)
}

pub fn keeps_hand_ins(step: Step) -> Bool {
  earlier = step.was.hand_ins
  step.now.hand_ins.size >= earlier.size and step.now.hand_ins[..earlier.size] == earlier
}
