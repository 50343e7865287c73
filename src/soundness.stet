// How a pair's rows agree with one another. The verdicts rest on this, and `State.invariants` holds
// every saved row to it, including those from a backup or another release.
import ./rules
import ./state { State }
import ./work { Versions, Work }

// A pair has an exercise, and work that fits its melody. There's no work without a pair.
pub spec fn is_sound_at(db: State, pair_id: Str) -> Bool {
  pair = db.pairs.row(pair_id) else return db.work.row(pair_id) is none
  db.exercises.row(pair.exercise_id) is some(exercise)
    and db.work.row(pair_id)?.owner == pair_id
    and db.saved_work(pair_id) is some(saved)
    and fits(saved, exercise.melody.size)
    and is_as_handed_in(saved)
}

pub spec fn is_sound(db: State) -> Bool {
  every pair_id: Text { is_sound_at(db, pair_id) }
}

pub fn changed_pairs_are_sound(before: State, after: State) -> Bool {
  // At a start, `before` is empty. A proof can follow a walk there, but not `all_changes`.
  if before.pairs.size() == 0 { return all_pairs_are_sound(after) }

  after.pairs.all_changes(before.pairs, (id, _, _) => has_sound_rows(after, id))
    and after.work.all_changes(before.work, (id, _, _) => has_sound_rows(after, id))
}

fn all_pairs_are_sound(db: State) -> Bool {
  claim result == is_sound(db)

  db.pairs.all().keys().all(id => has_sound_rows(db, id))
    and db.work.all().keys().all(id => db.pairs.has(id))
}

fn has_sound_rows(db: State, pair_id: Str) -> Bool {
  claim result == is_sound_at(db, pair_id)

  pair = db.pairs.get(pair_id) else return not db.work.has(pair_id)
  exercise = db.exercises.get(pair.exercise_id) else return false
  stored = db.work.get(pair_id) else return false
  saved = rules.inside(stored)
  stored.owner == pair_id and fits(saved, exercise.melody.size) and is_as_handed_in(saved)
}

fn fits(saved: Work, beats: Int) -> Bool {
  saved.polos.notes.size == beats
    and saved.hand_ins.all(it => it.polos.size == beats and it.sangsih.size == beats)
}

// Locked parts are the latest hand-in, and both students' approvals are of it.
fn is_as_handed_in(saved: Work) -> Bool {
  if not saved.is_locked { return true }
  latest = saved.hand_ins.last() else return false
  latest.polos == saved.polos.notes
    and latest.sangsih == saved.sangsih.notes
    and latest.versions == Versions { polos: saved.polos.version, sangsih: saved.sangsih.version }
    and saved.polos.approved == latest.versions
    and saved.sangsih.approved == latest.versions
}
