// Handing in finished work as its exercise closes.
import server/backend { Tx }
import server/private_rows { Private }
import ./access { Desk }
import ./roles { Role }
import ./soundness
import ./state { State }
import ./work { Work }

// The pair is in this exercise, and both have approved parts that pass and aren't handed in.
pub spec fn is_due(db: State, exercise_id: Str, pair_id: Str) -> Bool {
  db.pairs.row(pair_id)?.exercise_id == exercise_id
    and db.exercises.row(exercise_id) is some(exercise)
    and db.saved_work(pair_id) is some(saved)
    and not saved.is_locked
    and saved.polos.approved == saved.versions()
    and saved.sangsih.approved == saved.versions()
    and saved.beats() == exercise.melody.size
    and exercise.puzzle().with_parts(saved.polos.notes, saved.sangsih.notes).passes()
}

// The pair's parts are as they were, but are now locked, and are its one new hand-in.
pub spec fn was_collected(before: State, after: State, pair_id: Str, at: Moment) -> Bool {
  after.work.row(pair_id)?.owner == pair_id
    and before.saved_work(pair_id) is some(was)
    and after.saved_work(pair_id) is some(now)
    and now.is_locked
    and now.polos == was.polos
    and now.sangsih == was.sangsih
    and now.hand_ins.last() is some(latest)
    and now.hand_ins == was.hand_ins + [latest]
    and latest.polos == was.polos.notes
    and latest.sangsih == was.sangsih.notes
    and latest.versions == was.versions()
    and latest.at == at
    and latest.is_collected
}

pub spec fn was_left(before: State, after: State, pair_id: Str) -> Bool {
  identical(after.work.row(pair_id), before.work.row(pair_id))
}

// How many more hand-ins there are, over all pairs.
pub spec fn new_hand_ins(before: State, after: State) -> Int? {
  after.work.sum_change(before.work, hand_in_count)
}

spec fn hand_in_count(stored: Private<Work>) -> Int {
  stored.read(private_rows.read_as(stored.owner))?.hand_ins.size else 0
}

// Returns how many pairs it collected. `State.rules` has the same change close the exercise.
pub fn collect(edit db: State, tx: Tx, exercise_id: Str) -> Int {
  claim if succeeds {
    every id: Text {
      if is_due(old db, exercise_id, id) {
        was_collected(old db, db, id, tx.now)
      } else {
        was_left(old db, db, id)
      }
    }
  }

  claim if succeeds { result == new_hand_ins(old db, db) }
  claim if soundness.is_sound(old db) {
    succeeds
      == (tx.role > Role.student.rank()
        and db.exercises.row(exercise_id)?.composer_id == tx.user_id)
  }

  // `State.rules` asks this of every change, and it's a much shorter proof here.
  claim if succeeds and soundness.is_sound(old db) { soundness.is_sound(db) }

  who = access.writer(tx)
  pairs = access.pairs_in(db, who, exercise_id)
  var collected = 0
  for done, (pair_id, _) in pairs {
    invariant every id: Text {
      was_left(old db, db, id) or any i in 0..done { pairs[i].0 == id }
    }

    invariant every i in 0..done {
      if is_due(old db, exercise_id, pairs[i].0) {
        was_collected(old db, db, pairs[i].0, tx.now)
      } else {
        was_left(old db, db, pairs[i].0)
      }
    }

    invariant collected == new_hand_ins(old db, db)

    prove was_left(old db, db, pair_id)
    prove if soundness.is_sound(old db) { soundness.is_sound_at(old db, pair_id) }
    desk = access.desk(db, who, pair_id)
    prove (old db).saved_work(pair_id) == desk.work
    prove is_finished(desk) == is_due(old db, exercise_id, pair_id)
    if not is_finished(desk) { continue }
    db.save_work(pair_id, desk.work.handed_in(tx.now, is_collected: true))
    prove was_collected(old db, db, pair_id, tx.now)
    collected += 1
  }

  prove every id: Text {
    was_left(old db, db, id)
      or (is_due(old db, exercise_id, id) and was_collected(old db, db, id, tx.now))
  }

  prove every id: Text {
    if soundness.is_sound_at(old db, id) { soundness.is_sound_at(db, id) }
  }

  collected
}

// Passing isn't enough, since nothing is handed in that both students haven't approved.
fn is_finished(desk: Desk) -> Bool {
  not desk.work.is_locked and desk.work.has_both_approvals() and desk.score().passes()
}
