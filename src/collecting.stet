// Handing in finished work as its exercise closes.
import server/backend { Tx }
import ./access { Desk }
import ./state { State }

// Returns how many pairs it collected. `State.rules` has the same change close the exercise.
pub fn collect(edit db: State, tx: Tx, exercise_id: Str) -> Int {
  who = access.writer(tx)
  var collected = 0
  for (pair_id, _) in access.pairs_in(db, who, exercise_id) {
    desk = access.desk(db, who, pair_id)
    if not is_finished(desk) { continue }
    db.save_work(pair_id, desk.work.handed_in(tx.now, is_collected: true))
    collected += 1
  }

  collected
}

// Passing isn't enough, since nothing is handed in that both students haven't approved.
fn is_finished(desk: Desk) -> Bool {
  not desk.work.is_locked and desk.work.has_both_approvals() and desk.score().passes()
}
