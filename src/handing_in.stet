// Approving, handing in and sending back. Each call says what the person had on their screen.
import calls { Seen }
import server/backend { Staff, Tx }
import ./access
import ./state { State }
import ./work { Versions }

const parts_changed = "A part has just changed. Look at it again first."

export mutation approve(edit db: State, edit tx: Tx, pair_id: Text, seen: Seen<Versions>) {
  desk = access.desk(db, access.writer(tx), pair_id)
  side = desk.unlocked_side()
  seen.check_unchanged(desk.work.versions(), parts_changed)
  db.save_work(pair_id, desk.work.with_approval(side, desk.work.versions()))
}

export mutation withdraw_approval(edit db: State, edit tx: Tx, pair_id: Text) {
  desk = access.desk(db, access.writer(tx), pair_id)
  db.save_work(pair_id, desk.work.with_approval(desk.unlocked_side(), none))
}

export mutation hand_in(edit db: State, edit tx: Tx, pair_id: Text, seen: Seen<Versions>) {
  desk = access.desk(db, access.writer(tx), pair_id)
  _ = desk.own_side()
  seen.check_unchanged(desk.work.versions(), parts_changed)
  if desk.work.is_locked { return }  // Their partner pressed first.
  desk.check_is_open()
  if not desk.work.has_both_approvals() {
    fail calls.invalid("You both have to approve these versions before they can be handed in.")
  }

  db.save_work(pair_id, desk.work.handed_in(tx.now))
}

// `seen` is how many hand-ins there were, so that an old screen can't send back a newer one unread.
export mutation send_back(
  _composer: Staff,
  edit db: State,
  edit tx: Tx,
  pair_id: Text,
  seen: Seen<Int>,
) {
  desk = access.desk(db, access.writer(tx), pair_id)
  desk.check_is_composer()
  desk.check_is_open()
  seen.check_unchanged(desk.work.hand_ins.size, "They've handed in again. Look at that first.")
  if not desk.work.is_locked { fail calls.invalid("The pair already have this to work on.") }
  db.save_work(pair_id, desk.work.sent_back())
}
