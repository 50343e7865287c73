// Approving, handing in and sending back. Each call says what the person had on their screen.
import calls { Seen }
import server/backend { Staff, Tx }
import ./access
import ./soundness
import ./state { State }
import ./verdicts
import ./work { Versions }

const parts_changed = "A part has just changed. Look at it again first."

// This is one of the pair's students, and neither part has changed since their screen showed it.
spec fn may_decide(db: State, user_id: Str, pair_id: Str, shown: Versions) -> Bool {
  db.plays_in(user_id, pair_id)
    and db.saved_work(pair_id) is some(saved)
    and saved.polos.version == shown.polos
    and saved.sangsih.version == shown.sangsih
}

spec fn is_open(db: State, pair_id: Str) -> Bool {
  db.saved_work(pair_id)?.is_locked == false
    and verdicts.exercise_of(db, pair_id)?.is_closed == false
}

spec fn have_both_approved(db: State, pair_id: Str, shown: Versions) -> Bool {
  db.saved_work(pair_id) is some(saved)
    and saved.polos.approved == shown
    and saved.sangsih.approved == shown
}

export mutation approve(edit db: State, edit tx: Tx, pair_id: Text, seen: Seen<Versions>) {
  claim if succeeds { may_decide(old db, tx.user_id, pair_id, seen.value) }
  claim if soundness.is_sound_at(old db, pair_id) {
    succeeds == (may_decide(old db, tx.user_id, pair_id, seen.value) and is_open(old db, pair_id))
  }

  claim if succeeds {
    db.saved_work(pair_id) is some(saved)
      and if db.pairs.row(pair_id)?.polos_id == tx.user_id {
        saved.polos.approved == seen.value
      } else {
        saved.sangsih.approved == seen.value
      }
  }

  desk = access.desk(db, access.writer(tx), pair_id)
  side = desk.unlocked_side()
  seen.check_unchanged(desk.work.versions(), parts_changed)
  db.save_approval(pair_id, desk.work, side, seen)
}

export mutation withdraw_approval(edit db: State, edit tx: Tx, pair_id: Text) {
  desk = access.desk(db, access.writer(tx), pair_id)
  db.save_work(pair_id, desk.work.with_approval(desk.unlocked_side(), none))
}

export mutation hand_in(edit db: State, edit tx: Tx, pair_id: Text, seen: Seen<Versions>) {
  claim if succeeds { may_decide(old db, tx.user_id, pair_id, seen.value) }
  claim if soundness.is_sound_at(old db, pair_id) and is_open(old db, pair_id) {
    succeeds
      == (may_decide(old db, tx.user_id, pair_id, seen.value)
        and have_both_approved(old db, pair_id, seen.value))
  }

  // Nobody is told that it's handed in unless the versions on their screen are.
  claim if succeeds and soundness.is_sound_at(old db, pair_id) {
    db.saved_work(pair_id) is some(saved)
      and saved.is_locked
      and saved.hand_ins.last()?.versions == seen.value
  }

  // `State.rules` asks this of every change, and it's a much shorter proof here.
  claim if succeeds and soundness.is_sound(old db) { soundness.is_sound(db) }

  desk = access.desk(db, access.writer(tx), pair_id)
  _ = desk.own_side()
  seen.check_unchanged(desk.work.versions(), parts_changed)
  if desk.work.is_locked { return }  // Their partner pressed first.
  desk.check_is_open()
  if not desk.work.has_both_approvals() {
    fail calls.invalid("You both have to approve these versions before they can be handed in.")
  }

  db.save_work(pair_id, desk.work.handed_in(tx.now))
  prove if soundness.is_sound_at(old db, pair_id) { soundness.is_sound_at(db, pair_id) }
  prove every id: Text {
    id == pair_id or soundness.is_sound_at(db, id) == soundness.is_sound_at(old db, id)
  }
}

// `seen` is how many hand-ins there were, so that an old screen can't send back a newer one unread.
export mutation send_back(
  _composer: Staff,
  edit db: State,
  edit tx: Tx,
  pair_id: Text,
  seen: Seen<Int>,
) {
  desk = access.desk(db, access.writer(tx), pair_id)
  desk.check_is_composer()
  desk.check_is_open()
  seen.check_unchanged(desk.work.hand_ins.size, "They've handed in again. Look at that first.")
  if not desk.work.is_locked { fail calls.invalid("The pair already have this to work on.") }
  db.save_work(pair_id, desk.work.sent_back())
}
