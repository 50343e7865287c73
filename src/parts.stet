// Writing a part. No call names a side, since a student can only write their own.
import calls { Seen }
import server/backend { Tx }
import ../share/notation { Line, Note }
import ./access
import ./state { State }

// This sends one beat and not the whole part, so a student's other tab can't undo this one's work.
export mutation set_beat(edit db: State, edit tx: Tx, pair_id: Text, beat: Int, note: Note?) {
  desk = access.desk(db, access.writer(tx), pair_id)
  side = desk.unlocked_side()
  if not 0 <= beat < desk.work.beats() { fail calls.invalid("The melody has no such beat.") }
  db.save_work(pair_id, desk.work.with_beat(side, beat, note))
}

// For clearing a part, and for undoing that.
export mutation replace(edit db: State, edit tx: Tx, pair_id: Text, seen: Seen<Line>, notes: Line) {
  desk = access.desk(db, access.writer(tx), pair_id)
  side = desk.unlocked_side()
  seen.check_unchanged(desk.work.part(side).notes, "Your part has changed, so it was left alone.")
  if notes.size != desk.work.beats() { fail calls.invalid("A part is as long as its melody.") }
  db.save_work(pair_id, desk.work.with_notes(side, notes))
}
