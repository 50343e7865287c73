// The composer's comments on what a pair has handed in.
import calls
import server/backend { Staff, Tx }
import server/private_rows { Private }
import ./access
import ./state { Comment, CommentText, State }

// `hand_in` is a position in the pair's hand-ins, so a comment stays with the one that was on show.
export mutation add(
  _composer: Staff,
  edit db: State,
  edit tx: Tx,
  pair_id: Text,
  hand_in: Int,
  text: CommentText,
  beat: Int?,
) {
  // Nobody reads a remark about one try under another.
  claim if succeeds {
    any id: Text {
      (old db).comments.row((pair_id, id)) is none
        and identical(
          db.comments.row((pair_id, id)),
          some(Private(pair_id, Comment { hand_in, beat, text, at: tx.now })),
        )
    }
  }

  desk = access.desk(db, access.writer(tx), pair_id)
  desk.check_is_composer()
  if not 0 <= hand_in < desk.work.hand_ins.size {
    fail calls.invalid("You can comment once the pair has handed in.")
  }

  if beat is some(at) and not 0 <= at < desk.work.beats() {
    fail calls.invalid("The melody has no such beat.", field: "beat")
  }

  comment = Comment { hand_in, beat, text, at: tx.now }
  db.comments.insert((pair_id, tx.new_id()), Private(pair_id, comment))
}

export mutation delete(_composer: Staff, edit db: State, edit tx: Tx, pair_id: Text, id: Text) {
  access.desk(db, access.writer(tx), pair_id).check_is_composer()
  db.comments.remove((pair_id, id))
}
