// Who may see and do what. Queries and mutations get their rows from these functions, and don't
// test the user themselves.
import calls
import server/backend { Staff, Tx, User }
import server/private_rows { Private }
import ../share/score { Score, Side }
import ./roles { Role }
import ./soundness
import ./state { Comment, Exercise, Pair, State }
import ./work { Seat, Work }

// Who is asking. Only this file can make one, so a query can't ask as someone else.
pub check Viewer { pub readonly id: Text, pub readonly is_composer: Bool }

pub fn viewer(user: User) -> Viewer {
  claim result.id == user.id and result.is_composer == (user.role > Role.student.rank())

  Viewer { id: user.id, is_composer: user.role >= Role.composer.rank() }
}

pub fn staff_viewer(staff: Staff) -> Viewer { viewer(User.of_staff(staff)) }

// A mutation asks as this, since it's who `State.rules` judges.
pub fn writer(tx: Tx) -> Viewer {
  claim result.id == tx.user_id and result.is_composer == (tx.role > Role.student.rank())

  Viewer { id: tx.user_id, is_composer: tx.role >= Role.composer.rank() }
}

// ## Exercises

// The composer's own exercises and their ids, newest first.
pub fn exercises_by(db: State, who: Viewer) -> List<(Text, Exercise)> {
  claim every (id, exercise) in result {
    who.is_composer and db.exercises.row(id) == exercise and exercise.composer_id == who.id
  }

  if not who.is_composer { return [] }
  db.exercises.all_with_key(it => it.composer, who.id).to_list().reversed()
}

pub fn own_exercise(db: State, who: Viewer, id: Str) -> Exercise {
  claim succeeds == (who.is_composer and db.exercises.row(id)?.composer_id == who.id)
  claim if succeeds { db.exercises.row(id) == result }

  if who.is_composer and db.exercises.get(id) is some(found) and found.composer_id == who.id {
    return found
  }

  fail calls.not_found("That exercise has been deleted, or isn't yours.")
}

// The pairs in one of the composer's own exercises, oldest first.
pub fn pairs_in(db: State, who: Viewer, exercise_id: Str) -> List<(Text, Pair)> {
  claim succeeds == (who.is_composer and db.exercises.row(exercise_id)?.composer_id == who.id)
  claim if succeeds {
    every (id, pair) in result { db.pairs.row(id) == pair and pair.exercise_id == exercise_id }
  }

  // None is left out, and none is listed twice.
  claim if succeeds {
    every id: Text {
      if db.pairs.row(id)?.exercise_id == exercise_id {
        any i in 0..result.size { result[i].0 == id }
      }
    }
  }

  claim if succeeds {
    every i in 0..result.size {
      every j in 0..i { result[i].0 != result[j].0 }
    }
  }

  _ = own_exercise(db, who, exercise_id)
  db.pairs.all_with_key(it => it.exercise, exercise_id).to_list()
}

// ## Pairs

// The pairs that someone plays in, newest first.
pub fn own_pair_ids(db: State, who: Viewer) -> List<Text> {
  claim every id: Text { result.has(id) == db.plays_in(who.id, id) }

  db.pairs.all_with_key(it => it.student, who.id).keys().reversed()
}

// The only way to look inside a private row, whose owner is a pair.
pub fn open<T>(db: State, who: Viewer, stored: Private<T>) -> read T? {
  from stored

  claim (result is not none) == (db.seat_of(who.id, who.is_composer, stored.owner) is not none)

  _ = try db.seat_of(who.id, who.is_composer, stored.owner)
  stored.read(private_rows.read_as(stored.owner))
}

// The comments for a pair and their ids, oldest first.
pub fn comments(db: State, who: Viewer, pair_id: Str) -> List<(Text, Comment)> {
  // privacy.stet's proofs can follow `db` into a `map`, but not into a `filter_map`.
  rows = db.comments.all().under(pair_id).to_list()
  rows.map((((_, id), stored)) => opened_comment(db, who, id, stored)).filter_map(it => it)
}

fn opened_comment(db: State, who: Viewer, id: Str, stored: Private<Comment>) -> (Text, Comment)? {
  (id, try open(db, who, stored))
}

// All about one pair, for someone who has a seat there.
pub data Desk { pair: Pair, exercise: Exercise, work: Work, seat: Seat }

pub fn desk(db: State, who: Viewer, pair_id: Str) -> Desk {
  spec belongs = db.plays_in(who.id, pair_id) or (who.is_composer and db.oversees(who.id, pair_id))
  claim if succeeds { belongs }
  claim if belongs and soundness.is_sound_at(db, pair_id) { succeeds }
  claim if succeeds {
    db.pairs.row(pair_id) == result.pair
      and db.exercises.row(result.pair.exercise_id) == result.exercise
      and db.saved_work(pair_id) == result.work
      and db.seat_of(who.id, who.is_composer, pair_id) == result.seat
  }

  // A stranger gets the same answer whether or not the pair exists.
  find_desk(db, who, pair_id)
    else fail calls.not_found("That pair has been removed, or you aren't in it.")
}

fn find_desk(db: State, who: Viewer, pair_id: Str) -> Desk? {
  seat = try db.seat_of(who.id, who.is_composer, pair_id)
  pair = try db.pairs.get(pair_id)
  exercise = try db.exercises.get(pair.exercise_id)
  stored = try db.work.get(pair_id)
  Desk { pair, exercise, work: try open(db, who, stored), seat }
}

// The part that this person may write.
pub fn Desk.own_side(self) -> Side {
  :player(side) = @seat else fail calls.forbidden("Only the pair's own students can do that.")
  side
}

// The same, for a change that has to come before the hand-in.
pub fn Desk.unlocked_side(self) -> Side {
  side = @own_side()
  if @work.is_locked {
    fail calls.invalid("This has been handed in, so it's locked unless the composer sends it back.")
  }

  @check_is_open()
  side
}

pub fn Desk.check_is_open(self) {
  if @exercise.is_closed { fail calls.invalid("This exercise has been closed.") }
}

pub fn Desk.check_is_composer(self) {
  if @seat is not :composer { fail calls.forbidden("Only the composer can do that.") }
}

pub fn Desk.score(self) -> Score {
  claim result.melody == @exercise.melody and result.run_limit == @exercise.run_limit
  claim result.keys == @exercise.keys
  claim result.polos == @work.polos.notes and result.sangsih == @work.sangsih.notes

  @exercise.puzzle().with_parts(@work.polos.notes, @work.sangsih.notes)
}
