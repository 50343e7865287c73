// How a composer puts students in pairs.
import calls { Seen }
import server/backend { Staff, Tx }
import server/members { Member }
import server/private_rows { Private }
import ../share/score { Side }
import ../share/stage { Stage }
import ./access
import ./account
import ./overview
import ./roles { Role }
import ./soundness
import ./state { database, Exercise, Pair, State }
import ./work { Work }

// The address tells apart two students who have the same name.
pub data Student { key id: Text, name: Text, email: Text }

fn can_be_paired(member: Member) -> Bool {
  member.role < Role.composer.rank() and not member.disabled
}

export query students(_composer: Staff) -> List<Student> {
  database.members().list().items.filter(can_be_paired).map(member => Student {
    id: member.id,
    name: account.name_of(database.state(), member.id),
    email: member.name,
  })
}

// A student may be in several pairs, since a class may have an odd number.
export mutation add(
  _composer: Staff,
  edit db: State,
  edit tx: Tx,
  exercise_id: Text,
  polos_id: Text,
  sangsih_id: Text,
) -> Text {
  exercise = open_exercise(db, tx, exercise_id)
  if polos_id == sangsih_id { fail calls.invalid("A pair needs two different students.") }

  pair = Pair { exercise_id, polos_id, sangsih_id }
  if not has_students(tx, pair) { fail calls.invalid("Only current students can be paired.") }
  if is_made(db, tx, pair) {
    fail calls.invalid("Those two already have those parts in this exercise.")
  }

  save(edit db, edit tx, pair, exercise)
}

// Makes the same pairs as in another exercise, apart from any with a student who has left.
export mutation reuse(
  _composer: Staff,
  edit db: State,
  edit tx: Tx,
  exercise_id: Text,
  source_id: Text,
  swaps_parts: Bool,
) {
  // `State.rules` asks this of every change, and it's a much shorter proof here.
  claim if succeeds and soundness.is_sound(old db) { soundness.is_sound(db) }

  exercise = open_exercise(db, tx, exercise_id)
  if db.has_pairs(exercise_id) { fail calls.invalid("This exercise already has pairs.") }

  first: Side = if swaps_parts { :sangsih } else { :polos }
  for (_, earlier) in access.pairs_in(db, access.writer(tx), source_id) {
    // Each row that this has touched is new, and is a pair in this exercise or its blank work.
    invariant every id: Text {
      identical(db.pairs.row(id), (old db).pairs.row(id))
        or ((old db).pairs.row(id) is none and db.pairs.row(id)?.exercise_id == exercise_id)
    }

    invariant every id: Text {
      identical(db.work.row(id), (old db).work.row(id))
        or ((old db).work.row(id) is none
          and identical(db.work.row(id), some(Private(id, Work.blank(exercise.melody))))
          and db.pairs.row(id)?.exercise_id == exercise_id)
    }

    invariant every id: Text {
      identical(db.pairs.row(id), (old db).pairs.row(id))
        == identical(db.work.row(id), (old db).work.row(id))
    }

    pair = Pair {
      exercise_id,
      polos_id: earlier.player_id(first),
      sangsih_id: earlier.player_id(first.other()),
    }

    if has_students(tx, pair) { _ = save(edit db, edit tx, pair, exercise) }
  }

  if not db.has_pairs(exercise_id) { fail calls.invalid("None of those pairs is still here.") }
}

fn open_exercise(db: State, tx: Tx, id: Str) -> Exercise {
  exercise = access.own_exercise(db, access.writer(tx), id)
  if exercise.is_closed { fail calls.invalid("Reopen the exercise to add a pair.") }
  exercise
}

fn is_made(db: State, tx: Tx, pair: Pair) -> Bool {
  access.pairs_in(db, access.writer(tx), pair.exercise_id).any(((_, other)) => other == pair)
}

fn save(edit db: State, edit tx: Tx, pair: Pair, exercise: Exercise) -> Text {
  id = tx.new_id()
  db.pairs.insert(id, pair)
  db.start_work(id, exercise.melody)
  id
}

fn has_students(tx: Tx, pair: Pair) -> Bool {
  [pair.polos_id, pair.sangsih_id].all(id => tx.members.get(id) is some(it) and can_be_paired(it))
}

export mutation remove(_composer: Staff, edit db: State, edit tx: Tx, id: Text, seen: Seen<Stage>) {
  desk = access.desk(db, access.writer(tx), id)
  desk.check_is_composer()
  if not desk.work.hand_ins.is_empty() {
    fail calls.invalid("This pair has handed something in, so it can't be removed.")
  }

  seen.check_unchanged(overview.stage_of(desk), "They've moved on since you looked.")
  db.pairs.remove(id)
  db.remove_work(id)
}
