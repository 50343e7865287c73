// A composer's exercises.
import calls { Edit, Seen }
import server/backend { Staff, Tx }
import ../share/difficulty
import ../share/keys { Keys, unrestricted }
import ../share/notation { MelodyText, RunLimit }
import ../share/puzzle { Puzzle }
import ./access
import ./collecting
import ./roles { Role }
import ./soundness
import ./state { Advice, Exercise, State, Title }
import ./verdicts

// What a composer fills in.
pub data Details {
  title: Title,
  advice: Advice = "",
  melody: MelodyText,
  run_limit: RunLimit = 2,
  keys: Keys = unrestricted,
}

// Once an exercise has pairs, its melody, its limit and its keys are fixed.
pub data Setting { key id: Text, details: Details, has_pairs: Bool }

fn Details.new(exercise: Exercise) -> Details {
  Exercise { title, advice, run_limit, keys, .. } = exercise
  Details { title, advice, melody: notation.write_line(exercise.melody), run_limit, keys }
}

fn to_exercise(composer_id: Str, details: Details) -> Exercise {
  Details { title, advice, run_limit, .. } = details
  melody = notation.read_melody(details.melody) else panic("a MelodyText can be read")
  keys = details.keys.in_order()
  if difficulty.obstacle(Puzzle { melody, run_limit, keys }) is some(obstacle) {
    field = if obstacle is :needs_limit(_) { "run_limit" } else { "melody" }
    fail calls.invalid(obstacle.reason(), field: field)
  }

  Exercise { composer_id, title, advice, melody, run_limit, keys }
}

export query setting(composer: Staff, db: State, id: Text) -> Setting {
  exercise = access.own_exercise(db, access.staff_viewer(composer), id)
  Setting { id, details: Details(exercise), has_pairs: db.has_pairs(id) }
}

export mutation add(_composer: Staff, edit db: State, edit tx: Tx, details: Details) -> Text {
  id = tx.new_id()
  db.exercises.insert(id, to_exercise(tx.user_id, details))
  id
}

export mutation update(
  _composer: Staff,
  edit db: State,
  edit tx: Tx,
  id: Text,
  change: Edit<Details>,
) -> Details {
  saved = access.own_exercise(db, access.writer(tx), id)
  edited = to_exercise(saved.composer_id, change.over(Details(saved)))
  if db.has_pairs(id) and edited.puzzle() != saved.puzzle() {
    fail calls.invalid(
      "Pairs are working on this melody, limit and keys, so those can't change now."
    )
  }

  db.exercises.put(id, Exercise { ..edited, is_closed: saved.is_closed })
  Details(edited)
}

// Returns how many hand-ins this collected.
export mutation set_closed(
  _composer: Staff,
  edit db: State,
  edit tx: Tx,
  id: Text,
  is_closed: Bool,
) -> Int {
  spec is_closing = is_closed and (old db).exercises.row(id)?.is_closed == false
  claim if soundness.is_sound(old db) {
    succeeds
      == (tx.role > Role.student.rank() and (old db).exercises.row(id)?.composer_id == tx.user_id)
  }

  claim if succeeds { db.exercises.row(id)?.is_closed == is_closed }
  claim if succeeds { result == collecting.new_hand_ins(old db, db) }
  claim if succeeds {
    every pair_id: Text {
      if is_closing and collecting.is_due(old db, id, pair_id) {
        collecting.was_collected(old db, db, pair_id, tx.now)
      } else {
        collecting.was_left(old db, db, pair_id)
      }
    }
  }

  // Nobody finds a note changed, or a failing hand-in that they didn't choose to make.
  claim if succeeds {
    every pair_id: Text {
      if (old db).saved_work(pair_id) is some(was) and db.saved_work(pair_id) is some(now) {
        now.polos == was.polos
          and now.sangsih == was.sangsih
          and (now.hand_ins == was.hand_ins
            or (now.hand_ins.last() is some(latest)
              and verdicts.exercise_of(db, pair_id) is some(exercise)
              and exercise.puzzle().with_parts(latest.polos, latest.sangsih).passes()))
      }
    }
  }

  saved = access.own_exercise(db, access.writer(tx), id)
  collected = if is_closed and not saved.is_closed {
    collecting.collect(edit db, tx, id)
  } else {
    0
  }

  db.exercises.put(id, Exercise { ..saved, is_closed })
  collected
}

export mutation delete(_composer: Staff, edit db: State, edit tx: Tx, seen: Seen<Setting>) {
  id = seen.value.id
  saved = access.own_exercise(db, access.writer(tx), id)
  if db.has_pairs(id) {
    fail calls.invalid("An exercise can't be deleted while it has pairs.")
  }

  seen.check_unchanged(Setting { id, details: Details(saved), has_pairs: false })
  db.exercises.remove(id)
}
