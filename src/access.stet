// Who may see and do what. Queries and mutations get their rows from these functions, and don't
// test the user themselves.
import calls
import server/backend { Staff }
import ./state { Exercise, Pair, State }

// The composer's own exercises and their ids, newest first.
pub fn exercises_by(db: State, composer: Staff) -> List<(Text, Exercise)> {
  db.exercises.all_with_key(it => it.composer, composer.id).to_list().reversed()
}

pub fn own_exercise(db: State, composer_id: Str, id: Str) -> Exercise {
  if db.exercises.get(id) is some(exercise) and exercise.composer_id == composer_id {
    return exercise
  }

  fail calls.not_found("That exercise has been deleted, or isn't yours.")
}

// The pairs in one of the composer's own exercises, oldest first.
pub fn pairs_in(db: State, composer_id: Str, exercise_id: Str) -> List<(Text, Pair)> {
  _ = own_exercise(db, composer_id, exercise_id)
  db.pairs.all_with_key(it => it.exercise, exercise_id).to_list()
}

pub fn pair_set_by(db: State, composer_id: Str, id: Str) -> Pair {
  pair = db.pairs.get(id) else fail no_such_pair()
  if db.exercises.get(pair.exercise_id)?.composer_id != composer_id { fail no_such_pair() }
  pair
}

// A stranger gets the same answer whether or not the pair exists.
fn no_such_pair() -> calls.CallError {
  calls.not_found("That pair has been removed, or you aren't in it.")
}
