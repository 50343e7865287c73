// Proves that a student learns nothing about other exercises and pairs by asking for a pair's
// screen, whichever id they ask for, and even from a refusal. Nothing calls this code.
import server/backend { User }
import ./pairs
import ./roles { Role }
import ./state { Exercise, Pair, State }

type Outcome<T, E> = replied(T) | refused(E)

fn outcome<T, E>(ask: fn() -> T fails E) -> Outcome<T, E> {
  :replied(ask() catch refusal { return :refused(refusal) })
}

// Setting, changing or deleting an exercise makes no difference to a student in none of its pairs.
pub fn hides_exercise(
  user: User,
  edit db: State,
  asked_id: Text,
  id: Text,
  other: Exercise?,
) -> ProofOnly<Bool> fails nothing {
  claim result

  spec is_outsider = user.role == Role.student.rank() and every pair_id: Text {
    not db.plays_in(user.id, pair_id) or db.pairs.row(pair_id)?.exercise_id != id
  }

  before = outcome(() => pairs.get(user, db, asked_id))
  if other is some(exercise) { db.exercises.put(id, exercise) } else { db.exercises.remove(id) }
  after = outcome(() => pairs.get(user, db, asked_id))
  proof_only(not is_outsider or identical(before, after))
}

// Nor does making, changing or removing a pair that they aren't in.
pub fn hides_pair(
  user: User,
  edit db: State,
  asked_id: Text,
  id: Text,
  other: Pair?,
) -> ProofOnly<Bool> fails nothing {
  claim result

  spec was_outsider = user.role == Role.student.rank() and not db.plays_in(user.id, id)
  before = outcome(() => pairs.get(user, db, asked_id))
  if other is some(pair) { db.pairs.put(id, pair) } else { db.pairs.remove(id) }
  after = outcome(() => pairs.get(user, db, asked_id))
  proof_only(not was_outsider or db.plays_in(user.id, id) or identical(before, after))
}
