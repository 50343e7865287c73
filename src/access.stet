// Who may see and do what. Queries and mutations get their rows from these functions, and don't
// test the user themselves.
import server/backend { Staff }
import ./state { Exercise, State }

// The composer's own exercises and their ids, newest first.
pub fn exercises_by(db: State, composer: Staff) -> List<(Text, Exercise)> {
  db.exercises.all_with_key(it => it.composer, composer.id).to_list().reversed()
}
