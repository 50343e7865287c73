// A composer's exercises.
import calls
import server/backend { Staff, Tx }
import ../share/difficulty
import ../share/notation { Melody, MelodyText, RunLimit }
import ./access
import ./state { Advice, Exercise, State, Title }

// What a composer fills in.
pub data Details { title: Title, advice: Advice = "", melody: MelodyText, run_limit: RunLimit = 2 }

pub data ListedExercise { key id: Text, title: Text, melody: Melody, run_limit: RunLimit }

fn to_exercise(composer_id: Str, details: Details) -> Exercise {
  Details { title, advice, run_limit, .. } = details
  melody = notation.read_melody(details.melody) else panic("a MelodyText can be read")
  if not difficulty.can_be_passed(melody, run_limit) {
    fail calls.invalid(difficulty.impossible_reason, field: "run_limit")
  }

  Exercise { composer_id, title, advice, melody, run_limit }
}

export query list(composer: Staff, db: State) -> List<ListedExercise> {
  access.exercises_by(db, composer).map(((id, exercise)) => ListedExercise {
    id,
    title: exercise.title,
    melody: exercise.melody,
    run_limit: exercise.run_limit,
  })
}

export mutation add(_composer: Staff, edit db: State, edit tx: Tx, details: Details) -> Text {
  id = tx.new_id()
  db.exercises.insert(id, to_exercise(tx.user_id, details))
  id
}
