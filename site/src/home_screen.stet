// The first screen.
import icons { Icon }
import ../../src/account
import ../../src/exercises { ListedExercise }
import ./layout { Shell }
import ./numbers { Numbers }

view HomeScreen() at "/" in Shell {
  live is_composer = await Server.account.is_composer()

  <main class="flow">
    if @is_composer { <ExerciseList/> }
  </main>
}

view ExerciseList() {
  live listed = Server.exercises.list()

  <header>
    <h1>"Your exercises"</h1>
    <a class="button primary" href="/new-exercise"><Icon name={icons.plus}/>"New exercise"</a>
  </header>
  <ul class="cards">
    for exercise in @listed else [] { <ExerciseCard exercise={exercise}/> }
  </ul>
}

view ExerciseCard(exercise: ListedExercise) {
  <li class="card">
    <div class="stack">
      <h3><a href="/exercises/{exercise.id}/edit">{exercise.title}</a></h3>
      <Numbers line={exercise.melody}/>
    </div>
  </li>
}
