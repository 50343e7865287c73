// The first screen.
import ../../share/notation
import ../../src/account
import ../../src/exercises
import ./layout { Layout }

view HomeScreen() at "/" in Layout {
  live is_composer = await Server.account.is_composer()

  <button on.click={Server.sign_out("/")}>"Sign out"</button>
  if @is_composer { <ExerciseList/> }
}

view ExerciseList() {
  live listed = Server.exercises.list()

  for exercise in @listed else [] {
    <h3>{exercise.title}</h3>
    <p>{notation.write_line(exercise.melody)}</p>
  }
}
