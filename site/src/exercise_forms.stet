// Setting an exercise, and changing one.
import calls
import editing { Draft }
import router
import widgets/dialog
import ../../src/account
import ../../src/exercises { Details, Setting }
import ./exercise_fields { ExerciseFields }
import ./layout { BackLink, Refusal, Shell }

const form_id = "exercise"

view NewExercise() at "/new-exercise" in Shell {
  live is_composer = await Server.account.is_composer()
  var draft = Draft<Details>.blank()

  <title>"New exercise"</title>
  if not @is_composer {
    <Refusal message="Only a composer can set an exercise."/>
    return
  }
  <main class="flow narrow">
    <BackLink href="/" label="Your exercises"/>
    <h1>"New exercise"</h1>
    <form
      id={form_id}
      class="card"
      edits={edit @draft}
      key={1}
      on.submit={
        id = await Server.exercises.add(form)
        form.reset()
        router.push("/exercises/{id}")
      }
    >
      <ExerciseFields form_id={form_id} draft={edit @draft} is_fixed={false}/>
      <footer><button class="primary">"Set the exercise"</button></footer>
    </form>
  </main>
}

view EditExercise(id: Text) at "/exercises/{id}/edit" in Shell {
  live setting = await Server.exercises.setting(id)
  var draft = Draft.of(@setting.details)

  // A pair can be added in another tab, and locking a field doesn't take back what was typed in it.
  task restore_fixed_fields {
    run while @setting.has_pairs

    @draft.melody.set(@setting.details.melody)
    @draft.run_limit.set(@setting.details.run_limit)
    @draft.keys.set(@setting.details.keys)
  }

  <title>"Edit {@setting.details.title}"</title>
  <main class="flow narrow">
    <h1>"Edit exercise"</h1>
    <form
      id={form_id}
      class="card"
      edits={edit @draft}
      key={id}
      on.submit={
        await Server.exercises.update(id, form)
        router.push("/exercises/{id}")
      }
    >
      <ExerciseFields form_id={form_id} draft={edit @draft} is_fixed={@setting.has_pairs}/>
      <footer>
        <button class="primary">"Save"</button>
        <button type="button" on.click={router.push("/exercises/{id}")}>"Cancel"</button>
      </footer>
    </form>
    if not @setting.has_pairs { <DeleteButton setting={@setting}/> }
  </main>
}

view DeleteButton(setting: Setting) {
  live decision = calls.deciding_on(setting)

  fn ask_and_delete() {
    question = "Delete {setting.details.title}?"
    if await dialog.confirm(question, accept: "Delete", is_destructive: true) {
      await Server.exercises.delete(@decision.seen)
      router.push("/")
    }
  }

  <p>
    <button class="ghost danger" on.click={await ask_and_delete()}>"Delete this exercise"</button>
  </p>
}
