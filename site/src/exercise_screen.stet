// A composer's view of one exercise, with how each pair is getting on.
import icons { Icon }
import widgets/toasts
import ../../src/exercises
import ../../src/overview { ExercisePage }
import ../../src/pairing
import ./key_rules { KeyRules }
import ./layout { BackLink, Shell }
import ./numbers { Numbers }
import ./pairing_form { PairingForm }
import ./pairs_table { PairsTable }
import ./playback { PlayButton }
import ./wording

view ExerciseScreen(id: Text) at "/exercises/{id}" in Shell {
  live exercise = await Server.overview.exercise(id)
  live students = await Server.pairing.students()

  <title>{@exercise.title}</title>
  <main class="flow">
    <BackLink href="/" label="Your exercises"/>
    <header>
      <hgroup>
        <h1>{@exercise.title}</h1>
        <p>"{@exercise.melody.size} beats. {wording.limit(@exercise.run_limit)}"</p>
        <KeyRules keys={@exercise.keys}/>
      </hgroup>
      <a class="button" href="/exercises/{id}/edit"><Icon name={icons.pencil}/>"Edit"</a>
      <ClosingButton exercise={@exercise}/>
    </header>
    if @exercise.is_closed {
      <p class="alert">
        "This exercise is closed. Pairs can't write or hand in, and you can still comment."
      </p>
    }
    <div class="card stack">
      <div class="tune">
        <Numbers class="melody" line={@exercise.melody}/>
        <PlayButton music={playback.solo(@exercise.melody)}/>
      </div>
      if not @exercise.advice.is_blank() { <p class="prose">{@exercise.advice}</p> }
    </div>

    <h2>"Pairs"</h2>
    if @exercise.pairs.is_empty() {
      <p class="empty">"Nobody can see this exercise until you put them in a pair."</p>
    } else {
      <Totals exercise={@exercise}/>
      <div class="card pairs"><PairsTable pairs={@exercise.pairs}/></div>
    }
    if not @exercise.is_closed { <PairingForm exercise={@exercise} students={@students}/> }
  </main>
}

view ClosingButton(exercise: ExercisePage) {
  fn set_closed(is_closed: Bool) {
    collected = await Server.exercises.set_closed(exercise.id, is_closed)
    if not is_closed { return }
    if collected == 0 {
      toasts.show("Nothing was collected.")
    } else {
      toasts.show("Collected {collected.with_noun("hand-in", "hand-ins")}.", kind: :success)
    }
  }

  <button on.click={await set_closed(not exercise.is_closed)}>
    if exercise.is_closed { "Reopen exercise" } else { "Close exercise" }
  </button>
}

view Totals(exercise: ExercisePage) {
  live all = exercise.pairs.map(pair => pair.progress)

  <dl class="stats">
    <div><dt>"Not handed in"</dt><dd>{@all.count(it => not it.stage.is_handed_in())}</dd></div>
    <div><dt>"Passed"</dt><dd>{@all.count(it => it.stage is :passed)}</dd></div>
    <div><dt>"Don't pass"</dt><dd>{@all.count(it => it.stage is :not_passed)}</dd></div>
    <div><dt>"To comment on"</dt><dd>{@all.count(it => it.awaits_comment)}</dd></div>
  </dl>
}
