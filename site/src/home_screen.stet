// The first screen: a composer's exercises, or a student's pairs.
import icons { Icon }
import ../../share/stage { Stage }
import ../../src/overview { ListedExercise, OwnPair }
import ./cycle { Cycle }
import ./layout { Shell }
import ./numbers { Numbers }
import ./wording

view HomeScreen() at "/" in Shell {
  live home = await Server.overview.home()

  <main class="flow">
    if @home.is_composer { <Exercises listed={@home.exercises}/> }
    if not @home.is_composer or not @home.own_pairs.is_empty() {
      <OwnPairs pairs={@home.own_pairs}/>
    }
  </main>
}

view Exercises(listed: [ListedExercise]) {
  <header>
    <h1>"Your exercises"</h1>
    <a class="button primary" href="/new-exercise"><Icon name={icons.plus}/>"New exercise"</a>
  </header>
  if listed.is_empty() {
    <p class="empty">"Set a short melody and a run limit, and then put your students in pairs."</p>
  }
  <ul class="cards">
    for exercise in listed if not exercise.is_closed { <ExerciseCard exercise={exercise}/> }
  </ul>
  if listed.any(exercise => exercise.is_closed) {
    <h2>"Closed"</h2>
    <ul class="cards" aria-label="Closed">
      for exercise in listed if exercise.is_closed { <ExerciseCard exercise={exercise}/> }
    </ul>
  }
}

view ExerciseCard(exercise: ListedExercise) {
  <li class="card">
    <div class="stack">
      <h3><a href="/exercises/{exercise.id}">{exercise.title}</a></h3>
      <Numbers line={exercise.melody}/>
      <p class="muted">"{exercise.melody.size} beats, at most {exercise.run_limit} in a row"</p>
      <div class="row standing">
        if exercise.pairs == 0 {
          <span>"No pairs yet"</span>
        } else {
          <span>"{exercise.passed} of {exercise.pairs.with_noun("pair", "pairs")} passed"</span>
        }
        if exercise.awaiting_comment > 0 {
          <span class="badge primary end">"{exercise.awaiting_comment} to comment on"</span>
        }
      </div>
      if exercise.pairs > 0 {
        <progress
          aria-label="Pairs that have passed"
          value={exercise.passed}
          max={exercise.pairs}
        ></progress>
      }
    </div>
  </li>
}

view OwnPairs(pairs: [OwnPair]) {
  <header><h1>"Your parts"</h1></header>
  if pairs.is_empty() {
    <p class="empty">
      "Tell your teacher that you've joined. Once they give you a partner, your exercise will be here."
    </p>
  }
  for shelf in Shelf.all {
    <PairCards
      heading={shelf.heading}
      pairs={pairs.filter(it => shelf_for(it.progress.stage) == shelf)}
    />
  }
}

table Shelf | heading: Str {
  current   | "To work on"
  handed_in | "Handed in"
  closed    | "Closed"
}

table shelf_for(stage: Stage) -> Shelf {
  :passed or :not_passed => :handed_in
  :unfinished            => :closed
  else                   => :current
}

view PairCards(heading: Str, pairs: [OwnPair]) {
  if pairs.is_empty() { return }
  <h2>{heading}</h2>
  <ul class="cards" aria-label={heading}>
    for pair in pairs { <PairCard pair={pair}/> }
  </ul>
}

view PairCard(pair: OwnPair) {
  live progress = pair.progress

  <li class="card side-{pair.side.name}">
    <div class="thumbnail"><Cycle score={@progress.score}/></div>
    <div class="stack">
      <h3><a href="/pairs/{pair.id}">{pair.title}</a></h3>
      <p>"You play " <b>{pair.side.name}</b> ", with {pair.partner}."</p>
      <p class="muted">{next_step(pair)}</p>
      <div class="row">
        <StageBadge stage={@progress.stage}/>
        if @progress.comments > 0 {
          <span class="badge">
            <Icon name={icons.message_square}/>
            {@progress.comments.with_noun("comment", "comments")}
          </span>
        }
      </div>
    </div>
  </li>
}

fn next_step(pair: OwnPair) -> Text {
  match pair.progress.stage {
    :not_started => "{pair.progress.score.melody.size} beats to share out"
    :half_approved if pair.has_approved => "Waiting for {pair.partner} to approve"
    :half_approved => "Waiting for you to approve"
    :passed => "Two parts, one melody"
    else => wording.faults(pair.progress.score.tally())
  }
}

pub view StageBadge(stage: Stage) {
  <span class="badge stage {stage.tone}">{stage.label}</span>
}
