// What a visitor sees: the sign-in form, and a pattern to try.
import ../../share/keys
import ../../share/score { Score }
import ./gamelan
import ./playback { Transport }
import ./roll { Roll }
import ./roll_input { Writing }
import ./sign_in { SignInForm }
import ./wording

pub view Welcome() {
  <main class="welcome">
    <hgroup>
      <h1>
        <span class="side-polos">"Two"</span> " "
        <span class="side-sangsih">"Parts,"</span>
        " One Melody"
      </h1>
      <p>
        "In Balinese kotekan, two players share a melody that's too fast for one. Polos takes some beats, and sangsih slips in between. Write your half, and hear it lock into your partner's."
      </p>
    </hgroup>
    <div class="entrance"><SignInForm/></div>
    <Taster/>
  </main>
}

const unfinished = Score {
  melody: [3, 5, 6, 3, 5, 6, 5, 2],
  run_limit: 2,
  keys: keys.unrestricted,
  polos: [3, none, none, 3, 5, none, none, 2],
  sangsih: [none, 5, 6, none, none, none, none, none],
}

// Nothing here is saved.
view Taster() {
  var score = unfinished
  var playing: Int? = none

  fn write(writing: Writing) {
    if @playing is none and writing.note is some(note) { gamelan.strike(note) }
    @score = @score.with_beat(:sangsih, writing.beat, writing.note)
  }

  <div class="card stack taster">
    <p><b>"Try it. "</b> "You play sangsih: tap the dashed notes, but no more than 2 in a row."</p>
    <Roll
      score={@score}
      mine={some(:sangsih)}
      pins={[]}
      playing={@playing}
      on.write={write(value)}
    />
    <p role="status">
      if @score.passes() {
        <b class="success">"One melody! "</b>
        "Press Play to hear it."
      } else {
        "To fix: {wording.faults(@score.tally())}."
      }
    </p>
    <Transport score={@score} on.beat={@playing = value}/>
  </div>
}
