// Playing music round and round, and the controls for that.
import icons { Icon }
import tab
import ../../share/notation { Note }
import ../../share/score { Score, Side }
import ./gamelan { Voice }

// A student can play along on a real instrument, with only their partner's part sounding.
pub table Mix | label: Str {
  both        | "Both"
  polos       | "Polos"
  sangsih     | "Sangsih"
  melody      | "Melody"
}

// The voices that sound on each beat. Polos sits on the left, and sangsih on the right.
pub fn voices(score: Score, mix: Mix) -> List<List<Voice>> {
  match mix {
    :melody => solo(score.melody)
    :polos => solo(score.polos)
    :sangsih => solo(score.sangsih)
    :both => List.filled_by(score.melody.size, beat => {
      voice(score.polos[beat], -0.6) + voice(score.sangsih[beat], 0.6)
    })
  }
}

pub fn solo(line: [Note?]) -> List<List<Voice>> { line.map(beat => voice(beat, 0.0)) }

fn voice(beat: Note?, pan: F64) -> List<Voice> {
  if beat is some(note) { [Voice { note, pan }] } else { [] }
}

// In beats a minute. It's kept from one screen to the next.
var tempo = 240

// `on.beat` is told each beat as it sounds, and none when the music stops.
pub view Transport(score: Score, on.beat: Int?) {
  var mix = Mix.both

  <div class="transport">
    <PlayButton music={voices(score, @mix)} on.beat={on.beat(value)}/>
    <div class="segmented" role="group" aria-label="What to hear">
      for choice in Mix.all {
        <button
          aria-label="Hear {choice.name}"
          aria-pressed={choice == @mix}
          on.click={@mix = choice}
        >
          {choice.label}
        </button>
      }
    </div>
    <div class="tempo">
      <Icon name={icons.turtle}/>
      <input type="range" aria-label="Tempo" min="60" max="600" step="20" value={edit @tempo}/>
      <Icon name={icons.rabbit}/>
    </div>
  </div>
}

// The music may change as it plays, and the next beat then comes from the new music.
pub view PlayButton(music: List<List<Voice>>, on.beat: Int?, ...button) {
  var is_on = false

  // A hidden tab's timers are too slow to keep time.
  task keep_time {
    run while @is_on and tab.visible and not music.is_empty()

    var due = Clock.monotonic(), beat = 0
    loop {
      if beat >= music.size { beat = 0 }
      length = 1m / @tempo
      gamelan.play_beat(music.get(beat) else [], beat == 0, F64(length.ms()) / 1000.0)
      on.beat(beat)
      beat += 1

      // After a stall it goes on from now, and doesn't rush to catch up.
      due = max(due + length, Clock.monotonic() + length / 2)
      await sleep(due - Clock.monotonic())
    }
  }

  <button
    type="button"
    disabled={music.is_empty() and not @is_on}
    on.click={
      @is_on = not @is_on
      on.beat(none)
    }
    ...
  >
    if @is_on { <Icon name={icons.square}/> "Stop" } else { <Icon name={icons.play}/> "Play" }
  </button>
}
