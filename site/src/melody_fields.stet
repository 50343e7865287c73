// The part of the composer's form that sets the melody, the keys and the run limit.
import editing { Draft }
import form_state
import icons { Icon }
import ../../share/difficulty
import ../../share/notation { all_notes, Note }
import ../../share/puzzle { Puzzle }
import ../../src/exercises { Details }
import ./gamelan
import ./key_fields { KeyFields }
import ./numbers { syllable }
import ./playback { PlayButton }
import ./preview { Preview }

// The id of the form that these fields are in.
pub const form_id = "exercise"

type Tap = add(Note?) | take_back

pub view MelodyFields(edit draft: Draft<Details>, is_fixed: Bool) {
  live line = notation.read_line(@draft.melody.text())

  // The page only keeps what's entered in a field, so a tap goes in that way, and not to the draft.
  action write(tap: Tap) {
    queue if running

    var beats = copy @line else return
    match tap {
      :add(beat) => beats.push(beat)
      :take_back => _ = beats.pop() else return
    }

    await form_state.enter(form_id, "melody", notation.write_line(beats))
  }

  <div class="stack melody">
    <label>
      "Melody"
      <input
        name="melody"
        value={edit @draft.melody}
        disabled={is_fixed}
        required
        autocomplete="off"
        spellcheck="false"
        placeholder="Such as 3565 32.2"
      />
    </label>
    if not is_fixed {
      <Keys is_disabled={@line is none} on.tap={write(value)}/>
      <div class="hint">
        <p class="muted">
          "Type the notes or tap the keys. A dot is a rest. "
          if @line is some(beats) { <b>"{beats.size} of up to {notation.max_beats} beats."</b> }
        </p>
        <PlayButton music={playback.solo(@line else [])}/>
      </div>
    }
  </div>
  <KeyFields draft={edit @draft.keys} is_fixed={is_fixed}/>
  <div>
    <label>
      "Most beats in a row for one player"
      <input
        class="limit"
        type="number"
        min="1"
        max="8"
        value={edit @draft.run_limit}
        disabled={is_fixed}
        required
      />
    </label>
  </div>
  if is_fixed {
    <p class="alert">"Pairs are working on this melody, limit and keys, so those can't change."</p>
  }
  if notation.read_melody(@draft.melody.text()) is some(melody)
      and @draft.run_limit.value() is some(run_limit)
      and @draft.keys.value() is some(keys) {
    puzzle = Puzzle { melody, run_limit, keys }
    <Fairness puzzle={puzzle}/>
    <Preview puzzle={puzzle}/>
  }
}

view Keys(is_disabled: Bool, on.tap: Tap) {
  var struck: Note? = none

  // The first sound sets a var in gamelan.stet. If a click did that, and not a task, a reload would
  // only quote what the form held (stet doc WEB.typing).
  task sound {
    run while @struck is some(note)

    gamelan.strike(note)
    @struck = none
  }

  <fieldset class="keys" aria-label="Keys" disabled={is_disabled}>
    for note in all_notes {
      <button
        type="button"
        class="plain key"
        style.height="{5.6 - F64(note) * 0.22}rem"
        aria-label="Add {note}"
        on.click={
          @struck = note
          on.tap(:add(note))
        }
      >
        <b>{note}</b>
        <small>{syllable(note)}</small>
      </button>
    }
    <div class="others">
      <button type="button" class="small" aria-label="Add a rest" on.click={on.tap(:add(none))}>
        "Rest"
      </button>
      <button
        type="button"
        class="small"
        aria-label="Remove the last beat"
        on.click={on.tap(:take_back)}
      >
        <Icon name={icons.delete}/>
      </button>
    </div>
  </fieldset>
}

view Fairness(puzzle: Puzzle) {
  if difficulty.obstacle(puzzle) is some(obstacle) {
    <p class="alert danger">{obstacle.reason()}</p>
  } else if difficulty.can_be_played_alone(puzzle) {
    <p class="alert warning">
      "With these keys and this limit, one student could play the whole melody alone and still pass."
    </p>
  }
}
