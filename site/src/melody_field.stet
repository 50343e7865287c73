// The field for an exercise's melody, which can be typed or tapped in.
import editing { Draft }
import form_state
import icons { Icon }
import ../../share/notation { all_notes, MelodyText, Note }
import ./gamelan
import ./numbers { syllable }
import ./playback { PlayButton }

const field_name = "melody"

type Tap = add(Note?) | take_back

pub view MelodyField(form_id: HtmlName, edit melody: Draft<MelodyText>, is_fixed: Bool) {
  live line = notation.read_line(@melody.text())

  // The page only keeps what's entered in a field, so a tap goes in that way, and not to the draft.
  // Stet finds the field by its name and its form's id.
  action write(tap: Tap) {
    queue if running

    var beats = copy @line else return
    match tap {
      :add(beat) => beats.push(beat)
      :take_back => _ = beats.pop() else return
    }

    await form_state.enter(form_id, field_name, notation.write_line(beats))
  }

  <div class="stack melody">
    <label>
      "Melody"
      <input
        name={field_name}
        value={edit @melody}
        disabled={is_fixed}
        required
        autocomplete="off"
        spellcheck="false"
        placeholder="Such as 3565 32.2"
      />
    </label>
    if not is_fixed {
      <NoteButtons is_disabled={@line is none} on.tap={write(value)}/>
      <div class="hint">
        <p class="muted">
          "Type the notes or tap the keys. A dot is a rest. "
          if @line is some(beats) { <b>"{beats.size} of up to {notation.max_beats} beats."</b> }
        </p>
        <PlayButton music={playback.solo(@line else [])}/>
      </div>
    }
  </div>
}

// A button for each note, one for a rest, and one that removes the last beat.
view NoteButtons(is_disabled: Bool, on.tap: Tap) {
  var struck: Note? = none

  // The first sound sets a var in gamelan.stet. If a click did that, and not a task, a reload would
  // only quote what the form held (stet doc WEB.typing).
  task sound {
    run while @struck is some(note)

    gamelan.strike(note)
    @struck = none
  }

  <fieldset class="note-buttons" aria-label="Keys" disabled={is_disabled}>
    for note in all_notes {
      <button
        type="button"
        class="plain note"
        style.height="{5.6 - F64(note) * 0.22}rem"
        aria-label="Add {note}"
        on.click={
          @struck = note
          on.tap(:add(note))
        }
      >
        <b>{note}</b>
        <small>{syllable(note)}</small>
      </button>
    }
    <div class="others">
      <button type="button" class="small" aria-label="Add a rest" on.click={on.tap(:add(none))}>
        "Rest"
      </button>
      <button
        type="button"
        class="small"
        aria-label="Remove the last beat"
        on.click={on.tap(:take_back)}
      >
        <Icon name={icons.delete}/>
      </button>
    </div>
  </fieldset>
}
