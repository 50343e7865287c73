// The two parts, laid over the melody. Time runs across, and higher notes are higher up.
import icons { Icon }
import ../../share/keys { Keys }
import ../../share/notation { Note }
import ../../share/score { Score, Side }
import ./columns { Column, Outcome, Stroke }
import ./numbers { sign, syllable }
import ./roll_input { Cursor, Writing }

// `mine` is the part that can be written here, if there is one, and `pins` are the beats that the
// composer has commented on.
pub view Roll(score: Score, mine: Side?, pins: [Int], playing: Int?, on.write: Writing) {
  live rows = columns.rows(score)
  live writer = roll_input.writer(score.melody.size, @rows, on.write: on.write(value))

  <div class="frame">
    <div
      class="roll"
      class.long={score.melody.size > 8}
      class.keyed={not score.keys.are_all_shared()}
      role="group"
      aria-label="Score"
      on.keydown={if mine is not none { @writer.press(event) }}
      on.focusout={@writer.lose_focus(event)}
    >
      for column in columns.of(score) {
        if column.beat % 8 == 0 {
          <Labels rows={@rows} keys={score.keys} is_midway={column.beat % 16 != 0}/>
        }
        <div
          class="beat"
          class.strong={column.beat % 4 == 0}
          class.sounding={playing == column.beat}
        >
          <span class="count" class.pinned={pins.has(column.beat)}>
            if pins.has(column.beat) { <Icon name={icons.message_square}/> }
            {column.beat + 1}
          </span>
          <span class="melody">{sign(column.melody)}</span>
          for note in @rows {
            if mine is some(side) {
              is_struck = column.stroke(side).note == note
              toggled = Writing { beat: column.beat, note: if is_struck { none } else { note } }
              here = Cursor { beat: column.beat, note }
              <button
                id={here.cell_id()}
                class="plain cell side-{side.name}"
                aria-label="Beat {column.beat + 1}, note {note}"
                aria-pressed={is_struck}
                tabindex={if here == @writer.cursor { 0 } else { -1 }}
                on.focus={@writer.follow_focus(here)}
                on.click={@writer.tap(toggled)}
              >
                <Disc column={column} note={note}/>
              </button>
            } else {
              <span class="cell"><Disc column={column} note={note}/></span>
            }
          }
          for side in Side.all { <Lane side={side} stroke={column.stroke(side)}/> }
          <Mark outcome={column.outcome()}/>
        </div>
      }
    </div>
  </div>
}

// A narrow roll starts a new line every 8 beats, and a wide one every 16.
view Labels(rows: [Note], keys: Keys, is_midway: Bool) {
  <div class="labels" class.midway={is_midway} aria-hidden="true">
    <span class="count">"Beat"</span>
    <span class="melody">"Melody"</span>
    for note in rows {
      <span class="cell">
        if not keys.are_all_shared() {
          for side in Side.all if keys.has(side, note) { <Owner side={side}/> }
        }
        <span class="syllable">"{syllable(note)} "</span>
        <b>{note}</b>
      </span>
    }
    for side in Side.all { <span class="lane side-{side.name}">{side.label}</span> }
  </div>
}

// Marks a row as one of a part's keys.
view Owner(side: Side) {
  <b class="owner side-{side.name}">{side.label.first_bytes(1)}</b>
}

view Disc(column: Column, note: Note) {
  is_wanted = column.melody == note

  <span
    class="disc"
    class.wanted={is_wanted}
    class.missed={is_wanted and column.is_gap}
    class.stray={column.has_wrong(note)}
    class.by-polos={column.polos.note == note}
    class.by-sangsih={column.sangsih.note == note}
    aria-hidden="true"
  >
    {note}
  </span>
}

view Lane(side: Side, stroke: Stroke) {
  <span class="lane side-{side.name}" class.wrong={stroke.is_wrong} class.tiring={stroke.is_tiring}>
    {sign(stroke.note)}
  </span>
}

view Mark(outcome: Outcome) {
  <span class="mark {outcome.name}" role="img" aria-label={outcome.label} title={outcome.label}>
    match outcome {
      :covered => <Icon name={icons.check}/>
      :gap => <Icon name={icons.circle_dashed}/>
      :wrong => <Icon name={icons.x}/>
      :rest => ""
    }
  </span>
}

pub view Legend(keys: Keys) {
  <ul class="legend">
    <li><span class="disc wanted by-polos"></span>"Polos"</li>
    <li><span class="disc wanted by-sangsih"></span>"Sangsih"</li>
    <li><span class="disc wanted by-polos by-sangsih"></span>"Both"</li>
    <li><span class="disc wanted"></span>"Gap"</li>
    if keys.sharing is :both {
      <li><span class="disc wanted missed by-polos"></span>"One part missing"</li>
    }
    <li><span class="disc stray"></span>"Wrong note"</li>
    <li><span class="tiring"></span>"Tiring run"</li>
    if not keys.are_all_shared() {
      for side in Side.all { <li><Owner side={side}/>"{side.label} key"</li> }
    }
  </ul>
}
