// The two parts, laid over the melody. Time runs across, and higher notes are higher up.
import browser
import icons { Icon }
import ../../share/keys { Keys }
import ../../share/notation { Note }
import ../../share/score { Score, Side }
import ./columns { Column, Outcome, Stroke }
import ./numbers { sign, syllable }
import ./roll_keys { Cursor }

pub data Writing { beat: Int, note: Note? }

// `mine` is the part that can be written here, if there is one, and `pins` are the beats that the
// composer has commented on.
pub view Roll(score: Score, mine: Side?, pins: [Int], playing: Int?, on.write: Writing) {
  var last_cursor = Cursor { beat: 0, note: 1 }
  live rows = columns.rows(score)
  live cursor = @last_cursor.within(@rows)

  // People put spaces among the beats that they type, and Enter after them. Either would press the
  // button under the cursor.
  var is_typing = false

  fn press(key: KeyEvent) {
    if mine is none { return }
    if @is_typing and key.key is " " | "Enter" { return key.prevent_default() }
    if key.ctrl or key.meta or key.alt { return }
    effect = roll_keys.effect_of(key.key, @cursor, score.melody.size, @rows) else return
    key.prevent_default()
    if effect.writing is some(writing) { on.write(writing) }
    @is_typing = effect.writing is not none
    @last_cursor = effect.cursor
    Window.focus("cell-{effect.cursor.beat}-{effect.cursor.note}")
  }

  <div class="frame">
    <div
      class="roll"
      class.long={score.melody.size > 8}
      class.keyed={not score.keys.are_all_shared()}
      role="group"
      aria-label="Score"
      on.keydown={press(event)}
      on.focusout={if @is_typing and is_leaving(event) { @is_typing = false }}
    >
      for column in columns.of(score) {
        if column.beat % 8 == 0 {
          <Labels rows={@rows} keys={score.keys} is_midway={column.beat % 16 != 0}/>
        }
        <div
          class="beat"
          class.strong={column.beat % 4 == 0}
          class.sounding={playing == column.beat}
        >
          <span class="count" class.pinned={pins.has(column.beat)}>
            if pins.has(column.beat) { <Icon name={icons.message_square}/> }
            {column.beat + 1}
          </span>
          <span class="melody">{sign(column.melody)}</span>
          for note in @rows {
            if mine is some(side) {
              is_struck = column.stroke(side).note == note
              here = Cursor { beat: column.beat, note }
              <button
                id="cell-{column.beat}-{note}"
                class="plain cell side-{side.name}"
                aria-label="Beat {column.beat + 1}, note {note}"
                aria-pressed={is_struck}
                tabindex={if here == @cursor { 0 } else { -1 }}
                on.focus={@last_cursor = here}
                on.click={
                  @is_typing = false
                  on.write(Writing { beat: column.beat, note: if is_struck { none } else { note } })
                }
              >
                <Disc column={column} note={note}/>
              </button>
            } else {
              <span class="cell"><Disc column={column} note={note}/></span>
            }
          }
          for side in Side.all { <Lane side={side} stroke={column.stroke(side)}/> }
          <Mark outcome={column.outcome()}/>
        </div>
      }
    </div>
  </div>
}

// Whether the focus is going out of the roll. A look at another window leaves it where it was.
fn is_leaving(event: BasicEvent) -> Bool {
  target = browser.event_of(event.handle)?.as<FocusEvent>()?.related_target?.as<Element>()
  next = if target is none { document.active_element } else { target }
  next?.closest(".roll") is none
}

// A narrow roll starts a new line every 8 beats, and a wide one every 16.
view Labels(rows: [Note], keys: Keys, is_midway: Bool) {
  <div class="labels" class.midway={is_midway} aria-hidden="true">
    <span class="count">"Beat"</span>
    <span class="melody">"Melody"</span>
    for note in rows {
      <span class="cell">
        if not keys.are_all_shared() {
          for side in Side.all if keys.has(side, note) { <Owner side={side}/> }
        }
        <span class="syllable">"{syllable(note)} "</span>
        <b>{note}</b>
      </span>
    }
    for side in Side.all { <span class="lane side-{side.name}">{side.label}</span> }
  </div>
}

// Marks a row as one of a part's keys.
view Owner(side: Side) {
  <b class="owner side-{side.name}">{side.label.first_bytes(1)}</b>
}

view Disc(column: Column, note: Note) {
  is_wanted = column.melody == note

  <span
    class="disc"
    class.wanted={is_wanted}
    class.missed={is_wanted and column.is_gap}
    class.stray={column.has_wrong(note)}
    class.by-polos={column.polos.note == note}
    class.by-sangsih={column.sangsih.note == note}
    aria-hidden="true"
  >
    {note}
  </span>
}

view Lane(side: Side, stroke: Stroke) {
  <span class="lane side-{side.name}" class.wrong={stroke.is_wrong} class.tiring={stroke.is_tiring}>
    {sign(stroke.note)}
  </span>
}

view Mark(outcome: Outcome) {
  <span class="mark {outcome.name}" role="img" aria-label={outcome.label} title={outcome.label}>
    match outcome {
      :covered => <Icon name={icons.check}/>
      :gap => <Icon name={icons.circle_dashed}/>
      :wrong => <Icon name={icons.x}/>
      :rest => ""
    }
  </span>
}

pub view Legend(keys: Keys) {
  <ul class="legend">
    <li><span class="disc wanted by-polos"></span>"Polos"</li>
    <li><span class="disc wanted by-sangsih"></span>"Sangsih"</li>
    <li><span class="disc wanted by-polos by-sangsih"></span>"Both"</li>
    <li><span class="disc wanted"></span>"Gap"</li>
    if keys.sharing is :both {
      <li><span class="disc wanted missed by-polos"></span>"One part missing"</li>
    }
    <li><span class="disc stray"></span>"Wrong note"</li>
    <li><span class="tiring"></span>"Tiring run"</li>
    if not keys.are_all_shared() {
      for side in Side.all { <li><Owner side={side}/>"{side.label} key"</li> }
    }
  </ul>
}
