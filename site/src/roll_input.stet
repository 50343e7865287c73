// How a student writes on the roll, by tapping it or from the keyboard.
import browser
import ../../share/notation { Note }

pub data Writing { beat: Int, note: Note? }
pub data Cursor { beat: Int, note: Note }

pub fn Cursor.cell_id(self) -> HtmlName { "cell-{@beat}-{@note}" }

// The cursor's row goes when the last 4 or 7 is rubbed out.
fn Cursor.within(self, rows: [Note]) -> Cursor {
  Cursor { ..self, note: rows.first_where(note => note <= @note) else 1 }
}

// All that a student can do on the roll.
type Step =
  | typed(Writing, then: Cursor)  // A note, a rest, Backspace or Delete.
  | spaced                        // A space or Enter while they're typing, which does nothing.
  | moved(Cursor)                 // An arrow.
  | tapped(Writing)               // A tap, or a space or Enter at any other time.
  | left                          // The focus has gone out of the roll.

// Typing begins with a key that writes, and lasts until an arrow, a tap or leaving the roll.
fn Step.is_part_of_typing(self) -> Bool { self is :typed(_, _) | :spaced }

// Returns none for a key that's left to the browser. `rows` has the highest note first.
fn step_for(key: KeyEvent, is_typing: Bool, cursor: Cursor, beats: Int, rows: [Note]) -> Step? {
  Cursor { beat, note } = cursor
  next = Cursor { beat: (beat + 1) % beats, note }
  previous = Cursor { beat: (beat + beats - 1) % beats, note }
  match key.key {
    // People put spaces among the beats that they type, and Enter after them. The browser takes
    // either for a tap on the cell under the cursor.
    " " | "Enter" => if is_typing { Step.spaced } else { none }
    _ if key.ctrl or key.meta or key.alt => none
    "ArrowRight" => Step.moved(next)
    "ArrowLeft" => Step.moved(previous)
    "ArrowUp" => Step.moved(Cursor { beat, note: rows.last_where(it => it > note) else note })
    "ArrowDown" => Step.moved(Cursor { beat, note: rows.first_where(it => it < note) else note })
    "." | "0" | "-" => Step.typed(Writing { beat, note: none }, then: next)
    "Delete" => Step.typed(Writing { beat, note: none }, then: cursor)
    "Backspace" => Step.typed(Writing { beat: previous.beat, note: none }, then: previous)
    else => Step.typed(Writing { beat, note: try Note.of(try key.key.to_int()) }, then: next)
  }
}

// Turns the roll's events into steps, and takes them.
pub helper writer(beats: Int, rows: [Note], on.write: Writing) {
  var last_cursor = Cursor { beat: 0, note: 1 }
  var is_typing = false
  pub live cursor = @last_cursor.within(rows)

  pub fn press(key: KeyEvent) {
    step = step_for(key, @is_typing, @cursor, beats, rows) else return
    key.prevent_default()
    take_step(step)
  }

  pub fn tap(writing: Writing) { take_step(:tapped(writing)) }
  pub fn follow_focus(cell: Cursor) { @last_cursor = cell }

  pub fn lose_focus(event: BasicEvent) {
    if @is_typing and is_leaving(event) { take_step(:left) }
  }

  fn take_step(step: Step) {
    @is_typing = step.is_part_of_typing()
    match step {
      :typed(writing, then) => {
        on.write(writing)
        move_to(then)
      }
      :moved(cell) => move_to(cell)
      :tapped(writing) => on.write(writing)
      :spaced | :left => {}
    }
  }

  fn move_to(cell: Cursor) {
    @last_cursor = cell
    Window.focus(cell.cell_id())
  }
}

// Whether the focus is going out of the roll. A look at another window leaves it where it was.
fn is_leaving(event: BasicEvent) -> Bool {
  target = browser.event_of(event.handle)?.as<FocusEvent>()?.related_target?.as<Element>()
  next = if target is none { document.active_element } else { target }
  next?.closest(".roll") is none
}
