// Writing a part from the keyboard, much as one would type it.
import ../../share/notation { Note }
import ./roll { Writing }

pub data Cursor { beat: Int, note: Note }

// The cursor's row goes when the last 4 or 7 is rubbed out.
pub fn Cursor.within(self, rows: [Note]) -> Cursor {
  Cursor { ..self, note: rows.first_where(note => note <= @note) else 1 }
}

pub data Effect { cursor: Cursor, writing: Writing? = none }

// Returns none for a key that means nothing here. `rows` has the highest note first.
pub fn effect_of(key: Str, cursor: Cursor, beats: Int, rows: [Note]) -> Effect? {
  Cursor { beat, note } = cursor
  next = Cursor { beat: (beat + 1) % beats, note }
  previous = Cursor { beat: (beat + beats - 1) % beats, note }
  match key {
    "ArrowRight" => Effect { cursor: next }
    "ArrowLeft" => Effect { cursor: previous }
    "ArrowUp" => Effect {
      cursor: Cursor { beat, note: rows.last_where(it => it > note) else note },
    }
    "ArrowDown" => Effect {
      cursor: Cursor { beat, note: rows.first_where(it => it < note) else note },
    }
    "." | "0" | "-" => Effect { cursor: next, writing: Writing { beat, note: none } }
    "Delete" => Effect { cursor, writing: Writing { beat, note: none } }
    "Backspace" => Effect { cursor: previous, writing: Writing { beat: previous.beat, note: none } }
    else => {
      typed = try Note.of(try key.to_int())
      Effect { cursor: next, writing: Writing { beat, note: typed } }
    }
  }
}
