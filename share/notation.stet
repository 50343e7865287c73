// Numbered notation. A line of music is a list with a note for each beat, or none for a rest.

pub const min_beats = 4
pub const max_beats = 32
pub const max_limit = 8

pub type Note = Int where 1 <= it <= 7
pub type Line = List<Note?> where it.size <= max_beats
pub type Melody = List<Note?> where is_melody(it)

// A melody as a composer types it.
pub type MelodyText = Text
  where read_melody(it) is not none,
    "Write 4 to 32 beats, each a note from 1 to 7 or a dot for a rest."

// The most beats in a row that one player may strike.
pub type RunLimit = Int where 1 <= it <= max_limit, "Choose a limit from 1 to 8."

pub const all_notes: List<Note> = [1, 2, 3, 4, 5, 6, 7]

pub fn is_melody(line: [Note?]) -> Bool {
  min_beats <= line.size <= max_beats and line.any(beat => beat is not none)
}

// Reads a line such as "35.6 | 53.2". Spaces, commas and bar lines are only for the eye.
pub fn read_line(text: Str) -> List<Note?>? {
  var line = List<Note?>()
  for sign in text.chars {
    match sign {
      _ if sign.is_space() => continue
      '\u{200b}' | '\u{feff}' => continue  // Spaces with no width, which `is_space` leaves out.
      ',' | '|' => continue
      // That's an en dash after the hyphen. An em dash is refused, since it could be one rest or
      // two.
      '.' | '·' | '-' | '–' | '0' => line.push(none)
      '…' => line.extend([none, none, none])  // Phones turn three dots into this.
      else => line.push(try Note.of(try sign.to_digit(10)))
    }
  }

  line
}

pub fn read_melody(text: Str) -> Melody? { Melody.of(try read_line(text)) }

pub fn write_beat(beat: Note?) -> Text {
  if beat is some(note) { "{note}" } else { "." }
}

// Writes the beats in groups of four, as in "35.6 53.2".
pub fn write_line(line: [Note?]) -> Text {
  line.chunks(4).map(group => group.map(write_beat).join("")).join(" ")
}
