// A line of music in numbered notation.
import ../../share/notation { Note }

pub view Numbers(line: [Note?], ...p) {
  <p class="numbers" ...>
    for i, group in line.chunks(4) key i {
      <span>{group.map(sign).join("")}</span>
      " "
    }
  </p>
}

pub fn sign(beat: Note?) -> Text {
  if beat is some(note) { "{note}" } else { "·" }
}

// The Balinese name that a note is sung by.
pub table syllable(note: Note) -> Str {
  1 => "ding"
  2 => "dong"
  3 => "deng"
  4 => "deung"
  5 => "dung"
  6 => "dang"
  7 => "daing"
}
