// What a pair has written. work_rules.stet says how it may change.
import ../share/notation { Line, Melody, Note }
import ../share/score { Side }

// Where someone sits in relation to a pair.
pub type Seat = player(Side) | composer

pub data Part { notes: Line, version: Int = 0 }

pub data Work { polos: Part, sangsih: Part } where polos.notes.size == sangsih.notes.size

pub fn Work.blank(melody: Melody) -> Work {
  silence = Part { notes: List.filled(melody.size, none) }
  Work { polos: silence, sangsih: silence }
}

pub fn Work.beats(self) -> Size { @polos.notes.size }

pub fn Work.part(self, side: Side) -> read Part {
  if side is :polos { @polos } else { @sangsih }
}

fn Work.with_part(self, side: Side, take part: Part) -> Work {
  if side is :polos { Work { ..self, polos: part } } else { Work { ..self, sangsih: part } }
}

// Writing what's already there isn't a change, so it makes no new version.
pub fn Work.with_notes(self, side: Side, notes: Line) -> Work {
  require notes.size == @beats()
  claim result.part(side).notes == notes

  part = @part(side)
  if part.notes == notes { return self }
  @with_part(side, Part { ..part, notes, version: part.version + 1 })
}

pub fn Work.with_beat(self, side: Side, beat: Size, note: Note?) -> Work {
  require beat < @beats()

  var notes = @part(side).notes
  notes[beat] = note
  @with_notes(side, notes)
}
