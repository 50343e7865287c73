// What a pair has written. work_rules.stet says how it may change.
import ../share/notation { Line, Melody, Note }
import ../share/score { Side }

// Where someone sits in relation to a pair.
pub type Seat = player(Side) | composer

// A version of each part. An approval is of both, since a part only makes sense beside the other.
pub data Versions { polos: Int, sangsih: Int }

// `approved` is what this part's player last approved. It lapses as soon as either part changes.
pub data Part { notes: Line, version: Int = 0, approved: Versions? = none }

pub data HandIn {
  polos: Line,
  sangsih: Line,
  versions: Versions,
  at: Moment,
  is_collected: Bool = false,  // made by closing the exercise, and not by a student
}

pub data Work {
  polos: Part,
  sangsih: Part,
  hand_ins: List<HandIn> = [],  // oldest first
  is_locked: Bool = false,      // from a hand-in until the composer sends it back
} where polos.notes.size == sangsih.notes.size

pub fn Work.blank(melody: Melody) -> Work {
  // The rules and the code both call this, so only these claims would notice a mistake in it.
  claim result.hand_ins.is_empty() and not result.is_locked and result.polos == result.sangsih
  claim result.polos.approved is none and result.polos.notes.size == melody.size
  claim every beat in result.polos.notes { beat is none }

  silence = Part { notes: List.filled(melody.size, none) }
  Work { polos: silence, sangsih: silence }
}

pub fn Work.beats(self) -> Size { @polos.notes.size }

pub fn Work.part(self, side: Side) -> read Part {
  if side is :polos { @polos } else { @sangsih }
}

fn Work.with_part(self, side: Side, take part: Part) -> Work {
  if side is :polos { Work { ..self, polos: part } } else { Work { ..self, sangsih: part } }
}

// Writing what's already there isn't a change, so it makes no new version.
pub fn Work.with_notes(self, side: Side, notes: Line) -> Work {
  require notes.size == @beats()
  claim result.part(side).notes == notes

  part = @part(side)
  if part.notes == notes { return self }
  @with_part(side, Part { ..part, notes, version: part.version + 1 })
}

pub fn Work.with_beat(self, side: Side, beat: Size, note: Note?) -> Work {
  require beat < @beats()

  var notes = @part(side).notes
  notes[beat] = note
  @with_notes(side, notes)
}

// ## Approving and handing in

pub fn Work.versions(self) -> Versions {
  Versions { polos: @polos.version, sangsih: @sangsih.version }
}

pub type Approval = not_given | lapsed | given

pub fn Work.approval(self, side: Side) -> Approval {
  approved = @part(side).approved else return :not_given
  if approved == @versions() { :given } else { :lapsed }
}

pub fn Work.has_both_approvals(self) -> Bool {
  @approval(:polos) is :given and @approval(:sangsih) is :given
}

pub fn Work.with_approval(self, side: Side, approved: Versions?) -> Work {
  @with_part(side, Part { ..@part(side), approved })
}

pub fn Work.handed_in(self, at: Moment, is_collected: Bool = false) -> Work {
  hand_in = HandIn {
    polos: @polos.notes,
    sangsih: @sangsih.notes,
    versions: @versions(),
    at,
    is_collected,
  }

  Work { ..self, hand_ins: @hand_ins + [hand_in], is_locked: true }
}

pub fn Work.sent_back(self) -> Work {
  Work { ..@with_approval(:polos, none).with_approval(:sangsih, none), is_locked: false }
}
