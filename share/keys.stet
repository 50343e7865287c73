// Which notes each part may strike. A key that both parts have is shared.
import ./notation { all_notes, Note }
import ./score { Side }

pub type PartKeys = List<Note> where not it.is_empty(), "Choose at least one key."

pub table Sharing | label: Str {
  either          | "Either may strike a shared key"
  both            | "Both must strike a shared key"
}

pub data Keys { polos: PartKeys, sangsih: PartKeys, sharing: Sharing }

pub const unrestricted = Keys { polos: all_notes, sangsih: all_notes, sharing: :either }

pub fn Keys.has(self, side: Side, note: Note) -> Bool {
  // The judging and its claims both call this, so only this claim would notice a mistake in it.
  claim result == match side {
    :polos => @polos.has(note)
    :sangsih => @sangsih.has(note)
  }

  if side is :polos { @polos.has(note) } else { @sangsih.has(note) }
}

// Each key once, lowest first, so that the same keys are equal however they were chosen.
pub fn Keys.in_order(self) -> Keys {
  claim result.sharing == @sharing
  claim every side: Side {
    every note: Note { result.has(side, note) == @has(side, note) }
  }

  Keys {
    ..self,
    polos: all_notes.filter(note => @polos.has(note)),
    sangsih: all_notes.filter(note => @sangsih.has(note)),
  }
}

pub fn Keys.is_shared(self, note: Note) -> Bool { @polos.has(note) and @sangsih.has(note) }

pub fn Keys.are_all_shared(self) -> Bool { all_notes.all(note => @is_shared(note)) }

pub fn Keys.needs_both(self, note: Note) -> Bool {
  claim result == (@sharing is :both and @polos.has(note) and @sangsih.has(note))

  @sharing is :both and @is_shared(note)
}
