// Two parts laid over a melody, and whether they pass. The server and the page both judge by this.
import ./keys { Keys }
import ./notation { Line, Melody, Note, RunLimit }
import ./runs { always_rests_in_time, is_tiring_run, Run }

pub table Side | label: Str {
  polos        | "Polos"
  sangsih      | "Sangsih"
}

pub fn Side.other(self) -> Side {
  if self is :polos { :sangsih } else { :polos }
}

pub data Score { melody: Melody, run_limit: RunLimit, keys: Keys, polos: Line, sangsih: Line }
  where polos.size == melody.size and sangsih.size == melody.size

pub fn Score.part(self, side: Side) -> read Line {
  claim result == match side {
    :polos => @polos
    :sangsih => @sangsih
  }

  if side is :polos { @polos } else { @sangsih }
}

pub fn Score.with_beat(self, side: Side, beat: Int, note: Note?) -> Score {
  var changed = copy self
  if side is :polos { changed.polos[beat] = note } else { changed.sangsih[beat] = note }
  changed
}

// Whether this part strikes the melody's note on this beat, and on a key of its own.
pub fn Score.covers(self, side: Side, beat: Int) -> Bool {
  @melody[beat] is some(note) and @part(side)[beat] == note and @keys.has(side, note)
}

// The beats whose melody note neither part covers, or only one when both must.
pub fn Score.gaps(self) -> List<Size> {
  claim are_beats_in_order(result, @melody.size)
  claim every beat in 0..@melody.size {
    result.has(beat)
      == (@melody[beat] is some(note)
        and if @keys.needs_both(note) {
          @polos[beat] != note or @sangsih[beat] != note
        } else {
          not (@polos[beat] == note and @keys.polos.has(note))
            and not (@sangsih[beat] == note and @keys.sangsih.has(note))
        })
  }

  beats_where(@melody.size, beat => {
    note = @melody[beat] else return false
    (by_polos, by_sangsih) = (@covers(:polos, beat), @covers(:sangsih, beat))
    if @keys.needs_both(note) {
      not (by_polos and by_sangsih)
    } else {
      not (by_polos or by_sangsih)
    }
  })
}

// The beats on which a part strikes a note that the melody doesn't have there, or that's off its
// keys.
pub fn Score.wrong_notes(self, side: Side) -> List<Size> {
  spec played = if side is :polos { @polos } else { @sangsih }
  claim are_beats_in_order(result, @melody.size)
  claim every beat in 0..@melody.size {
    result.has(beat)
      == (played[beat] is some(note) and (@melody[beat] != note or not @keys.has(side, note)))
  }

  part = @part(side)
  beats_where(@melody.size, beat => part[beat] is not none and not @covers(side, beat))
}

// No beat is listed twice, so the list's size counts them.
spec fn are_beats_in_order(listed: [Size], beats: Int) -> Bool {
  (every beat in listed { beat < beats })
    and every i in 1..listed.size { listed[i - 1] < listed[i] }
}

fn beats_where(beats: Size, is_wanted: fn(Size) -> Bool) -> List<Size> {
  var found = List<Size>()
  for beat in 0..beats {
    if is_wanted(beat) { found.push(beat) }
  }

  found
}

pub fn Score.tiring_runs(self, side: Side) -> List<Run> {
  claim every run: Run {
    result.has(run) == is_tiring_run(@part(side), @run_limit, run)
  }

  claim every i in 1..result.size { result[i - 1].start < result[i].start }

  runs.tiring_runs(@part(side), @run_limit)
}

pub fn Score.passes(self) -> Bool {
  spec is_covered = every beat in 0..@melody.size {
    @melody[beat] is none or @polos[beat] == @melody[beat] or @sangsih[beat] == @melody[beat]
  }

  spec is_in_tune = every beat in 0..@melody.size {
    (@polos[beat] is none or @polos[beat] == @melody[beat])
      and (@sangsih[beat] is none or @sangsih[beat] == @melody[beat])
  }

  spec is_on_keys = every beat in 0..@melody.size {
    (if @polos[beat] is some(note) { @keys.polos.has(note) })
      and (if @sangsih[beat] is some(note) { @keys.sangsih.has(note) })
  }

  spec is_doubled = every beat in 0..@melody.size {
    if @melody[beat] is some(note) and @keys.needs_both(note) {
      @polos[beat] == note and @sangsih[beat] == note
    }
  }

  claim result
    == (is_covered
      and is_in_tune
      and is_on_keys
      and is_doubled
      and always_rests_in_time(@polos, @run_limit)
      and always_rests_in_time(@sangsih, @run_limit))

  // Someone who listens to a passing pair hears the melody, and nothing else.
  claim if result {
    every beat in 0..@melody.size {
      every note: Note {
        (@polos[beat] == note or @sangsih[beat] == note) == (@melody[beat] == note)
      }
    }
  }

  // Under "both", neither player is ever left alone on a key that they share.
  claim if result and @keys.sharing is :both {
    every note in @keys.polos {
      if @keys.sangsih.has(note) {
        every beat in 0..@melody.size { (@polos[beat] == note) == (@sangsih[beat] == note) }
      }
    }
  }

  @gaps().is_empty()
    and @wrong_notes(:polos).is_empty()
    and @wrong_notes(:sangsih).is_empty()
    and runs.is_within_limit(@polos, @run_limit)
    and runs.is_within_limit(@sangsih, @run_limit)
}

// How many of each kind of fault a score has.
pub data Tally { gaps: Int, wrong_notes: Int, tiring_runs: Int }

pub fn Score.tally(self) -> Tally {
  claim result.gaps == @gaps().size
  claim result.wrong_notes == Side.all.sum(side => @wrong_notes(side).size)
  claim result.tiring_runs == Side.all.sum(side => @tiring_runs(side).size)

  // Nobody fails with nothing to fix, or passes with a fault on show.
  claim @passes() == (result.gaps == 0 and result.wrong_notes == 0 and result.tiring_runs == 0)

  Tally {
    gaps: @gaps().size,
    wrong_notes: @wrong_notes(:polos).size + @wrong_notes(:sangsih).size,
    tiring_runs: @tiring_runs(:polos).size + @tiring_runs(:sangsih).size,
  }
}
