// Why the search's answer passes, and why it finds one whenever some two parts would.
part of puzzle

// What the search works out, with no memory of dead ends.
spec fn Puzzle.can_finish(self, start: Streaks, beat: Int, polos: Int, sangsih: Int) -> Bool {
  decreases @melody.size - beat

  if beat < 0 or polos > @run_limit or sangsih > @run_limit { return false }
  if beat >= @melody.size { return polos <= start.polos and sangsih <= start.sangsih }
  note = @melody[beat] else return @can_finish(start, beat + 1, 0, 0)
  if @keys.needs_both(note) { return @can_finish(start, beat + 1, polos + 1, sangsih + 1) }
  (@keys.has(:polos, note) and @can_finish(start, beat + 1, polos + 1, 0))
    or (@keys.has(:sangsih, note) and @can_finish(start, beat + 1, 0, sangsih + 1))
}

spec fn Puzzle.are_dead_ends(self, start: Streaks, tried: Set<(Int, Streaks)>) -> Bool {
  every (beat, streaks) in tried { not @can_finish(start, beat, streaks.polos, streaks.sangsih) }
}

spec fn Puzzle.is_choice(self, beat: Int, before: Streaks, after: Streaks) -> Bool {
  if not 0 <= beat < @melody.size { return false }
  note = @melody[beat] else return after.polos == 0 and after.sangsih == 0
  (by_polos, by_sangsih) = (after.polos == before.polos + 1, after.sangsih == before.sangsih + 1)
  if @keys.needs_both(note) { return by_polos and by_sangsih }
  (@keys.has(:polos, note) and by_polos and after.sangsih == 0)
    or (@keys.has(:sangsih, note) and by_sangsih and after.polos == 0)
}

// The streaks from `beat` to the end, if each beat is played in one of the ways that it can be.
spec fn Puzzle.is_trail(self, start: Streaks, beat: Int, trail: [Streaks]) -> Bool {
  trail.size == @melody.size - beat + 1
    and trail.last() is some(end)
    and end.polos <= start.polos
    and end.sangsih <= start.sangsih
    and (every it in trail {
      0 <= it.polos <= @run_limit and 0 <= it.sangsih <= @run_limit
    })
    and every i in 1..trail.size { @is_choice(beat + i - 1, trail[i - 1], trail[i]) }
}

// ## The next rest

// The first rest from this beat on, which may be in the next round.
spec fn next_rest(part: [Note?], beat: Int) -> Int {
  decreases part.size - beat
  claim if part.has(none) and 0 <= beat <= part.size {
    beat <= result < 2 * part.size
      and part[if result < part.size { result } else { result - part.size }] is none
      and (every struck in beat..min(result, part.size) { part[struck] is not none })
      and if result >= part.size { part.find(none) == result - part.size }
  }

  if not 0 <= beat < part.size { return part.size + (part.find(none) else 0) }
  if part[beat] is none { beat } else { next_rest(part, beat + 1) }
}

proof fn rests_in_time_at_next_rest(part: [Note?], limit: Int, start: Int) {
  require part.has(none) and 0 <= start < part.size
  claim (any beat in start..=start + limit { part[beat % part.size] is none })
    == (next_rest(part, start) <= start + limit)

  spec rest = next_rest(part, start)
  prove part[rest % part.size] is none
  prove every beat in start..rest { part[beat % part.size] is not none } by {
    prove beat % part.size == if beat < part.size { beat } else { beat - part.size }
  }
}

// ## An answer passes

// The streaks grow with each of this part's strikes, stay within the limit, and end no longer than
// they began.
spec fn counts_strikes(trail: [Streaks], side: Side, part: [Note?], limit: Int) -> Bool {
  trail.size == part.size + 1
    and trail[part.size].of(side) <= trail[0].of(side)
    and (every it in trail { 0 <= it.of(side) <= limit })
    and every beat in 0..part.size {
      part[beat] is none or trail[beat + 1].of(side) == trail[beat].of(side) + 1
    }
}

proof fn grows(trail: [Streaks], side: Side, part: [Note?], limit: Int, first: Int, end: Int) {
  require counts_strikes(trail, side, part, limit) and 0 <= first <= end <= part.size
  require every beat in first..end { part[beat] is not none }
  claim trail[end].of(side) == trail[first].of(side) + end - first

  if first < end { grows(trail, side, part, limit, first, end - 1) }
}

proof fn keeps_to_the_limit(trail: [Streaks], side: Side, part: [Note?], limit: Int) {
  require counts_strikes(trail, side, part, limit) and not part.is_empty()
  claim always_rests_in_time(part, limit)

  // With no rest, the streak would end longer than it began.
  if not part.has(none) { grows(trail, side, part, limit, 0, part.size) }
  prove every start in 0..part.size {
    any beat in start..=start + limit { part[beat % part.size] is none }
  } by {
    spec rest = next_rest(part, start)
    grows(trail, side, part, limit, start, min(rest, part.size))
    if rest >= part.size { grows(trail, side, part, limit, 0, rest - part.size) }
    rests_in_time_at_next_rest(part, limit, start)
  }
}

// ## No answer is missed

// The longest streak with which a player could come to this beat, and still reach their next rest.
spec fn slack(part: [Note?], limit: Int, beat: Int) -> Int {
  limit - (next_rest(part, beat) - beat)
}

proof fn has_slack(part: [Note?], limit: Int, beat: Int) {
  require always_rests_in_time(part, limit) and part.has(none) and 0 <= beat <= part.size
  claim 0 <= slack(part, limit, beat) <= limit
  claim slack(part, limit, part.size) == slack(part, limit, 0)

  rests_in_time_at_next_rest(part, limit, if beat < part.size { beat } else { 0 })
}

// The search can follow any passing parts, leaving out the notes that they needn't have doubled.
proof fn follows(
  attempt: Score,
  puzzle: Puzzle,
  start: Streaks,
  beat: Int,
  polos: Int,
  sangsih: Int,
) {
  require attempt.passes() and puzzle.is_for(attempt) and 0 <= beat <= puzzle.melody.size
  require attempt.polos.has(none) and attempt.sangsih.has(none)
  require start.polos == slack(attempt.polos, puzzle.run_limit, 0)
  require start.sangsih == slack(attempt.sangsih, puzzle.run_limit, 0)
  require polos <= slack(attempt.polos, puzzle.run_limit, beat)
  require sangsih <= slack(attempt.sangsih, puzzle.run_limit, beat)
  claim puzzle.can_finish(start, beat, polos, sangsih)
  decreases puzzle.melody.size - beat

  has_slack(attempt.polos, puzzle.run_limit, beat)
  has_slack(attempt.sangsih, puzzle.run_limit, beat)
  if beat == puzzle.melody.size { return }

  has_slack(attempt.polos, puzzle.run_limit, beat + 1)
  has_slack(attempt.sangsih, puzzle.run_limit, beat + 1)
  if puzzle.melody[beat] is some(note) {
    if puzzle.keys.needs_both(note) {
      follows(attempt, puzzle, start, beat + 1, polos + 1, sangsih + 1)
    } else if attempt.polos[beat] is not none {
      follows(attempt, puzzle, start, beat + 1, polos + 1, 0)
    } else {
      follows(attempt, puzzle, start, beat + 1, 0, sangsih + 1)
    }
  } else {
    follows(attempt, puzzle, start, beat + 1, 0, 0)
  }
}

spec fn Puzzle.can_finish_from(self, start: Streaks) -> Bool {
  0 <= start.polos <= @run_limit
    and 0 <= start.sangsih <= @run_limit
    and @can_finish(start, 0, start.polos, start.sangsih)
}

proof fn has_a_start(attempt: Score, puzzle: Puzzle) {
  require attempt.passes() and puzzle.is_for(attempt)
  claim any start: Streaks { puzzle.can_finish_from(start) }

  prove attempt.polos.has(none) and attempt.sangsih.has(none)

  has_slack(attempt.polos, puzzle.run_limit, 0)
  has_slack(attempt.sangsih, puzzle.run_limit, 0)
  spec start = Streaks {
    polos: slack(attempt.polos, puzzle.run_limit, 0),
    sangsih: slack(attempt.sangsih, puzzle.run_limit, 0),
  }

  follows(attempt, puzzle, start, 0, start.polos, start.sangsih)
  prove puzzle.can_finish_from(start)
}
