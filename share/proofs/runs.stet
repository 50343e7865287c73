// Why a part breaks the limit exactly when it has a tiring run.
part of runs

proof fn tires_only_in_a_run(part: [Note?], limit: RunLimit) {
  claim if not part.is_empty() {
    always_rests_in_time(part, limit) == every run: Run { not is_tiring_run(part, limit, run) }
  }

  if part.is_empty() { return }
  if not part.has(none) {
    prove is_tiring_run(part, limit, Run { start: 0, length: part.size })
    return
  }

  if every run: Run { not is_tiring_run(part, limit, run) } {
    prove every start in 0..part.size {
      any beat in start..=start + limit { part[beat % part.size] is none }
    } by {
      rests_unless_in_a_run(part, limit, start)
    }
  }
}

proof fn rests_unless_in_a_run(part: [Note?], limit: RunLimit, start: Int) {
  require part.has(none) and 0 <= start < part.size
  require every run: Run { not is_tiring_run(part, limit, run) }
  claim any beat in start..=start + limit { part[beat % part.size] is none }

  spec length = min(limit + 1, part.size)
  if is_all_strikes(part, start, length) {
    rests_each_round(part, start)
    grows_to_a_run(part, limit, start, length)
  }
}

// Too many strikes in a row are part of a tiring run, which is found by widening them to the rests.
proof fn grows_to_a_run(part: [Note?], limit: RunLimit, start: Int, length: Int) {
  require part.has(none) and 0 <= start < part.size
  require limit < length < part.size and is_all_strikes(part, start, length)
  claim any run: Run { is_tiring_run(part, limit, run) }
  decreases part.size - length

  if is_struck(part, start + length) {
    rests_each_round(part, start)
    grows_to_a_run(part, limit, start, length + 1)
  } else if is_struck(part, start - 1) {
    spec earlier = if start == 0 { part.size - 1 } else { start - 1 }
    prove every beat in earlier..earlier + length + 1 { is_struck(part, beat) } by {
      prove is_struck(part, beat - earlier + start - 1)
    }

    grows_to_a_run(part, limit, earlier, length + 1)
  } else {
    // There's a rest on each side, so this is the run.
    prove is_tiring_run(part, limit, Run { start, length })
  }
}

proof fn rests_each_round(part: [Note?], start: Int) {
  require part.has(none) and 0 <= start < part.size
  claim not is_all_strikes(part, start, part.size)

  spec rest = part.find(none) else 0
  prove not is_struck(part, rest) and not is_struck(part, rest + part.size)
}
