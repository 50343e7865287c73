// What the roll draws on each beat.
import ../../share/notation { all_notes, Note }
import ../../share/runs { is_tiring_run, Run }
import ../../share/score { Score, Side }

pub data Stroke { note: Note?, is_wrong: Bool, is_tiring: Bool }

pub table Outcome | label: Str {
  rest            | "rest"
  covered         | "covered"
  gap             | "gap"
  wrong           | "wrong note"
}

pub data Column { key beat: Int, melody: Note?, polos: Stroke, sangsih: Stroke, is_gap: Bool }

pub fn of(score: Score) -> List<Column> {
  claim result.size == score.melody.size
  claim every beat, column in result {
    column.beat == beat
      and column.melody == score.melody[beat]
      and column.is_gap == score.gaps().has(beat)
      and is_marked(column.polos, score, :polos, beat)
      and is_marked(column.sangsih, score, :sangsih, beat)
  }

  (gaps, polos, sangsih) = (score.gaps(), strokes(score, :polos), strokes(score, :sangsih))
  List.filled_by(score.melody.size, beat => Column {
    beat,
    melody: score.melody[beat],
    polos: polos[beat],
    sangsih: sangsih[beat],
    is_gap: gaps.has(beat),
  })
}

spec fn is_marked(stroke: Stroke, score: Score, side: Side, beat: Int) -> Bool {
  part = score.part(side)
  0 <= beat < part.size
    and stroke.note == part[beat]
    and stroke.is_wrong
      == (stroke.note is some(note)
        and (score.melody[beat] != note or not score.keys.has(side, note)))
    and stroke.is_tiring == any run: Run {
      is_tiring_run(part, score.run_limit, run) and run.covers(beat, part.size)
    }
}

pub fn strokes(score: Score, side: Side) -> List<Stroke> {
  claim result.size == score.melody.size
  claim every beat, stroke in result { is_marked(stroke, score, side, beat) }

  (part, wrong, runs) = (score.part(side), score.wrong_notes(side), score.tiring_runs(side))
  List.filled_by(part.size, beat => Stroke {
    note: part[beat],
    is_wrong: wrong.has(beat),
    is_tiring: runs.any(run => run.covers(beat, part.size)),
  })
}

pub fn Column.stroke(self, side: Side) -> Stroke {
  if side is :polos { @polos } else { @sangsih }
}

pub fn Column.has_wrong(self, note: Note) -> Bool {
  [@polos, @sangsih].any(stroke => stroke.note == note and stroke.is_wrong)
}

pub fn Column.outcome(self) -> Outcome {
  if @polos.is_wrong or @sangsih.is_wrong { return :wrong }
  if @is_gap { return :gap }
  if @melody is none { :rest } else { :covered }
}

// The roll's rows, highest first. A five-tone gamelan has no 4 or 7, so those wait until they're
// used, or are among the keys that the composer has picked out.
pub fn rows(score: Score) -> List<Note> {
  is_picked = not score.keys.are_all_shared()
    and (score.keys.polos + score.keys.sangsih).any(it => it == 4 or it == 7)
  is_seven_tone =
    is_picked or (score.melody + score.polos + score.sangsih).any(it => it == 4 or it == 7)
  all_notes.filter(note => is_seven_tone or (note != 4 and note != 7)).reversed()
}
