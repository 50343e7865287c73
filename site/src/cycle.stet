// The score as a gong cycle, clockwise from the top. A run around the repeat is one arc here.
import math { tau }
import ../../share/score { Score, Side }
import ./columns

// Polos is the outer ring.
fn radius(side: Side) -> F64 {
  if side is :polos { 42.0 } else { 28.0 }
}

fn point(beat: Int, beats: Int, distance: F64) -> (F64, F64) {
  angle = tau * F64(beat) / F64(beats)
  (distance * angle.sin(), -distance * angle.cos())
}

pub view Cycle(score: Score, playing: Int? = none) {
  live beats = score.melody.size
  live dot = min(5.5, 78.0 / F64(@beats))

  <svg class="cycle" viewBox="-50 -50 100 100" role="img" aria-label="The parts around the cycle">
    <line class="repeat" x1="0" y1="-50" x2="0" y2="-14"/>
    if playing is some(beat) {
      <line class="hand" y2="-50" transform="rotate({360.0 * F64(beat) / F64(@beats)})"/>
    }
    <circle class="gong" r="14"/>
    <circle class="boss" r="5"/>
    for side in Side.all { <Ring score={score} side={side} dot={@dot}/> }
  </svg>
}

view Ring(score: Score, side: Side, dot: F64) {
  live beats = score.melody.size

  <g class="side-{side.name}">
    <circle class="track" r={radius(side)}/>
    for run in score.tiring_runs(side) key run.start {
      // The circle is measured in beats, so a run is one dash along it.
      <circle
        class="run"
        r={radius(side)}
        pathLength={@beats}
        stroke-width={dot * 2.0 + 4.0}
        stroke-dasharray="{run.length - 1} {@beats}"
        transform="rotate({360.0 * F64(run.start) / F64(@beats) - 90.0})"
      />
    }
    for beat, stroke in columns.strokes(score, side) key beat {
      (x, y) = point(beat, @beats, radius(side))
      is_struck = stroke.note is not none
      <circle
        class="dot"
        class.struck={is_struck}
        class.wrong={stroke.is_wrong}
        cx={x.to_fixed(1)}
        cy={y.to_fixed(1)}
        r={if is_struck { dot } else { 1.2 }}
      />
    }
  </g>
}
