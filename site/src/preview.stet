// Two parts that pass, for the composer's form alone. Finding them is otherwise the students' job.
import ../../share/puzzle { Puzzle }
import ../../share/score { Side }
import ./numbers { Numbers }
import ./playback { PlayButton }

pub view Preview(puzzle: Puzzle) {
  live answer = puzzle.answer()

  score = @answer else return

  <div class="stack preview" role="group" aria-label="Preview">
    <div class="heading">
      <p><b>"One way to pass. "</b><span class="muted">"Your students don't see this."</span></p>
      <PlayButton music={playback.voices(score, :both)}/>
    </div>
    <div class="parts">
      for side in Side.all {
        <div class="part side-{side.name}">
          <b>{side.label}</b>
          <Numbers line={score.part(side)}/>
        </div>
      }
    </div>
  </div>
}
