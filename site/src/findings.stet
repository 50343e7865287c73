// Whether a score passes, and what stands in its way.
import icons { Icon }
import ../../share/score { Score }
import ./cycle { Cycle }
import ./wording

pub view Findings(score: Score, playing: Int?) {
  <div class="card stack findings" class.passes={score.passes()}>
    <div class="verdict">
      <Cycle score={score} playing={playing}/>
      <div role="status">
        <h2>
          if score.passes() { "One melody!" } else { "Not there yet" }
        </h2>
        <p class="muted">
          if score.passes() { "These parts pass." } else { {wording.faults(score.tally())} }
        </p>
      </div>
    </div>
    <ul class="checks">
      <Check class="gaps" met="Every note is covered" unmet="Gaps" problems={wording.gaps(score)}/>
      <Check
        class="wrong"
        met="No wrong note sounds"
        unmet="Wrong notes"
        problems={wording.wrong_notes(score)}
      />
      <Check
        class="tiring"
        met="No run is over {score.run_limit}"
        unmet="Runs over {score.run_limit}"
        problems={wording.tiring_runs(score)}
      />
    </ul>
  </div>
}

// The roll marks every fault, so a long list here would only push the rest off the screen.
const most_listed = 4

view Check(met: Str, unmet: Str, problems: [Text], ...li) {
  <li class.met={problems.is_empty()} ...>
    if problems.is_empty() {
      <Icon name={icons.circle_check}/>
    } else {
      <Icon name={icons.circle_x}/>
    }
    <div>
      <b>
        if problems.is_empty() { {met} } else { {unmet} }
      </b>
      for problem in problems[..min(problems.size, most_listed)] { <p>{problem}</p> }
      if problems.size > most_listed { <p>"And {problems.size - most_listed} more."</p> }
    </div>
  </li>
}
