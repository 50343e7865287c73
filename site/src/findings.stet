// Whether a score passes, and what stands in its way.
import icons { Icon }
import ../../share/score { Score }
import ./cycle { Cycle }
import ./wording

pub view Findings(score: Score) {
  <div class="card stack findings" class.passes={score.passes()}>
    <div class="verdict">
      <Cycle score={score}/>
      <div role="status">
        <h2>
          if score.passes() { "One melody!" } else { "Not there yet" }
        </h2>
        <p class="muted">
          if score.passes() { "These parts pass." } else { {wording.faults(score.tally())} }
        </p>
      </div>
    </div>
    <ul class="checks">
      <Check name="Every note is covered" problems={wording.gaps(score)} class="gaps"/>
      <Check name="No wrong note sounds" problems={wording.wrong_notes(score)} class="wrong"/>
      <Check
        name="No run is over {score.run_limit}"
        problems={wording.tiring_runs(score)}
        class="tiring"
      />
    </ul>
  </div>
}

// The roll marks every fault, so a long list here would only push the rest off the screen.
const most_listed = 4

view Check(name: Str, problems: [Text], ...li) {
  <li class.met={problems.is_empty()} ...>
    if problems.is_empty() {
      <Icon name={icons.circle_check}/>
    } else {
      <Icon name={icons.circle_x}/>
    }
    <div>
      <b>{name}</b>
      <span class="sr-only">
        if problems.is_empty() { ": yes" } else { ": no" }
      </span>
      for problem in problems[..min(problems.size, most_listed)] { <p>{problem}</p> }
      if problems.size > most_listed { <p>"And {problems.size - most_listed} more."</p> }
    </div>
  </li>
}
