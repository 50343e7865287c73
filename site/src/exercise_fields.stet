// All that a composer fills in for an exercise, whether it's new or being changed.
import editing { Draft }
import ../../share/notation { max_limit, RunLimit }
import ../../share/puzzle { Puzzle }
import ../../src/exercises { Details }
import ./fairness { Fairness }
import ./key_fields { KeyFields }
import ./layout { Field }
import ./melody_field { MelodyField }
import ./preview { Preview }

// `form_id` is the id of the <form> round these fields, which Stet needs to be in the view that has
// the draft. While `is_fixed`, only the title and the advice can be changed.
pub view ExerciseFields(form_id: HtmlName, edit draft: Draft<Details>, is_fixed: Bool) {
  <Field label="Title" value={edit @draft.title} required autocomplete="off"/>
  <MelodyField form_id={form_id} melody={edit @draft.melody} is_fixed={is_fixed}/>
  <KeyFields draft={edit @draft.keys} is_fixed={is_fixed}/>
  <LimitField limit={edit @draft.run_limit} is_fixed={is_fixed}/>
  if is_fixed {
    <p class="alert">"Pairs are working on this melody, limit and keys, so those can't change."</p>
  }
  if notation.read_melody(@draft.melody.text()) is some(melody)
      and @draft.run_limit.value() is some(run_limit)
      and @draft.keys.value() is some(keys) {
    puzzle = Puzzle { melody, run_limit, keys }
    <Fairness puzzle={puzzle}/>
    <Preview puzzle={puzzle}/>
  }
  <div>
    <label>
      "Advice for the pairs (optional)"
      <textarea rows="3" value={edit @draft.advice}></textarea>
    </label>
  </div>
}

view LimitField(edit limit: Draft<RunLimit>, is_fixed: Bool) {
  <div>
    <label>
      "Most beats in a row for one player"
      <input
        class="limit"
        type="number"
        min="1"
        max={max_limit}
        value={edit @limit}
        disabled={is_fixed}
        required
      />
    </label>
  </div>
}
