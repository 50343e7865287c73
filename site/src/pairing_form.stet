// How a composer adds pairs to an exercise.
import ../../src/overview { ExercisePage }
import ../../src/pairing { Student }
import ./student_picker { Roster, StudentPicker }

pub view PairingForm(exercise: ExercisePage, students: [Student]) {
  live roster = Roster { students, paired_ids: exercise.pairs.flat_map(pair => pair.student_ids) }
  live unpaired = students.count(student => not @roster.is_paired(student))

  <div class="card stack">
    <h3>"Add a pair"</h3>
    if students.size < 2 {
      <p>
        "It takes two students. Give them this site's address, or "
        <a href="/people">"invite them"</a> "."
      </p>
    } else {
      // allow(unchecked-edit): This only adds a pair, and its fields start blank.
      <form
        on.submit={
          _ = await Server.pairing.add(exercise.id, form)
          form.reset()
        }
      >
        <div class="pickers students">
          <StudentPicker label="Polos" name="polos_id" roster={@roster}/>
          <StudentPicker label="Sangsih" name="sangsih_id" roster={@roster}/>
        </div>
        <footer><button class="primary">"Add pair"</button></footer>
      </form>
      <p class="muted">
        if @unpaired == 0 {
          "Everyone has a partner here. "
        } else {
          "{@unpaired.with_noun("student has", "students have")} no partner here yet. "
        }
        "In an odd-sized class, someone can be in two pairs."
      </p>
      if exercise.pairs.is_empty() and not exercise.others_with_pairs.is_empty() {
        <ReuseForm exercise={exercise}/>
      }
    }
  </div>
}

view ReuseForm(exercise: ExercisePage) {
  <h3>"Or reuse your pairs"</h3>

  // allow(unchecked-edit): This only adds pairs.
  <form on.submit={await Server.pairing.reuse(exercise.id, form)}>
    <div class="pickers">
      <div>
        <label>
          "From"
          <select name="source_id">
            for other in exercise.others_with_pairs {
              <option value={other.id}>{other.title}</option>
            }
          </select>
        </label>
      </div>
      <label class="swap">
        <input type="checkbox" name="swaps_parts"/>"Swap polos and sangsih"
      </label>
      <button>"Use these pairs"</button>
    </div>
  </form>
}
