// How a composer adds pairs to an exercise.
import locale
import text_search
import widgets/combobox { Option, SearchableSelect }
import ../../src/overview { ExercisePage }
import ../../src/pairing { Student }

pub view PairingForm(exercise: ExercisePage, students: [Student]) {
  live paired_ids = exercise.pairs.flat_map(pair => pair.student_ids)
  live unpaired = students.count(student => not @paired_ids.has(student.id))

  <div class="card stack">
    <h3>"Add a pair"</h3>
    if students.size < 2 {
      <p>
        "It takes two students. Give them this site's address, or "
        <a href="/people">"invite them"</a> "."
      </p>
    } else {
      // allow(unchecked-edit): This only adds a pair, and its fields start blank.
      <form
        on.submit={
          _ = await Server.pairing.add(exercise.id, form)
          form.reset()
        }
      >
        <div class="pickers">
          <Picker label="Polos" name="polos_id" students={students} paired_ids={@paired_ids}/>
          <Picker label="Sangsih" name="sangsih_id" students={students} paired_ids={@paired_ids}/>
          <button class="primary">"Add pair"</button>
        </div>
      </form>
      <p class="muted">
        if @unpaired == 0 {
          "Everyone has a partner here. "
        } else {
          "{@unpaired.with_noun("student has", "students have")} no partner here yet. "
        }
        "In an odd-sized class, someone can be in two pairs."
      </p>
      if exercise.pairs.is_empty() and not exercise.others_with_pairs.is_empty() {
        <ReuseForm exercise={exercise}/>
      }
    }
  </div>
}

view ReuseForm(exercise: ExercisePage) {
  <h3>"Or reuse your pairs"</h3>

  // allow(unchecked-edit): This only adds pairs.
  <form on.submit={await Server.pairing.reuse(exercise.id, form)}>
    <div class="pickers">
      <div>
        <label>
          "From"
          <select name="source_id">
            for other in exercise.others_with_pairs {
              <option value={other.id}>{other.title}</option>
            }
          </select>
        </label>
      </div>
      <label class="swap">
        <input type="checkbox" name="swaps_parts"/>"Swap polos and sangsih"
      </label>
      <button>"Use these pairs"</button>
    </div>
  </form>
}

view Picker(label: Str, name: HtmlName, students: [Student], paired_ids: [Text]) {
  var search = ""

  <div>
    <label>
      {label}
      <SearchableSelect
        name={name}
        options={options(students, paired_ids, @search)}
        mode={:auto_highlight}
        no_options="No student has that name."
        placeholder="Find a student"
        required
        on.search={@search = value}
      />
    </label>
  </div>
}

// A match in the name comes before one that's only in the address, since Enter picks the first.
// Then come those who still need a partner.
fn options(students: [Student], paired_ids: [Text], search: Str) -> List<Option> {
  var found = students.filter(it => text_search.contains(label_of(it, paired_ids), search))
  locale.sort_by(edit found, it => label_of(it, paired_ids))
  found.sort_by(it => (not text_search.contains(it.name, search), paired_ids.has(it.id)))
  found.map(it => Option { value: it.id, label: label_of(it, paired_ids) })
}

// Anyone can join under any name, and a class may well have three called Wayan. Only the address
// says who someone is.
fn label_of(student: Student, paired_ids: [Text]) -> Text {
  var label = "{student.name} ({student.email})"
  if paired_ids.has(student.id) { label += " · in a pair" }
  label
}
