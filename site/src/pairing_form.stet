// How a composer adds pairs to an exercise.
import locale
import text_search
import unicode
import widgets/combobox { Combobox }
import ../../src/overview { ExercisePage }
import ../../src/pairing { Student }

pub view PairingForm(exercise: ExercisePage, students: [Student]) {
  live paired_ids = exercise.pairs.flat_map(pair => pair.student_ids)
  live unpaired = students.count(student => not @paired_ids.has(student.id))

  <div class="card stack">
    <h3>"Add a pair"</h3>
    if students.size < 2 {
      <p>
        "It takes two students. Give them this site's address, or "
        <a href="/people">"invite them"</a> "."
      </p>
    } else {
      // allow(unchecked-edit): This only adds a pair, and its fields start blank.
      <form
        on.submit={
          _ = await Server.pairing.add(exercise.id, form)
          form.reset()
        }
      >
        <div class="pickers students">
          <Picker label="Polos" name="polos_id" students={students} paired_ids={@paired_ids}/>
          <Picker label="Sangsih" name="sangsih_id" students={students} paired_ids={@paired_ids}/>
        </div>
        <footer><button class="primary">"Add pair"</button></footer>
      </form>
      <p class="muted">
        if @unpaired == 0 {
          "Everyone has a partner here. "
        } else {
          "{@unpaired.with_noun("student has", "students have")} no partner here yet. "
        }
        "In an odd-sized class, someone can be in two pairs."
      </p>
      if exercise.pairs.is_empty() and not exercise.others_with_pairs.is_empty() {
        <ReuseForm exercise={exercise}/>
      }
    }
  </div>
}

view ReuseForm(exercise: ExercisePage) {
  <h3>"Or reuse your pairs"</h3>

  // allow(unchecked-edit): This only adds pairs.
  <form on.submit={await Server.pairing.reuse(exercise.id, form)}>
    <div class="pickers">
      <div>
        <label>
          "From"
          <select name="source_id">
            for other in exercise.others_with_pairs {
              <option value={other.id}>{other.title}</option>
            }
          </select>
        </label>
      </div>
      <label class="swap">
        <input type="checkbox" name="swaps_parts"/>"Swap polos and sangsih"
      </label>
      <button>"Use these pairs"</button>
    </div>
  </form>
}

// A pick puts the student's address in the field, and not their name, which could pass for one. Who
// is shown and who is sent both follow from that text, so they can't differ.
view Picker(label: Str, name: HtmlName, students: [Student], paired_ids: [Text]) {
  var last_pick = ""
  var typed: Text? = none
  live text = @typed else @last_pick
  live picked =
    students.first_where(it => has_address(it, @text) or label_of(it, paired_ids) == @text)

  fn settle_on(address: Str) {
    @last_pick = address
    @typed = none
  }

  <div on.keydown.escape={@typed = none}>
    <label>
      {label}
      <Combobox
        name={name}
        text={@text}
        options={options(students, paired_ids, @text, @typed else "")}
        mode={:auto_highlight}
        no_options="No student has that name."
        placeholder="Find a student"
        required
        form-value={@picked?.id else ""}
        form-problem={if @picked is none and not @text.is_empty() { "Choose one of the options." }}
        on.input={@typed = value}
        on.pick={
          settle_on(value.email)
          Window.scroll_into_view("picked-{name}")
        }
        on.reset={settle_on("")}
      >
        view row(student) { {label_of(student, paired_ids)} }
      </Combobox>
    </label>
    if @picked is some(student) {
      <dl id="picked-{name}" class="picked">
        <dt>"Address"</dt>
        <dd class="address">{student.email}</dd>
        <dt>"Name"</dt>
        <dd class="name">
          {student.name} if paired_ids.has(student.id) { " · in a pair" }
        </dd>
      </dl>
    }
  </div>
}

// Enter picks the first, so that's whoever's whole address is in the field. Of the others, a match
// in the name comes before one that's only in the address, and then those who still need a partner.
fn options(students: [Student], paired_ids: [Text], in_field: Str, search: Str) -> List<Student> {
  claim if students.any(it => has_address(it, in_field)) {
    result.first() is some(first) and has_address(first, in_field)
  }

  var others = students
    .filter(it => not has_address(it, in_field))
    .filter(it => text_search.contains(label_of(it, paired_ids), search))
  locale.sort_by(edit others, it => label_of(it, paired_ids))
  others.sort_by(it => (not text_search.contains(it.name, search), paired_ids.has(it.id)))
  students.filter(it => has_address(it, in_field)) + others
}

// Accents count, as they do between accounts, so at most one student has it.
fn has_address(student: Student, typed: Str) -> Bool {
  unicode.equals_no_case(student.email, unicode.trim(typed))
}

// Anyone can join under any name, and a class may well have three called Wayan. Only the address
// says who someone is.
fn label_of(student: Student, paired_ids: [Text]) -> Text {
  var label = "{student.name} ({student.email})"
  if paired_ids.has(student.id) { label += " · in a pair" }
  label
}
