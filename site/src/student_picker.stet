// The field that picks one student for a pair. Anyone can join under any name, and a class may well
// have three called Wayan, so only an address says who someone is.
import locale
import text_search
import unicode
import widgets/combobox { Combobox }
import ../../src/pairing { Student }

// Everyone who can be picked, and which of them are in one of this exercise's pairs.
pub data Roster { students: List<Student>, paired_ids: List<Text> }

pub fn Roster.is_paired(self, student: Student) -> Bool { @paired_ids.has(student.id) }

// A pick puts the student's address in the field, and not their name, which could pass for one. Who
// is shown and who is sent both follow from that text, so they can't differ.
pub view StudentPicker(label: Str, name: HtmlName, roster: Roster) {
  var entry = Entry {}
  live picked = roster.named_by(@entry.text())

  <div class="picker" on.keydown.escape={@entry.typed = none}>
    <label>
      {label}
      <Combobox
        name={name}
        text={@entry.text()}
        options={roster.options(@entry)}
        mode={:auto_highlight}
        no_options="No student has that name."
        placeholder="Find a student"
        required
        form-value={@picked?.id else ""}
        form-problem={
          if @picked is none and not @entry.text().is_empty() { "Choose one of the options." }
        }
        on.input={@entry.typed = value}
        on.pick={
          @entry = Entry { last_pick: value.email }
          Window.scroll_into_view("picked-{name}")
        }
        on.reset={@entry = Entry {}}
      >
        view row(student) { {roster.label_of(student)} }
      </Combobox>
    </label>
    if @picked is some(student) {
      <dl id="picked-{name}" class="picked">
        <dt>"Address"</dt>
        <dd class="address">{student.email}</dd>
        <dt>"Name"</dt>
        <dd class="name">"{student.name}{roster.note_on(student)}"</dd>
      </dl>
    }
  </div>
}

// The address that was last picked, and anything that has been typed over it since.
data Entry { last_pick: Text = "", typed: Text? = none }

// What the field holds.
fn Entry.text(self) -> Text { @typed else @last_pick }

// What narrows the list. An address that a pick put in the field doesn't, so a composer who opens
// the list again to change their mind finds everyone in it.
fn Entry.search(self) -> Text { @typed else "" }

// Enter picks the first, so that's whoever's whole address is in the field. Of the others, a match
// in the name comes before one that's only in the address, and then those who still need a partner.
fn Roster.options(self, entry: Entry) -> List<Student> {
  claim if @students.any(it => has_address(it, entry.text())) {
    result.first() is some(first) and has_address(first, entry.text())
  }

  (text, search) = (entry.text(), entry.search())
  var others = @students
    .filter(it => not has_address(it, text))
    .filter(it => text_search.contains(@label_of(it), search))
  locale.sort_by(edit others, it => @label_of(it))
  others.sort_by(it => (not text_search.contains(it.name, search), @is_paired(it)))
  @students.filter(it => has_address(it, text)) + others
}

// A whole label counts too, as in Stet's own SearchableSelect, so that a row of the list can be
// typed or pasted in. That's safe, since a label has the student's own address after their name.
fn Roster.named_by(self, text: Str) -> Student? {
  @students.first_where(it => has_address(it, text) or @label_of(it) == text)
}

// Accents count, as they do between accounts, so at most one student has it.
fn has_address(student: Student, text: Str) -> Bool {
  unicode.equals_no_case(student.email, unicode.trim(text))
}

fn Roster.label_of(self, student: Student) -> Text {
  "{student.name} ({student.email}){@note_on(student)}"
}

fn Roster.note_on(self, student: Student) -> Str {
  if @is_paired(student) { " · in a pair" } else { "" }
}
