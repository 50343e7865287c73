// What an exercise's form still holds after a reload, or a visit to another screen.
import test_tabs { BrowserTab, css }
import server/scenarios { wait }
import ../../../share/notation { Note }
import ../../lessons { saved_details, set_exercise }
import ../../main { play }
import ../../people { invited }
import ../controls { limit_field }

with scenarios, test_tabs

test "a melody that's tapped into a new exercise comes back, until the exercise is set" {
  play(() => {
    tab = invited("made", :composer).0.open_tab("/new-exercise")
    tab.type("Title", "Norot")
    for note in [3, 5, 6, 3, 5, 6, 5, 3] { tab.click("Add {note}") }
    expect tab.is_focused("Add 3")
    tab.reload()
    expect (tab.value("Title"), tab.value("Melody")) == ("Norot", "3563 5653")
    tab.click("People")
    tab.back()
    expect (tab.value("Title"), tab.value("Melody")) == ("Norot", "3563 5653")

    tab.click("Set the exercise")
    tab.click("Your exercises")
    expect tab.texts(css(".numbers")) == ["3563 5653"]
    tab.click("New exercise")
    expect (tab.value("Title"), tab.value("Melody")) == ("", "")
  })
}

test "beats that are tapped into the edit form come back, and are only saved by Save" {
  play(() => {
    (made, _) = invited("made", :composer)
    id = set_exercise(made, "1212")
    tab = made.open_tab("/exercises/{id}/edit")
    for key in ["Add 3", "Add a rest", "Add 5", "Add 6", "Remove the last beat"] { tab.click(key) }
    tab.reload()
    expect tab.value("Melody") == "1212 3.5"
    expect saved_details(made, id).melody == "1212"

    (button, saved) = each(("Save", "1212 3.5"), ("Cancel", "1212"))
    tab.click(button)
    expect saved_details(made, id).melody == saved
    tab.click("Edit")
    expect tab.value("Melody") == saved
  })
}

type Change = add(Note) | rest | remove
type Absence = reload | back | link_back | closed_tab
data Entry { change: Change, is_typed: Bool = false }

fn enter(tab: BrowserTab, change: Change, is_typed: Bool) {
  var beats = notation.read_line(tab.value("Melody")) else panic("only beats are entered")
  key = match change {
    :add(note) => {
      beats.push(note)
      "Add {note}"
    }
    :rest => {
      beats.push(none)
      "Add a rest"
    }
    :remove => {
      _ = beats.pop() else return
      "Remove the last beat"
    }
  }

  melody = notation.write_line(beats)
  if is_typed { tab.type("Melody", melody) } else { tab.click(key) }
  expect tab.value("Melody") == melody
}

fn all_that_shows(tab: BrowserTab) -> List<Text> {
  fields = ["Title", "Melody", limit_field, "Advice for the pairs (optional)"]
  fields.map(it => tab.value(it)) + ["{tab.is_checked("Polos key 4")}"] + tab.texts(css("#notices"))
}

// Has a new composer fill in a form, and returns what it shows on their return from each sitting.
fn shown_on_return(
  name: Str,
  is_new: Bool,
  sittings: [List<Entry>],
  absence: Absence,
) -> List<List<Text>> {
  (composer, _) = invited(name, :composer)
  address: Text = if is_new {
    "/new-exercise"
  } else {
    "/exercises/{set_exercise(composer, "1212")}/edit"
  }

  var tab = composer.open_tab(address), shown = List<List<Text>>()
  tab.type("Title", "Telu")
  tab.click("Polos key 4")
  tab.type(limit_field, "3")
  tab.type("Advice for the pairs (optional)", "Slowly.")
  for entries in sittings {
    for entry in entries { enter(tab, entry.change, entry.is_typed) }
    if absence is :back | :link_back { tab.click("People") }
    match absence {
      :reload => tab.reload()
      :back => tab.back()
      :link_back => tab.visit(address)
      :closed_tab => {
        wait(2s)
        tab.close()
        tab = composer.open_tab(address)
      }
    }

    shown.push(all_that_shows(tab))
  }

  shown
}

test "a form comes back the same, whichever of its beats were tapped and not typed" {
  set_time_limit(3m)
  play(() => {
    (is_new, absence) = (each(true, false), each(Absence.all))
    (note, rest) = (Entry { change: :add(3) }, Entry { change: :rest })
    (remove, typed) = (Entry { change: :remove }, Entry { change: :add(5), is_typed: true })

    // Each kind of tap is made alone after a return, and both before and after typing.
    sittings: List<List<Entry>> = if each(true, false) {
      [[note], [rest], [remove], [remove]]
    } else {
      [[typed, note, rest, remove], [note, rest, remove, typed]]
    }

    all_typed = sittings.map(entries => entries.map(it => Entry { ..it, is_typed: true }))
    expect shown_on_return("made", is_new, sittings, absence)
      == shown_on_return("ketut", is_new, all_typed, absence)
  })
}
