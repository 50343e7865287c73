// What an exercise's form still holds after a reload, or a visit to another screen.
import test_tabs { BrowserTab, css }
import server/scenarios
import ../exercises { set_exercise }
import ../main { play }
import ../people { invited }

with scenarios, test_tabs

test "a melody that's tapped into a new exercise comes back, until the exercise is set" {
  play(() => {
    tab = invited("made", :composer).0.open_tab("/new-exercise")
    tab.type("Title", "Norot")
    for note in [3, 5, 6, 3, 5, 6, 5, 3] { tab.click("Add {note}") }
    expect tab.is_focused("Add 3")
    tab.reload()
    expect (tab.value("Title"), tab.value("Melody")) == ("Norot", "3563 5653")
    tab.click("People")
    tab.back()
    expect (tab.value("Title"), tab.value("Melody")) == ("Norot", "3563 5653")

    tab.click("Set the exercise")
    tab.click("Your exercises")
    expect tab.texts(css(".numbers")) == ["3563 5653"]
    tab.click("New exercise")
    expect (tab.value("Title"), tab.value("Melody")) == ("", "")
  })
}

test "beats that are tapped into the edit form come back, and are only saved by Save" {
  play(() => {
    (made, _) = invited("made", :composer)
    id = set_exercise(made, "1212")
    tab = made.open_tab("/exercises/{id}/edit")
    for key in ["Add 3", "Add a rest", "Add 5", "Add 6", "Remove the last beat"] { tab.click(key) }
    tab.reload()
    expect tab.value("Melody") == "1212 3.5"
    expect made.send(Server.exercises.setting(id)).details.melody == "1212"

    (button, saved) = each(("Save", "1212 3.5"), ("Cancel", "1212"))
    tab.click(button)
    expect made.send(Server.exercises.setting(id)).details.melody == saved
    tab.click("Edit")
    expect tab.value("Melody") == saved
  })
}
