// Typing, tapping and pasting a melody.
import test_tabs { css }
import server/scenarios
import ../../../share/notation { all_notes }
import ../../../share/score { line }
import ../../main { play }
import ../../overview
import ../../people { invited }

with scenarios, test_tabs

test "a composer sets a melody by typing and with the keys" {
  play(() => {
    (made, _) = invited("made", :composer)
    tab = made.open_tab("/")
    tab.click("New exercise")
    tab.type("Title", "Norot")
    tab.type("Melody", "3 5 6")
    for key in ["Add a rest", "Add 2", "Add 7", "Remove the last beat"] { tab.click(key) }
    expect tab.value("Melody") == "356. 2" and tab.is_visible("5 of up to 32 beats.")
    tab.click("Set the exercise")
    tab.visit("/")
    expect tab.texts(css(".numbers")) == ["356· 2"]
  })
}

test "a melody that can't be read is explained, and what was typed stays" {
  play(() => {
    tab = invited("made", :composer).0.open_tab("/new-exercise")
    tab.type("Title", "Norot")
    tab.type("Melody", "3589")
    tab.click("Set the exercise")
    expect tab.has_text(css(".field-error"), "each a note from 1 to 7")
    expect tab.value("Melody") == "3589"
  })
}

test "a melody can be pasted from a document, unless it has an em dash" {
  play(() => {
    tab = invited("made", :composer).0.open_tab("/new-exercise")
    space = each("\u{a0}", "\u{202f}")
    tab.type("Title", "Norot")
    tab.paste("Melody", "35\u{2014}3{space}5653")
    tab.click("Set the exercise")
    expect tab.texts(css(".field-error"))
      == ["Write 4 to 32 beats, each a note from 1 to 7 or a dot for a rest."]

    tab.type("Melody", "")
    tab.paste("Melody", "35\u{2013}3{space}5653")
    expect tab.is_visible("8 of up to 32 beats.")
    tab.click("Set the exercise")
    tab.visit("/")
    expect tab.texts(css(".numbers")) == ["35·3 5653"]
  })
}

test "a 33rd beat is counted and refused, until it's removed" {
  play(() => {
    (made, _) = invited("made", :composer)
    tab = made.open_tab("/new-exercise")
    tab.type("Title", "Norot")
    tab.type("Melody", "3563 5653".repeat(4))
    tab.click("Add 3")
    expect tab.is_visible("33 of up to 32 beats.") and tab.count(css(".preview")) == 0
    tab.click("Set the exercise")
    expect tab.texts(css(".field-error"))
      == ["Write 4 to 32 beats, each a note from 1 to 7 or a dot for a rest."]

    tab.click("Remove the last beat")
    expect tab.count(css(".field-error")) == 0
    tab.click("Set the exercise")
    [saved] = made.send(Server.overview.home()).exercises else panic("there's one")
    expect saved.melody == line("3563 5653".repeat(4))
  })
}

test "a tap tidies what was typed, and nothing can be tapped while that can't be read" {
  play(() => {
    tab = invited("made", :composer).0.open_tab("/new-exercise")
    tab.click("Remove the last beat")
    expect tab.value("Melody") == ""
    tab.type("Melody", "3,5 | 0-")
    tab.click("Add 6")
    expect tab.value("Melody") == "35.. 6"

    tab.type("Melody", "358")
    for note in all_notes { expect tab.is_disabled("Add {note}") }
    expect tab.is_disabled("Add a rest") and tab.is_disabled("Remove the last beat")
    expect not tab.has_text(css("form"), "of up to")
  })
}
