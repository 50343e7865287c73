import calls { Edit }
import test_tabs { css }
import server/scenarios { wait }
import ../account { joined }
import ../exercises { Details }
import ../lessons { Lesson, saved_details, set_exercise, start_lesson }
import ../main { play }
import ../pairing
import ../people { invited }
import ./controls { limit_field }

with scenarios, test_tabs

test "a composer sets a melody by typing and with the keys" {
  play(() => {
    (made, _) = invited("made", :composer)
    tab = made.open_tab("/")
    tab.click("New exercise")
    tab.type("Title", "Norot")
    tab.type("Melody", "3 5 6")
    for key in ["Add a rest", "Add 2", "Add 7", "Remove the last beat"] { tab.click(key) }
    expect tab.value("Melody") == "356. 2" and tab.is_visible("5 of up to 32 beats.")
    tab.click("Set the exercise")
    tab.visit("/")
    expect tab.texts(css(".numbers")) == ["356· 2"]
  })
}

test "a melody that can't be read is explained, and what was typed stays" {
  play(() => {
    tab = invited("made", :composer).0.open_tab("/new-exercise")
    tab.type("Title", "Norot")
    tab.type("Melody", "3589")
    tab.click("Set the exercise")
    expect tab.has_text(css(".field-error"), "each a note from 1 to 7")
    expect tab.value("Melody") == "3589"
  })
}

test "a melody can be pasted from a document, unless it has an em dash" {
  play(() => {
    tab = invited("made", :composer).0.open_tab("/new-exercise")
    space = each("\u{a0}", "\u{202f}")
    tab.type("Title", "Norot")
    tab.paste("Melody", "35\u{2014}3{space}5653")
    tab.click("Set the exercise")
    expect tab.texts(css(".field-error"))
      == ["Write 4 to 32 beats, each a note from 1 to 7 or a dot for a rest."]

    tab.type("Melody", "")
    tab.paste("Melody", "35\u{2013}3{space}5653")
    expect tab.is_visible("8 of up to 32 beats.")
    tab.click("Set the exercise")
    tab.visit("/")
    expect tab.texts(css(".numbers")) == ["35·3 5653"]
  })
}

test "the composer is warned of a limit that's too tight or too loose" {
  play(() => {
    tab = invited("made", :composer).0.open_tab("/new-exercise")
    tab.type("Melody", "35653")
    expect tab.count(css(".alert")) == 0
    tab.type(limit_field, "1")
    expect tab.has_text(css(".alert"), "No pair could pass this")
    tab.type("Melody", "3.6.")
    expect tab.has_text(css(".alert"), "play the whole melody alone")
  })
}

test "an exercise that has a pair can be renamed, but not rewritten or deleted" {
  play(() => {
    lesson = start_lesson()
    tab = lesson.composer.open_tab("/exercises/{lesson.exercise_id}/edit")
    expect tab.is_disabled("Melody") and not tab.is_visible("Delete this exercise")
    tab.type("Title", "Telu")
    tab.click("Save")
    expect lesson.page().title == "Telu"
  })
}

test "a form that's locked by a new pair shows the melody that they have, and can still be saved" {
  play(() => {
    Lesson { composer, polos_id, sangsih_id, .. } = start_lesson()
    id = set_exercise(composer, "1212")
    tab = composer.open_tab("/exercises/{id}/edit")
    tab.type("Title", "Telu")
    tab.type("Melody", "5656")
    _ = composer.send(Server.pairing.add(id, polos_id, sangsih_id))
    wait(2s)
    expect tab.is_disabled("Melody") and tab.value("Melody") == "1212"
    tab.click("Save")
    expect saved_details(composer, id).title == "Telu"
  })
}

test "whatever was typed in it, a locked form shows what's saved, and saves the new words" {
  set_time_limit(5m)
  play(() => {
    Lesson { composer, polos_id, sangsih_id, .. } = start_lesson()
    id = set_exercise(composer, "1212", run_limit: 2)
    tab = composer.open_tab("/exercises/{id}/edit")
    tab.type("Advice for the pairs (optional)", "Slowly.")
    tab.type("Melody", each("1212", "5656", "59", ""))
    tab.type(limit_field, each("2", "3", "9", ""))

    // The other tab may have changed them too, before it added the pair.
    first = saved_details(composer, id)
    saved = each(copy first, Details { ..first, melody: "3232", run_limit: 1 })
    _ = composer.send(Server.exercises.update(id, Edit.of(first, saved)))
    wait(each(0s, 2s))
    _ = composer.send(Server.pairing.add(id, polos_id, sangsih_id))
    wait(2s)
    expect (tab.value("Melody"), tab.value(limit_field)) == (saved.melody, "{saved.run_limit}")

    // A change from elsewhere stops the first press, to point it out.
    if saved != first { tab.click("Save") }
    tab.click("Save")
    expect saved_details(composer, id) == Details { ..saved, advice: "Slowly." }
  })
}

test "an exercise with no pairs can be deleted" {
  play(() => {
    (made, _) = invited("made", :composer)
    tab = made.open_tab("/exercises/{set_exercise(made, "3565")}/edit")
    tab.click("Delete this exercise")
    tab.click("Delete")
    expect tab.address() == "/" and tab.count(css(".cards li")) == 0
  })
}

test "a student is turned away from the form" {
  play(() => {
    tab = joined("ayu").open_tab("/new-exercise")
    expect not tab.is_visible("Set the exercise") and tab.is_visible("Go to your exercises")
  })
}
