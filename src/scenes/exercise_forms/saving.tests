// What can be saved or deleted, above all once a pair has locked the exercise.
import calls { Edit, Seen }
import test_tabs { css }
import server/scenarios { wait }
import ../../../share/keys { keys_of, Sharing, telu }
import ../../account { joined }
import ../../exercises { Details }
import ../../lessons { Lesson, saved_details, set_exercise, start_lesson }
import ../../main { play }
import ../../pairing
import ../../people { invited }
import ../controls { choose_keys, chosen_keys, limit_field }

with scenarios, test_tabs

test "an exercise that has a pair can be renamed, but not rewritten or deleted" {
  play(() => {
    lesson = start_lesson()
    tab = lesson.composer.open_tab("/exercises/{lesson.exercise_id}/edit")
    expect tab.is_disabled("Melody") and not tab.is_visible("Delete this exercise")
    tab.type("Title", "Telu")
    tab.click("Save")
    expect lesson.page().title == "Telu"
  })
}

test "a form that's locked by a new pair shows the melody that they have, and can still be saved" {
  play(() => {
    Lesson { composer, polos_id, sangsih_id, .. } = start_lesson()
    id = set_exercise(composer, "1212")
    tab = composer.open_tab("/exercises/{id}/edit")
    tab.type("Title", "Telu")
    tab.type("Melody", "5656")
    _ = composer.send(Server.pairing.add(id, polos_id, sangsih_id))
    wait(2s)
    expect tab.is_disabled("Melody") and tab.value("Melody") == "1212"
    tab.click("Save")
    expect saved_details(composer, id).title == "Telu"
  })
}

test "whatever was typed in it, a locked form shows what's saved, and saves the new words" {
  set_time_limit(5m)
  play(() => {
    Lesson { composer, polos_id, sangsih_id, .. } = start_lesson()
    id = set_exercise(composer, "1212", run_limit: 2)
    tab = composer.open_tab("/exercises/{id}/edit")
    tab.type("Advice for the pairs (optional)", "Slowly.")
    tab.type("Melody", each("1212", "5656", "59", ""))
    tab.type(limit_field, each("2", "3", "9", ""))

    // The other tab may have changed them too, before it added the pair.
    first = saved_details(composer, id)
    saved = each(copy first, Details { ..first, melody: "3232", run_limit: 1 })
    _ = composer.send(Server.exercises.update(id, Edit.of(first, saved)))
    wait(each(0s, 2s))
    _ = composer.send(Server.pairing.add(id, polos_id, sangsih_id))
    wait(2s)
    expect (tab.value("Melody"), tab.value(limit_field)) == (saved.melody, "{saved.run_limit}")

    // A change from elsewhere stops the first press, to point it out.
    if saved != first { tab.click("Save") }
    tab.click("Save")
    expect saved_details(composer, id) == Details { ..saved, advice: "Slowly." }
  })
}

test "a new pair puts the saved keys back and locks them, until it's removed" {
  set_time_limit(2m)
  play(() => {
    Lesson { composer, polos_id, sangsih_id, .. } = start_lesson()
    id = set_exercise(composer, "3563 5635 6536 5365", run_limit: 3, keys: telu(:both))
    tab = composer.open_tab("/exercises/{id}/edit")
    tab.type("Title", "Telu")
    choose_keys(tab, keys_of("135", "6"))
    if each(false, true) { tab.click("Sangsih key 6") }

    pair_id = composer.send(Server.pairing.add(id, polos_id, sangsih_id))
    wait(2s)
    expect chosen_keys(tab) == telu(:both)
    for field in ["Polos key 1", "Sangsih key 6", Sharing.either.label] {
      expect tab.is_disabled(field)
    }

    tab.click("Save")
    saved = saved_details(composer, id)
    expect saved.title == "Telu" and saved.keys == telu(:both)

    tab.click("Edit")
    composer.send(Server.pairing.remove(pair_id, Seen.of(:not_started)))
    wait(2s)
    choose_keys(tab, keys_of("135", "56"))
    tab.click("Save")
    expect saved_details(composer, id).keys == keys_of("135", "56")
  })
}

test "a locked form shows the keys that another tab saved before it added the pair" {
  set_time_limit(2m)
  play(() => {
    Lesson { composer, polos_id, sangsih_id, .. } = start_lesson()
    id = set_exercise(composer, "35.3 53.5", run_limit: 3)
    tab = composer.open_tab("/exercises/{id}/edit")
    tab.type("Title", "Telu")
    choose_keys(tab, keys_of("135", "67", :both))

    first = saved_details(composer, id)
    saved = Details { ..first, keys: telu(:either) }
    _ = composer.send(Server.exercises.update(id, Edit.of(first, saved)))
    wait(each(0s, 2s))
    _ = composer.send(Server.pairing.add(id, polos_id, sangsih_id))
    wait(2s)
    expect chosen_keys(tab) == telu(:either) and tab.has_text(css(".alert.warning"), "alone")

    // A change from elsewhere stops the first press, to point it out.
    for _ in 0..2 { tab.click("Save") }
    expect saved_details(composer, id) == Details { ..saved, title: "Telu" }
  })
}

test "an exercise with no pairs can be deleted" {
  play(() => {
    (made, _) = invited("made", :composer)
    tab = made.open_tab("/exercises/{set_exercise(made, "3565")}/edit")
    tab.click("Delete this exercise")
    tab.click("Delete")
    expect tab.address() == "/" and tab.count(css(".cards li")) == 0
  })
}

test "a student is turned away from the form" {
  play(() => {
    tab = joined("ayu").open_tab("/new-exercise")
    expect not tab.is_visible("Set the exercise") and tab.is_visible("Go to your exercises")
  })
}
