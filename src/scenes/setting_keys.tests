import calls { Edit, Seen }
import test_tabs { BrowserTab, css }
import server/scenarios { wait }
import ../../share/keys { Keys, keys_of, Sharing, telu, unrestricted }
import ../../share/notation { all_notes }
import ../../share/score { Side }
import ../exercises { Details }
import ../lessons { Lesson, saved_details, set_exercise, start_lesson }
import ../main { play }
import ../overview
import ../pairing
import ../people { invited }
import ./controls { choose_keys, chosen_keys, fill_in }

with scenarios, test_tabs

test "a new exercise starts with every key, and saves the ones that are chosen" {
  play(() => {
    (made, _) = invited("made", :composer)
    tab = made.open_tab("/new-exercise")
    expect chosen_keys(tab) == unrestricted
    tab.type("Title", "Telu")
    fill_in(tab, "3563 5635 6536 5365", 3, telu(:both))
    tab.click("Set the exercise")
    id = copy made.send(Server.overview.home()).exercises[0].id
    expect saved_details(made, id).keys == telu(:both)
    tab.click("Edit")
    expect chosen_keys(tab) == telu(:both)
    tab.visit("/new-exercise")
    expect chosen_keys(tab) == unrestricted
  })
}

test "before it's sent, the form says why no pair could pass, or that one student could" {
  play(() => {
    tab = invited("made", :composer).0.open_tab("/new-exercise")
    no_limit = "No pair could pass this. With these keys, no limit up to 8 would work."
    alone = "With these keys and this limit, one student could play the whole melody alone and still pass."
    for (melody, limit, keys, said) in [
      (
        "3356 533.",
        2,
        telu(:either),
        "No pair could pass this. The smallest limit that would work is 3.",
      ),
      ("3356 53..", 2, telu(:either), ""),
      (
        "3366 5633",
        2,
        telu(:either),
        "No pair could pass this. The smallest limit that would work is 4.",
      ),
      (
        "3565 3212",
        8,
        telu(:either),
        "No pair could pass this. Beat 6 has a 2, which is on neither part's keys.",
      ),
      ("3535", 2, keys_of("35", "6"), no_limit),
      ("3565", 2, Keys { ..unrestricted, sharing: :both }, no_limit),
      ("35.3 53.5", 3, telu(:either), alone),
      ("35.3 53.5", 3, telu(:both), ""),
      ("35.6 53.5", 3, telu(:either), ""),
    ] {
      fill_in(tab, melody, limit, keys)
      expect tab.texts(css(".alert")).join(" ") == said
    }
  })
}

test "a part with no keys is pointed out, and stops the form" {
  play(() => {
    (made, _) = invited("made", :composer)
    tab = made.open_tab("/new-exercise")
    tab.type("Title", "Solo")
    fill_in(tab, "35..", 2, keys_of("35", "6"))
    tab.click("Sangsih key 6")
    expect tab.texts(css(".alert")) == ["Choose at least one key for sangsih."]
    tab.click("Set the exercise")
    expect made.send(Server.overview.home()).exercises.is_empty()
    tab.click("Sangsih key 1")
    tab.click("Set the exercise")
    expect made.send(Server.overview.home()).exercises.size == 1
  })
}

test "a refusal from the server goes once the keys are put right" {
  play(() => {
    (made, _) = invited("made", :composer)
    tab = made.open_tab("/new-exercise")
    tab.type("Title", "Telu")
    fill_in(tab, each("3565 3212", "3356 533."), 2, telu(:either))
    tab.click("Set the exercise")
    expect tab.address() == "/new-exercise"
    choose_keys(tab, unrestricted)
    expect not tab.has_text(css("form"), "No pair could pass this")
    tab.click("Set the exercise")
    expect made.send(Server.overview.home()).exercises.size == 1
  })
}

test "a new pair puts the saved keys back and locks them, until it's removed" {
  set_time_limit(2m)
  play(() => {
    Lesson { composer, polos_id, sangsih_id, .. } = start_lesson()
    id = set_exercise(composer, "3563 5635 6536 5365", run_limit: 3, keys: telu(:both))
    tab = composer.open_tab("/exercises/{id}/edit")
    tab.type("Title", "Telu")
    choose_keys(tab, keys_of("135", "6"))
    if each(false, true) { tab.click("Sangsih key 6") }

    pair_id = composer.send(Server.pairing.add(id, polos_id, sangsih_id))
    wait(2s)
    expect chosen_keys(tab) == telu(:both)
    for field in ["Polos key 1", "Sangsih key 6", Sharing.either.label] {
      expect tab.is_disabled(field)
    }

    tab.click("Save")
    saved = saved_details(composer, id)
    expect saved.title == "Telu" and saved.keys == telu(:both)

    tab.click("Edit")
    composer.send(Server.pairing.remove(pair_id, Seen.of(:not_started)))
    wait(2s)
    choose_keys(tab, keys_of("135", "56"))
    tab.click("Save")
    expect saved_details(composer, id).keys == keys_of("135", "56")
  })
}

test "a locked form shows the keys that another tab saved before it added the pair" {
  set_time_limit(2m)
  play(() => {
    Lesson { composer, polos_id, sangsih_id, .. } = start_lesson()
    id = set_exercise(composer, "35.3 53.5", run_limit: 3)
    tab = composer.open_tab("/exercises/{id}/edit")
    tab.type("Title", "Telu")
    choose_keys(tab, keys_of("135", "67", :both))

    first = saved_details(composer, id)
    saved = Details { ..first, keys: telu(:either) }
    _ = composer.send(Server.exercises.update(id, Edit.of(first, saved)))
    wait(each(0s, 2s))
    _ = composer.send(Server.pairing.add(id, polos_id, sangsih_id))
    wait(2s)
    expect chosen_keys(tab) == telu(:either) and tab.has_text(css(".alert.warning"), "alone")

    // A change from elsewhere stops the first press, to point it out.
    for _ in 0..2 { tab.click("Save") }
    expect saved_details(composer, id) == Details { ..saved, title: "Telu" }
  })
}
