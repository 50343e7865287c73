// Choosing each part's keys.
import test_tabs { css }
import server/scenarios
import ../../../share/keys { keys_of, telu, unrestricted }
import ../../lessons { saved_details }
import ../../main { play }
import ../../overview
import ../../people { invited }
import ../controls { chosen_keys, fill_in }

with scenarios, test_tabs

test "a new exercise starts with every key, and saves the ones that are chosen" {
  play(() => {
    (made, _) = invited("made", :composer)
    tab = made.open_tab("/new-exercise")
    expect chosen_keys(tab) == unrestricted
    tab.type("Title", "Telu")
    fill_in(tab, "3563 5635 6536 5365", 3, telu(:both))
    tab.click("Set the exercise")
    id = copy made.send(Server.overview.home()).exercises[0].id
    expect saved_details(made, id).keys == telu(:both)
    tab.click("Edit")
    expect chosen_keys(tab) == telu(:both)
    tab.visit("/new-exercise")
    expect chosen_keys(tab) == unrestricted
  })
}

test "a part with no keys is pointed out, and stops the form" {
  play(() => {
    (made, _) = invited("made", :composer)
    tab = made.open_tab("/new-exercise")
    tab.type("Title", "Solo")
    fill_in(tab, "35..", 2, keys_of("35", "6"))
    tab.click("Sangsih key 6")
    expect tab.texts(css(".alert")) == ["Choose at least one key for sangsih."]
    tab.click("Set the exercise")
    expect made.send(Server.overview.home()).exercises.is_empty()
    tab.click("Sangsih key 1")
    tab.click("Set the exercise")
    expect made.send(Server.overview.home()).exercises.size == 1
  })
}
