// The warnings that no pair could pass, or that one student could alone.
import test_tabs { css }
import server/scenarios
import ../../../share/keys { Keys, keys_of, telu, unrestricted }
import ../../main { play }
import ../../overview
import ../../people { invited }
import ../controls { choose_keys, fill_in, limit_field }

with scenarios, test_tabs

test "the composer is warned of a limit that's too tight or too loose" {
  play(() => {
    tab = invited("made", :composer).0.open_tab("/new-exercise")
    tab.type("Melody", "35653")
    expect tab.count(css(".alert")) == 0
    tab.type(limit_field, "1")
    expect tab.has_text(css(".alert"), "No pair could pass this")
    tab.type("Melody", "3.6.")
    expect tab.has_text(css(".alert"), "play the whole melody alone")
  })
}

test "before it's sent, the form says why no pair could pass, or that one student could" {
  play(() => {
    tab = invited("made", :composer).0.open_tab("/new-exercise")
    no_limit = "No pair could pass this. With these keys, no limit up to 8 would work."
    alone = "With these keys and this limit, one student could play the whole melody alone and still pass."
    for (melody, limit, keys, said) in [
      (
        "3356 533.",
        2,
        telu(:either),
        "No pair could pass this. The smallest limit that would work is 3.",
      ),
      ("3356 53..", 2, telu(:either), ""),
      (
        "3366 5633",
        2,
        telu(:either),
        "No pair could pass this. The smallest limit that would work is 4.",
      ),
      (
        "3565 3212",
        8,
        telu(:either),
        "No pair could pass this. Beat 6 has a 2, which is on neither part's keys.",
      ),
      ("3535", 2, keys_of("35", "6"), no_limit),
      ("3565", 2, Keys { ..unrestricted, sharing: :both }, no_limit),
      ("35.3 53.5", 3, telu(:either), alone),
      ("35.3 53.5", 3, telu(:both), ""),
      ("35.6 53.5", 3, telu(:either), ""),
    ] {
      fill_in(tab, melody, limit, keys)
      expect tab.texts(css(".alert")).join(" ") == said
    }
  })
}

test "a refusal from the server goes once the keys are put right" {
  play(() => {
    (made, _) = invited("made", :composer)
    tab = made.open_tab("/new-exercise")
    tab.type("Title", "Telu")
    fill_in(tab, each("3565 3212", "3356 533."), 2, telu(:either))
    tab.click("Set the exercise")
    expect tab.address() == "/new-exercise"
    choose_keys(tab, unrestricted)
    expect not tab.has_text(css("form"), "No pair could pass this")
    tab.click("Set the exercise")
    expect made.send(Server.overview.home()).exercises.size == 1
  })
}
