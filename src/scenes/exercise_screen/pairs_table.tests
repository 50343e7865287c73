// How each pair is getting on, and removing one.
import test_tabs { css }
import server/scenarios { becomes_true }
import ../../comments
import ../../lessons { start_lesson, write_part }
import ../../main { play }
import ../controls { column }

with scenarios, test_tabs

test "the table and its totals show how each pair is getting on" {
  play(() => {
    lesson = start_lesson("3565")
    write_part(lesson.polos, lesson.pair_id, "351.")
    for (name, polos) in [("citra", "3.6."), ("dewi", "3..."), ("eka", "3.6."), ("fitri", "3.6.")] {
      other = lesson.with_polos(name)
      other.agree_on(polos, ".5.5")
      other.hand_in()
      if name == "citra" or name == "fitri" { continue }
      lesson.composer.send(Server.comments.add(other.pair_id, 0, "Thank you.", none))
    }

    for name in ["gede", "hana", "indra"] { _ = lesson.with_polos(name) }
    tab = lesson.open_exercise()
    expect tab.texts(css(".stats dd")) == ["4", "3", "1", "2"]
    expect column(tab, 3)[..6]
      == ["Writing", "Passed", "Doesn't pass", "Passed", "Passed", "Not started"]
    expect column(tab, 4)[..3] == ["2 gaps, 1 wrong note, 1 tiring run", "Nothing to fix", "1 gap"]
    expect column(tab, 5) == ["0", "0", "1", "1", "0", "0", "0", "0"]
    expect tab.count(css("tbody button")) == 4
    tab.click("Open dewi and budi")
    expect tab.is_visible("Send back for another try")
  })
}

test "a pair who start while the composer is deciding isn't removed unawares" {
  play(() => {
    lesson = start_lesson("3565")
    (tab, ayu) = (lesson.open_exercise(), lesson.open_pair(lesson.polos))
    tab.click("Remove ayu and budi")
    expect tab.is_visible("They haven't started.")
    ayu.click("Beat 1, note 3")
    tab.click(css("dialog button", text: "Remove"))
    expect tab.has_text(css("body"), "They've moved on since you looked.")

    tab.click("Remove ayu and budi")
    expect tab.is_visible("What they've written will be deleted.")
    tab.click(css("dialog button", text: "Remove"))
    expect becomes_true(5s, () => ayu.has_text(css("body"), "That pair has been removed"))
  })
}
