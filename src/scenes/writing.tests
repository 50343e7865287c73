import test_tabs { BrowserTab, css }
import server/scenarios { becomes_true, wait }
import ../../share/score { line }
import ../lessons { start_lesson, write_part }
import ../main { play }
import ./controls { beats_with, lane }

with scenarios, test_tabs

test "a tap strikes, moves or rubs out a note, and the partner sees it" {
  play(() => {
    lesson = start_lesson("3565")
    (ayu, budi) = (lesson.open_pair(lesson.polos), lesson.open_pair(lesson.sangsih))
    for cell in ["Beat 1, note 3", "Beat 2, note 5", "Beat 3, note 1"] { ayu.click(cell) }
    ayu.click("Beat 3, note 6")
    ayu.click("Beat 2, note 5")
    expect lane(ayu, :polos) == "3·6·"
    expect becomes_true(2s, () => lane(budi, :polos) == "3·6·")

    // Tapping the partner's note strikes it too, and doesn't take it from them.
    wait(1s)
    budi.click("Beat 1, note 3")
    expect lane(budi, :polos) == "3·6·" and lane(budi, :sangsih) == "3···"
  })
}

test "a part can be typed, even with a note that had no row" {
  play(() => {
    lesson = start_lesson("3565 32.2")
    tab = lesson.open_pair(lesson.sangsih)
    expect tab.texts(css(".beat:nth-child(2) .disc")) == ["6", "5", "3", "2", "1"]
    tab.focus("Beat 1, note 1")
    for key in ["3", ".", "7", "5", "backspace", "right", "up", "up", "enter"] { tab.press(key) }
    expect lesson.page().score.sangsih == line("3.7. 3...")
    expect tab.is_focused("Beat 5, note 3") and tab.is_enabled("Beat 1, note 7")
  })
}

test "the roll marks each gap, wrong note and tiring run" {
  play(() => {
    lesson = start_lesson("3565 32.2")
    write_part(lesson.polos, lesson.pair_id, "35.. 1..2")
    write_part(lesson.sangsih, lesson.pair_id, ".5.5 ..6.")
    tab = lesson.open_pair(lesson.composer)
    expect tab.has_text(css("hgroup"), "Neither player may strike more than 2 beats in a row.")
    expect tab.texts(css(".beat .melody")).join("") == "356532·2"
    expect beats_with(tab, ".mark.covered") == "1 2 4 8"
    expect beats_with(tab, ".mark.gap") == "3 6" and beats_with(tab, ".mark.wrong") == "5 7"
    expect beats_with(tab, ".wanted:not(.by-polos, .by-sangsih)") == "3 5 6"
    expect tab.texts(css(".roll .by-polos")) == ["3", "5", "1", "2"]
    expect beats_with(tab, ".by-sangsih") == "2 4 7"
    expect beats_with(tab, ".side-polos.wrong") == "5"
    expect beats_with(tab, ".side-polos.tiring") == "1 2 8"
    expect beats_with(tab, ".side-sangsih.tiring") == ""
    expect tab.count(css(".roll button")) == 0
  })
}

test "strikes show at once, and are saved in order whatever the network does" {
  play(() => {
    lesson = start_lesson("3565")
    tab = lesson.open_pair(lesson.polos)
    tab.set_network(each(:lost_request(1), :lost_reply(1), :late_request(3s), :repeat(5s)))
    for cell in ["Beat 1, note 5", "Beat 1, note 3", "Beat 3, note 6"] { tab.click(cell) }
    expect lane(tab, :polos) == "3·6·"
    wait(45s)
    expect lesson.page().score.polos == line("3.6.") and lesson.page().versions.polos == 3
  })
}

test "a strike that can't be saved goes back, and the student is told" {
  play(() => {
    lesson = start_lesson("3565")
    tab = lesson.open_pair(lesson.polos)
    tab.set_network(:offline)
    tab.click("Beat 1, note 3")
    wait(1m)
    expect lane(tab, :polos) == "····" and tab.has_text(css("body"), "can't be reached")
  })
}

test "clearing a part can be undone" {
  play(() => {
    lesson = start_lesson("3565")
    lesson.agree_on("3.6.", ".5.5")
    tab = lesson.open_pair(lesson.polos)
    tab.click("Clear my part")
    expect lane(tab, :polos) == "····" and lane(tab, :sangsih) == "·5·5"
    tab.click("Undo")
    expect lane(tab, :polos) == "3·6·"
  })
}
