// Tapping a part in, saving it and clearing it.
import test_tabs { css }
import server/scenarios { becomes_true, wait }
import ../../../share/score { line }
import ../../lessons { start_lesson }
import ../../main { play }
import ../controls { lane }

with scenarios, test_tabs

test "a tap strikes, moves or rubs out a note, and the partner sees it" {
  play(() => {
    lesson = start_lesson("3565")
    (ayu, budi) = (lesson.open_pair(lesson.polos), lesson.open_pair(lesson.sangsih))
    for cell in ["Beat 1, note 3", "Beat 2, note 5", "Beat 3, note 1"] { ayu.click(cell) }
    ayu.click("Beat 3, note 6")
    ayu.click("Beat 2, note 5")
    expect lane(ayu, :polos) == "3·6·"
    expect becomes_true(2s, () => lane(budi, :polos) == "3·6·")

    // Tapping the partner's note strikes it too, and doesn't take it from them.
    wait(1s)
    budi.click("Beat 1, note 3")
    expect lane(budi, :polos) == "3·6·" and lane(budi, :sangsih) == "3···"
  })
}

test "strikes show at once, and are saved in order whatever the network does" {
  play(() => {
    lesson = start_lesson("3565")
    tab = lesson.open_pair(lesson.polos)
    tab.set_network(each(:lost_request(1), :lost_reply(1), :late_request(3s), :repeat(5s)))
    for cell in ["Beat 1, note 5", "Beat 1, note 3", "Beat 3, note 6"] { tab.click(cell) }
    expect lane(tab, :polos) == "3·6·"
    wait(45s)
    expect lesson.page().score.polos == line("3.6.") and lesson.page().versions.polos == 3
  })
}

test "a strike that can't be saved goes back, and the student is told" {
  play(() => {
    lesson = start_lesson("3565")
    tab = lesson.open_pair(lesson.polos)
    tab.set_network(:offline)
    tab.click("Beat 1, note 3")
    wait(1m)
    expect lane(tab, :polos) == "····" and tab.has_text(css("body"), "can't be reached")
  })
}

test "clearing a part can be undone" {
  play(() => {
    lesson = start_lesson("3565")
    lesson.agree_on("3.6.", ".5.5")
    tab = lesson.open_pair(lesson.polos)
    tab.click("Clear my part")
    expect lane(tab, :polos) == "····" and lane(tab, :sangsih) == "·5·5"
    tab.click("Undo")
    expect lane(tab, :polos) == "3·6·"
  })
}
