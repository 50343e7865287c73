// Playing the parts.
import test_tabs { css }
import server/scenarios { wait }
import ../../lessons { start_lesson }
import ../../main { play }
import ../controls { beats_with }

with scenarios, test_tabs

test "playing walks through the beats at the tempo, goes round the repeat, and stops" {
  play(() => {
    lesson = start_lesson("3565")
    tab = lesson.open_pair(lesson.polos)
    tab.type("Tempo", "60")
    tab.click("Play")
    wait(500ms)
    for expected in ["1", "2", "3", "4", "1", "2"] {
      expect tab.texts(css(".beat.sounding .count")) == [expected]
      wait(1s)
    }

    expect tab.attribute(css(".cycle .hand"), "transform") == "rotate(180)"
    tab.click("Stop")
    wait(2s)
    expect tab.count(css(".sounding, .hand")) == 0
  })
}

test "a student can write while it plays, with a real browser's audio" {
  play(() => {
    lesson = start_lesson("3565")
    lesson.agree_on("3...", ".5.5")
    tab = lesson.open_pair(lesson.polos)
    tab.click("Play")
    tab.click("Beat 3, note 6")
    tab.click("Hear melody")
    wait(2s)
    expect beats_with(tab, ".by-polos") == "1 3" and tab.count(css(".beat.sounding")) == 1
  })
}
