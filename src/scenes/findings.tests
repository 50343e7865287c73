import test_tabs { BrowserTab, css }
import server/scenarios
import ../../share/notation { MelodyText }
import ../lessons { start_lesson, write_part }
import ../main { play }

with scenarios, test_tabs

// Opens Ayu's screen on these parts, with a limit of 2.
fn showing(melody: MelodyText, polos: Str, sangsih: Str) -> BrowserTab {
  lesson = start_lesson(melody)
  write_part(lesson.polos, lesson.pair_id, polos)
  write_part(lesson.sangsih, lesson.pair_id, sangsih)
  lesson.open_pair(lesson.polos)
}

test "each fault is put into words" {
  play(() => {
    tab = showing("3565 32.2 1235", "35.. 1... ...5", ".5.5 ..62 1...")
    expect tab.texts(css(".verdict p")) == ["5 gaps, 2 wrong notes, 2 tiring runs"]
    expect tab.texts(css(".checks p")) == [
      "Nobody has the note on beats 3, 5–6, 10–11.",
      "Polos strikes 1 on beat 5, where the melody has 3.",
      "Sangsih strikes 6 on beat 7, where the melody rests.",
      "Polos strikes 3 in a row, from beat 12 around the repeat to beat 2.",
      "Sangsih strikes 3 in a row, from beat 7 to beat 9.",
    ]
  })
}

test "the verdict turns as soon as the last gap is filled" {
  play(() => {
    tab = showing("3565", "3...", ".5.5")
    expect tab.is_visible("Not there yet") and tab.is_visible("Nobody has the note on beat 3.")
    expect tab.texts(css(".met b")) == ["No wrong note sounds", "No run is over 2"]
    tab.click("Beat 3, note 6")
    expect tab.is_visible("These parts pass.") and tab.count(css(".met")) == 3
  })
}

test "a part with no rest is said never to rest, and a long list is cut short" {
  play(() => {
    tab = showing("3565 32", "1111 11", ".... ..")
    expect tab.is_visible("Polos never rests.") and tab.is_visible("And 2 more.")
  })
}

test "the cycle draws each strike in its place, and a run as one arc over the top" {
  play(() => {
    tab = showing("3565", "35.5", "..1.")
    expect tab.count(css(".cycle .side-polos .struck")) == 3
    expect tab.count(css(".cycle .side-polos .struck[cx='42.0']")) == 1
    expect tab.attribute(css(".cycle .side-sangsih .struck.wrong"), "cy") == "28.0"
    expect tab.attribute(css(".cycle .run"), "stroke-dasharray") == "2 4"
    expect tab.attribute(css(".cycle .run"), "transform") == "rotate(180)"
  })
}
