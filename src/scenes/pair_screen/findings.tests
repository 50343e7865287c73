// What's left to fix, in words and on the cycle.
import test_tabs { BrowserTab, css }
import server/scenarios { wait }
import ../../../share/keys { telu }
import ../../../share/notation { MelodyText }
import ../../lessons { agreed_lesson, nearly_telu, start_lesson, write_part }
import ../../main { play }

with scenarios, test_tabs

// Opens Ayu's screen on these parts, with a limit of 2.
fn showing(melody: MelodyText, polos: Str, sangsih: Str) -> BrowserTab {
  lesson = start_lesson(melody)
  write_part(lesson.polos, lesson.pair_id, polos)
  write_part(lesson.sangsih, lesson.pair_id, sangsih)
  lesson.open_pair(lesson.polos)
}

test "each fault is put into words" {
  play(() => {
    tab = showing("3565 32.2 1235", "35.. 1... ...5", ".5.5 ..62 1...")
    expect tab.texts(css(".verdict p")) == ["5 gaps, 2 wrong notes, 2 tiring runs"]
    expect tab.texts(css(".checks p")) == [
      "Nobody has the note on beats 3, 5–6, 10–11.",
      "Polos strikes 1 on beat 5, where the melody has 3.",
      "Sangsih strikes 6 on beat 7, where the melody rests.",
      "Polos strikes 3 in a row, from beat 12 around the repeat to beat 2.",
      "Sangsih strikes 3 in a row, from beat 7 to beat 9.",
    ]
  })
}

test "the verdict turns as soon as the last gap is filled" {
  play(() => {
    tab = showing("3565", "3...", ".5.5")
    expect tab.is_visible("Not there yet") and tab.is_visible("Nobody has the note on beat 3.")
    expect tab.texts(css(".met b")) == ["No wrong note sounds", "No run is over 2"]
    tab.click("Beat 3, note 6")
    expect tab.is_visible("These parts pass.") and tab.count(css(".met")) == 3
  })
}

test "a part with no rest is said never to rest, and a long list is cut short" {
  play(() => {
    tab = showing("3565 32", "1111 11", ".... ..")
    expect tab.is_visible("Polos never rests.") and tab.is_visible("And 2 more.")
  })
}

test "the cycle draws each strike in its place, and a run as one arc over the top" {
  play(() => {
    tab = showing("3565", "35.5", "..1.")
    expect tab.count(css(".cycle .side-polos .struck")) == 3
    expect tab.count(css(".cycle .side-polos .struck[cx='42.0']")) == 1
    expect tab.attribute(css(".cycle .side-sangsih .struck.wrong"), "cy") == "28.0"
    expect tab.attribute(css(".cycle .run"), "stroke-dasharray") == "2 4"
    expect tab.attribute(css(".cycle .run"), "transform") == "rotate(180)"
  })
}

test "the findings say which part is missing from a shared note" {
  play(() => {
    lesson = nearly_telu(telu(:both))
    tab = lesson.open_pair(lesson.sangsih)
    expect tab.texts(css(".verdict p")) == ["1 gap"]
    expect tab.texts(css(".checks p")) == ["Sangsih is missing on beat 2, where both must strike."]
    tab.click("Beat 2, note 5")
    expect tab.is_visible("These parts pass.")

    write_part(lesson.polos, lesson.pair_id, "3..3 ..3. ..3. 53.5")
    write_part(lesson.sangsih, lesson.pair_id, ".56. 56.. 65.6 ..65")
    wait(2s)
    expect tab.texts(css(".checks p")) == [
      "Nobody has the note on beat 8.",
      "Polos is missing on beats 2, 5, 10, where both must strike.",
      "Sangsih is missing on beat 13, where both must strike.",
    ]
  })
}

test "the findings and the warning before a hand-in count strikes that are off the keys" {
  play(() => {
    lesson = agreed_lesson(telu(:either))
    tab = lesson.open_pair(lesson.polos)
    expect tab.texts(css(".checks p")) == [
      "Nobody has the note on beats 3–4, 8.",
      "Polos strikes 6 on beat 3, which is off that part's keys.",
      "Sangsih strikes 3 on beat 4, which is off that part's keys.",
      "Sangsih strikes 3 on beat 8, which is off that part's keys.",
    ]

    tab.click("Hand in")
    expect tab.has_text(css("dialog"), "Still to fix: 3 gaps, 3 wrong notes.")
  })
}
