import test_tabs { BrowserTab, css }
import server/scenarios { wait }
import ../../share/keys { Keys, keys_of, telu, unrestricted }
import ../lessons { agreed_lesson, Lesson, start_lesson, write_part }
import ../main { play }
import ./controls { beats_with }

with scenarios, test_tabs

// Sangsih rests on beat 2, where polos strikes the shared 5.
fn nearly_telu(keys: Keys) -> Lesson {
  lesson = start_lesson("3563 5635 6536 5365", run_limit: 3, keys: keys)
  lesson.agree_on("35.3 5.35 .53. 53.5", "..6. 56.5 65.6 5.65")
  lesson
}

test "the students and the composer read the same about the keys" {
  play(() => {
    (keys, expected): (Keys, List<Text>) = each(
      (copy unrestricted, []),
      (telu(:either), ["Polos keys: 3, 5. Sangsih keys: 5, 6."]),
      (telu(:both), ["Polos keys: 3, 5. Sangsih keys: 5, 6. Both must strike a shared key."]),
      (Keys { ..unrestricted, sharing: :both }, ["Both must strike a shared key."]),
      (keys_of("1234567", "6"), ["Polos keys: 1, 2, 3, 4, 5, 6, 7. Sangsih keys: 6."]),
    )

    lesson = start_lesson("35.6 5...", keys: keys)
    expect lesson.open_pair(lesson.sangsih).texts(css(".key-rules")) == expected
    expect lesson.open_exercise().texts(css(".key-rules")) == expected
  })
}

test "the findings say which part is missing from a shared note" {
  play(() => {
    lesson = nearly_telu(telu(:both))
    tab = lesson.open_pair(lesson.sangsih)
    expect tab.texts(css(".verdict p")) == ["1 gap"]
    expect tab.texts(css(".checks p")) == ["Sangsih is missing on beat 2, where both must strike."]
    tab.click("Beat 2, note 5")
    expect tab.is_visible("These parts pass.")

    write_part(lesson.polos, lesson.pair_id, "3..3 ..3. ..3. 53.5")
    write_part(lesson.sangsih, lesson.pair_id, ".56. 56.. 65.6 ..65")
    wait(2s)
    expect tab.texts(css(".checks p")) == [
      "Nobody has the note on beat 8.",
      "Polos is missing on beats 2, 5, 10, where both must strike.",
      "Sangsih is missing on beat 13, where both must strike.",
    ]
  })
}

test "the findings and the warning before a hand-in count strikes that are off the keys" {
  play(() => {
    lesson = agreed_lesson(telu(:either))
    tab = lesson.open_pair(lesson.polos)
    expect tab.texts(css(".checks p")) == [
      "Nobody has the note on beats 3–4, 8.",
      "Polos strikes 6 on beat 3, which is off that part's keys.",
      "Sangsih strikes 3 on beat 4, which is off that part's keys.",
      "Sangsih strikes 3 on beat 8, which is off that part's keys.",
    ]

    tab.click("Hand in")
    expect tab.has_text(css("dialog"), "Still to fix: 3 gaps, 3 wrong notes.")
  })
}

test "each list and each hand-in's verdict goes by the exercise's keys" {
  set_time_limit(2m)
  play(() => {
    (lesson, verdict) = match each(0..4) {
      0 => (agreed_lesson(telu(:either)), "Doesn't pass")
      1 => (agreed_lesson(unrestricted), "Passed")
      2 => (nearly_telu(telu(:both)), "Doesn't pass")
      else => (nearly_telu(telu(:either)), "Passed")
    }

    lesson.hand_in()
    for tab in [lesson.polos.open_tab("/"), lesson.open_exercise()] {
      expect tab.texts(css(".stage")) == [verdict]
    }

    lesson.send_back()
    expect lesson.open_pair(lesson.sangsih).texts(css(".hand-in .badge")) == [verdict]
  })
}

// The letters and the note of each row in the roll's first line.
fn row_labels(tab: BrowserTab) -> List<Text> {
  List.filled_by(tab.count(css(".labels:first-child .cell")), row => {
    tab.texts(css(".labels:first-child > :nth-child({row + 3}) b")).join("")
  })
}

test "the roll puts a letter on each part's rows, on every line, and on a phone too" {
  set_time_limit(2m)
  play(() => {
    lesson = nearly_telu(telu(:both))
    tab = lesson.open_pair(lesson.polos)
    (width, lines) = each((360, 2), (1200, 1))
    tab.resize(width, 740)
    expect row_labels(tab) == ["S6", "PS5", "P3", "2", "1"]
    expect tab.bounding_boxes(css(".roll .owner")).count(box => box.width > 10.0) == 4 * lines
    expect tab.is_visible("Polos key") and not tab.overflows_horizontally(css("html"))
  })
}

test "with all seven keys no row is marked, and a picked 4 or 7 has a row before it's used" {
  play(() => {
    (keys, rows, marks) = each((copy unrestricted, 5, 0), (keys_of("345", "56"), 7, 5))
    lesson = start_lesson("3565", keys: keys)
    tab = lesson.open_pair(lesson.polos)
    expect row_labels(tab).size == rows and tab.count(css(".roll .owner")) == marks
  })
}

test "a student can strike off their keys, and the roll marks that as wrong and as a gap" {
  play(() => {
    lesson = agreed_lesson(telu(:either))
    tab = lesson.open_pair(lesson.polos)
    expect beats_with(tab, ".mark.wrong") == "3 4 8" and beats_with(tab, ".stray.missed") == "3 4 8"
    expect beats_with(tab, ".lane.side-polos.wrong") == "3"

    // Her partner covers beat 6, and her strike there is still wrong.
    tab.click("Beat 6, note 6")
    wait(2s)
    expect lesson.page().score.polos[5] == 6 and beats_with(tab, ".stray:not(.missed)") == "6"
  })
}

test "the roll marks a shared note that only one part strikes as a gap" {
  play(() => {
    lesson = nearly_telu(telu(:both))
    tab = lesson.open_pair(lesson.sangsih)
    expect beats_with(tab, ".mark.gap") == "2" and beats_with(tab, ".missed.by-polos") == "2"
    expect tab.count(css(".roll .stray")) == 0
  })
}
