// What the roll draws: its rows, its marks and its legend.
import test_tabs { BrowserTab, css }
import server/scenarios { wait }
import ../../../share/keys { keys_of, telu, unrestricted }
import ../../lessons { agreed_lesson, nearly_telu, start_lesson, write_part }
import ../../main { play }
import ../controls { beats_with }

with scenarios, test_tabs

test "the roll marks each gap, wrong note and tiring run" {
  play(() => {
    lesson = start_lesson("3565 32.2")
    write_part(lesson.polos, lesson.pair_id, "35.. 1..2")
    write_part(lesson.sangsih, lesson.pair_id, ".5.5 ..6.")
    tab = lesson.open_pair(lesson.composer)
    expect tab.has_text(css("hgroup"), "Neither player may strike more than 2 beats in a row.")
    expect tab.texts(css(".beat .melody")).join("") == "356532·2"
    expect beats_with(tab, ".mark.covered") == "1 2 4 8"
    expect beats_with(tab, ".mark.gap") == "3 6" and beats_with(tab, ".mark.wrong") == "5 7"
    expect beats_with(tab, ".wanted:not(.by-polos, .by-sangsih)") == "3 5 6"
    expect tab.texts(css(".roll .by-polos")) == ["3", "5", "1", "2"]
    expect beats_with(tab, ".by-sangsih") == "2 4 7"
    expect beats_with(tab, ".side-polos.wrong") == "5"
    expect beats_with(tab, ".side-polos.tiring") == "1 2 8"
    expect beats_with(tab, ".side-sangsih.tiring") == ""
    expect tab.count(css(".roll button")) == 0
  })
}

// The letters and the note of each row in the roll's first line.
fn row_labels(tab: BrowserTab) -> List<Text> {
  List.filled_by(tab.count(css(".labels:first-child .cell")), row => {
    tab.texts(css(".labels:first-child > :nth-child({row + 3}) b")).join("")
  })
}

test "the roll puts a letter on each part's rows, on every line, and on a phone too" {
  set_time_limit(2m)
  play(() => {
    lesson = nearly_telu(telu(:both))
    tab = lesson.open_pair(lesson.polos)
    (width, lines) = each((360, 2), (1200, 1))
    tab.resize(width, 740)
    expect row_labels(tab) == ["S6", "PS5", "P3", "2", "1"]
    expect tab.bounding_boxes(css(".roll .owner")).count(box => box.width > 10.0) == 4 * lines
    expect tab.is_visible("Polos key") and not tab.overflows_horizontally(css("html"))
  })
}

test "with all seven keys no row is marked, and a picked 4 or 7 has a row before it's used" {
  play(() => {
    (keys, rows, marks) = each((copy unrestricted, 5, 0), (keys_of("345", "56"), 7, 5))
    lesson = start_lesson("3565", keys: keys)
    tab = lesson.open_pair(lesson.polos)
    expect row_labels(tab).size == rows and tab.count(css(".roll .owner")) == marks
  })
}

test "a student can strike off their keys, and the roll marks that as wrong and as a gap" {
  play(() => {
    lesson = agreed_lesson(telu(:either))
    tab = lesson.open_pair(lesson.polos)
    expect beats_with(tab, ".mark.wrong") == "3 4 8" and beats_with(tab, ".stray.missed") == "3 4 8"
    expect beats_with(tab, ".lane.side-polos.wrong") == "3"

    // Her partner covers beat 6, and her strike there is still wrong.
    tab.click("Beat 6, note 6")
    wait(2s)
    expect lesson.page().score.polos[5] == 6 and beats_with(tab, ".stray:not(.missed)") == "6"
  })
}

test "the roll marks a shared note that only one part strikes as a gap" {
  play(() => {
    lesson = nearly_telu(telu(:both))
    tab = lesson.open_pair(lesson.sangsih)
    expect beats_with(tab, ".mark.gap") == "2" and beats_with(tab, ".missed.by-polos") == "2"
    expect tab.count(css(".roll .stray")) == 0
  })
}

test "the legend explains the marks that this exercise can have" {
  play(() => {
    (limit, keys, expected) = each(
      (2, copy unrestricted, "Polos, Sangsih, Both, Gap, Wrong note, Tiring run"),
      (
        4,
        telu(:both),
        "Polos, Sangsih, Both, Gap, One part missing, Wrong note, Tiring run, P Polos key, S Sangsih key",
      ),
    )

    lesson = start_lesson("3563 5653", run_limit: limit, keys: keys)
    expect lesson.open_pair(lesson.polos).texts(css(".legend li")).join(", ") == expected
  })
}
