// The two passing parts that the composer is shown.
import test_tabs { BrowserTab, css }
import server/scenarios { wait }
import ../../../share/keys { telu }
import ../../lessons { start_lesson }
import ../../main { play }
import ../../people { invited }
import ../controls { fill_in, limit_field }

with scenarios, test_tabs

fn preview(tab: BrowserTab) -> List<Text> { tab.texts(css(".preview .numbers")) }

test "the preview follows the form, and shows only while it can be passed" {
  play(() => {
    tab = invited("made", :composer).0.open_tab("/new-exercise")
    expect tab.count(css(".preview")) == 0
    fill_in(tab, "3356 53..", 2, telu(:either))
    expect tab.texts(css(".preview .part b")) == ["Polos", "Sangsih"]
    expect preview(tab) == ["33·· 53··", "··56 ····"]
    tab.type("Melody", "3356 533.")
    expect tab.count(css(".preview")) == 0
    tab.type(limit_field, "3")
    expect tab.count(css(".preview")) == 1
  })
}

test "a locked form's preview can be seen and played, and that doesn't send the form" {
  play(() => {
    lesson = start_lesson("3563 5635 6536 5365", run_limit: 3, keys: telu(:both))
    address: Text = "/exercises/{lesson.exercise_id}/edit"
    tab = lesson.composer.open_tab(address)
    expect tab.is_disabled("Melody")
    expect preview(tab) == ["35·3 5·35 ·53· 53·5", "·56· 56·5 65·6 5·65"]
    tab.click("Play")
    wait(2s)
    expect tab.texts(css(".preview button")) == ["Stop"] and tab.address() == address
  })
}

test "however the preview wraps, each beat of sangsih is directly under that beat of polos" {
  set_time_limit(2m)
  play(() => {
    tab = invited("made", :composer).0.open_tab("/new-exercise")
    tab.type("Melody", "3563 5653".repeat(4))
    for width in [360, 480, 1200] {
      tab.resize(width, 740)
      expect not tab.overflows_horizontally(css("html"))

      // Each box holds four beats, so the last begins with beat 29.
      polos = tab.bounding_boxes(css(".preview .side-polos span"))
      sangsih = tab.bounding_boxes(css(".preview .side-sangsih span"))
      expect polos.size == 8 and sangsih.size == 8
      if width == 360 { expect polos[7].y > polos[0].y }
      for i, upper in polos {
        lower = sangsih[i]
        expect lower.x == upper.x and lower.width == upper.width
        expect 0.0 <= lower.y - (upper.y + upper.height) < upper.height / 2.0

        // The next line of polos is clear of this line of sangsih.
        expect polos.all(other => other.y <= upper.y or other.y > lower.y + lower.height)
      }
    }
  })
}

test "no address shows a student the preview" {
  set_time_limit(2m)
  play(() => {
    lesson = start_lesson("3563 5635 6536 5365", run_limit: 3, keys: telu(:both))
    exercise: Text = "/exercises/{lesson.exercise_id}"
    tab = lesson.open_pair(lesson.polos)
    for address in [tab.address(), "/", "/new-exercise", "{exercise}/edit", exercise] {
      tab.visit(address)
      expect tab.count(css(".preview")) == 0 and not tab.screen().contains("35·3")
    }
  })
}
