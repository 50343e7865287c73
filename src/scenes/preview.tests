import test_tabs { BrowserTab, css }
import server/scenarios { wait }
import ../../share/keys { telu }
import ../lessons { start_lesson }
import ../main { play }
import ../people { invited }
import ./setting_keys { fill_in, limit_field }

with scenarios, test_tabs

fn preview(tab: BrowserTab) -> List<Text> { tab.texts(css(".preview .numbers")) }

test "the preview follows the form, and shows only while it can be passed" {
  play(() => {
    tab = invited("made", :composer).0.open_tab("/new-exercise")
    expect tab.count(css(".preview")) == 0
    fill_in(tab, "3356 53..", 2, telu(:either))
    expect tab.texts(css(".preview .part b")) == ["Polos", "Sangsih"]
    expect preview(tab) == ["33·· 53··", "··56 ····"]
    tab.type("Melody", "3356 533.")
    expect tab.count(css(".preview")) == 0
    tab.type(limit_field, "3")
    expect tab.count(css(".preview")) == 1
  })
}

test "a locked form's preview can be seen and played, and that doesn't send the form" {
  play(() => {
    lesson = start_lesson("3563 5635 6536 5365", run_limit: 3, keys: telu(:both))
    address: Text = "/exercises/{lesson.exercise_id}/edit"
    tab = lesson.made.open_tab(address)
    expect tab.is_disabled("Melody")
    expect preview(tab) == ["35·3 5·35 ·53· 53·5", "·56· 56·5 65·6 5·65"]
    tab.click("Play")
    wait(2s)
    expect tab.texts(css(".preview button")) == ["Stop"] and tab.address() == address
  })
}

test "no address shows a student the preview" {
  set_time_limit(2m)
  play(() => {
    lesson = start_lesson("3563 5635 6536 5365", run_limit: 3, keys: telu(:both))
    exercise: Text = "/exercises/{lesson.exercise_id}"
    tab = lesson.open(lesson.ayu)
    for address in [tab.address(), "/", "/new-exercise", "{exercise}/edit", exercise] {
      tab.visit(address)
      expect tab.count(css(".preview")) == 0 and not tab.screen().contains("35·3")
    }
  })
}
