import test_tabs { css }
import server/scenarios
import ../lessons { start_lesson }
import ../main { play }

with scenarios, test_tabs

test "a composer changes the name that their students see" {
  play(() => {
    lesson = start_lesson()
    tab = lesson.composer.open_tab("/")
    tab.click("Your account")
    tab.type("Your name", "Pak Made")
    tab.click("Change name")
    expect lesson.open_pair(lesson.polos).has_text(css("hgroup"), "Set by Pak Made.")
  })
}
