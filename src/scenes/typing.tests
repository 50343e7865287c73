// Typing a part, with the spaces and Enters that come naturally among its beats.
import test_tabs { BrowserTab, css }
import server/scenarios { wait }
import ../../share/score { line }
import ../lessons { start_lesson, write_part }
import ../main { play }

with scenarios, test_tabs

fn type_keys(tab: BrowserTab, keys: Str) {
  for key in keys.chars {
    tab.press(if key == ' ' { "space" } else { "{key}" })
  }
}

test "a space or Enter leaves a typed part as it is, until an arrow is pressed" {
  play(() => {
    lesson = start_lesson("3563 5653")
    write_part(lesson.budi, lesson.pair_id, ".5.3 .6.3")
    tab = lesson.open(lesson.ayu)
    tab.focus("Beat 1, note 1")
    type_keys(tab, "3.6. ")
    expect lesson.page().score.polos == line("3.6. ....")
    type_keys(tab, "5.5. ")
    tab.press("enter")
    expect lesson.page().score.polos == line("3.6. 5.5.") and lesson.page().score.passes()

    lesson.approve(lesson.budi)
    wait(2s)
    approved = lesson.page()
    tab.press("enter")
    expect lesson.page() == approved

    for key in ["up", "enter"] { tab.press(key) }
    expect lesson.page().score.polos == line("2.6. 5.5.")
  })
}
