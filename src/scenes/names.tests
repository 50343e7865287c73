import test_tabs { css }
import server/scenarios
import ../lessons { Lesson, start_lesson }
import ../main { play }
import ../pairing
import ../people { enroll }

with scenarios, test_tabs

test "a composer changes the name that their students see" {
  play(() => {
    lesson = start_lesson()
    tab = lesson.composer.open_tab("/")
    tab.click("Your account")
    tab.type("Your name", "Pak Made")
    tab.click("Change name")
    expect lesson.open_pair(lesson.polos).has_text(css("hgroup"), "Set by Pak Made.")
  })
}

test "a pair still makes sense after one student's invitation is withdrawn" {
  play(() => {
    Lesson { composer: made, polos: ayu, polos_id: ayu_id, exercise_id, .. } = start_lesson()
    citra_id = enroll(made, "Citra", "citra@example.com")
    _ = made.send(Server.pairing.add(exercise_id, ayu_id, citra_id))
    made.send(Server.people.withdraw(citra_id))
    expect ayu.open_tab("/").is_visible("You play polos, with A former student.")
  })
}
