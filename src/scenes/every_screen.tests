import calls { Edit }
import test_tabs { css }
import server/scenarios
import ../account
import ../comments
import ../lessons { Lesson, start_lesson }
import ../main { play }

with scenarios, test_tabs

// The longest melody, with a hand-in that was commented on and sent back.
fn busy_lesson() -> Lesson {
  lesson = start_lesson("1234 567.".repeat(4))
  lesson.agree_on("12.4 5.77".repeat(4), "..3. .1..".repeat(4))
  lesson.hand_in()
  lesson.made.send(Server.comments.add(lesson.pair_id, 0, "x".repeat(200), 31))
  lesson.send_back()
  lesson
}

test "the screens fit a phone" {
  set_time_limit(2m)
  play(() => {
    lesson = busy_lesson()
    (exercise, pair) = ("/exercises/{lesson.exercise_id}", "/pairs/{lesson.pair_id}")
    (made, ayu) = (lesson.made.open_tab("/"), lesson.ayu.open_tab("/"))
    for (tab, address) in [
      (made, "/"),
      (made, "/new-exercise"),
      (made, "/people"),
      (made, exercise),
      (made, copy pair),
      (ayu, "/"),
      (ayu, pair),
    ] {
      tab.resize(360, 740)
      tab.visit(address)
      expect not tab.overflows_horizontally(css("html"))
    }
  })
}

test "a partner's long name stays inside its card" {
  play(() => {
    lesson = start_lesson()
    _ = lesson.ayu.send(Server.account.rename(Edit.of("ayu", "niluhputuayusriwahyunidewi2009")))
    tab = lesson.budi.open_tab("/")
    tab.resize(360, 740)
    expect not tab.overflows_horizontally(css(".cards li"))
  })
}

test "nothing that a student or the composer presses on a pair's screen breaks it" {
  set_time_limit(2m)
  play(() => {
    lesson = busy_lesson()
    lesson.open(each(copy lesson.ayu, copy lesson.made)).run_random_steps(60)
  })
}
