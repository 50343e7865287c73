// A hand-in's verdict, on each screen that shows it.
import test_tabs { css }
import server/scenarios
import ../../share/keys { telu, unrestricted }
import ../lessons { agreed_lesson, Lesson, nearly_telu, set_exercise, start_lesson, write_part }
import ../main { play }

with scenarios, test_tabs

test "the same parts are judged by each exercise's own melody and limit, wherever they're shown" {
  play(() => {
    first = start_lesson("1212")
    Lesson { composer, polos, .. } = first
    (melody, limit, verdict) =
      each(("3565", 3, "Passed"), ("3565", 2, "Doesn't pass"), ("3562", 3, "Doesn't pass"))
    lesson = first.in_exercise(set_exercise(composer, melody, run_limit: limit))
    lesson.agree_on("35.5", "..6.")
    lesson.hand_in()
    expect polos.open_tab("/").texts(css("[aria-label='Handed in'] .stage")) == [verdict]

    // It keeps its verdict when the working copy has moved on.
    lesson.send_back()
    write_part(polos, lesson.pair_id, "1111")
    expect lesson.open_pair(polos).texts(css(".hand-in .badge")) == [verdict]
  })
}

test "each list and each hand-in's verdict goes by the exercise's keys" {
  set_time_limit(2m)
  play(() => {
    (lesson, verdict) = match each(0..4) {
      0 => (agreed_lesson(telu(:either)), "Doesn't pass")
      1 => (agreed_lesson(unrestricted), "Passed")
      2 => (nearly_telu(telu(:both)), "Doesn't pass")
      else => (nearly_telu(telu(:either)), "Passed")
    }

    lesson.hand_in()
    for tab in [lesson.polos.open_tab("/"), lesson.open_exercise()] {
      expect tab.texts(css(".stage")) == [verdict]
    }

    lesson.send_back()
    expect lesson.open_pair(lesson.sangsih).texts(css(".hand-in .badge")) == [verdict]
  })
}
