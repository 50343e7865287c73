import calls { Edit }
import test_tabs { css }
import server/scenarios { becomes_true }
import ../comments
import ../exercises { Details }
import ../lessons { Lesson, saved_details, start_lesson, write_part }
import ../main { play }
import ../pairing

with scenarios, test_tabs

test "closing an exercise stops its pairs, and reopening lets them go on" {
  play(() => {
    lesson = start_lesson("3565")
    lesson.agree_on("3...", ".5.5")  // With a gap, so it isn't collected.
    (made, ayu) = (lesson.open_exercise(), lesson.open_pair(lesson.polos))
    made.click("Close exercise")
    expect becomes_true(2s, () => ayu.has_text(css(".sign-off"), "was closed"))
    expect ayu.count(css(".roll button, .sign-off button")) == 0
    expect made.texts(css(".stage")) == ["Unfinished"] and not made.is_visible("Add pair")
    for person in [copy lesson.composer, copy lesson.sangsih] {
      expect person.open_tab("/").texts(css("[aria-label=Closed] h3")) == ["Norot"]
    }

    made.click("Reopen exercise")
    expect becomes_true(2s, () => ayu.is_enabled("Hand in")) and made.is_visible("Add pair")
  })
}

test "the server refuses what a closed exercise's screens no longer offer" {
  play(() => {
    lesson = start_lesson("3565")
    Lesson { composer, polos, polos_id, sangsih_id, exercise_id, pair_id, .. } = lesson
    finished = lesson.with_polos("citra")
    for pair in [copy lesson, copy finished] { pair.agree_on("3...", ".5.5") }
    finished.hand_in()
    expect lesson.close() == 0

    // Renaming it doesn't reopen it.
    details = saved_details(composer, exercise_id)
    renaming = Edit.of(details, Details { ..details, title: "Last term" })
    _ = composer.send(Server.exercises.update(exercise_id, renaming))

    closed = "This exercise has been closed."
    expect write_part(polos, pair_id, "....") fails e and e.message == closed
    expect lesson.approve(polos) fails e and e.message == closed
    expect lesson.hand_in() fails e and e.message == closed
    expect finished.send_back() fails e and e.message == closed
    expect composer.send(Server.pairing.add(exercise_id, sangsih_id, polos_id)) fails e
      and e.kind is :invalid
    composer.send(Server.comments.add(finished.pair_id, 0, "Well played.", none))
  })
}
