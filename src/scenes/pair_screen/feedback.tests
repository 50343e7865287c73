// The composer's comments on a hand-in.
import test_tabs { BrowserTab, css }
import server/scenarios { becomes_true, wait }
import ../../comments
import ../../exercises
import ../../lessons { after_first_try, Lesson, write_part }
import ../../main { play }
import ../controls { beats_with }

with scenarios, test_tabs

test "a comment on a beat reaches the students, and is pinned on their roll" {
  play(() => {
    lesson = after_first_try()
    (made, ayu) = (lesson.open_pair(lesson.composer), lesson.open_pair(lesson.polos))
    expect ayu.is_visible("No comments yet.") and ayu.count(css(".feedback form")) == 0
    made.type("Your comment", "Who takes the 6?")
    made.type("What it's about", "On beat 3")
    made.click("Comment")
    made.type("Your comment", "A steady start.")
    made.click("Comment")

    expected: List<Text> = ["Beat 3: Who takes the 6?", "A steady start."]
    expect becomes_true(2s, () => ayu.texts(css(".comment p")) == expected)
    expect beats_with(ayu, ".pinned") == "3" and ayu.count(css(".comment button")) == 0

    made.click("Delete “Who takes the 6?”")
    made.click("Delete")
    expect made.texts(css(".comment p")) == ["A steady start."]
  })
}

test "a half-written comment is still there after a look at an earlier hand-in" {
  play(() => {
    lesson = after_first_try()
    lesson.send_back()
    lesson.agree_on("3.6.", ".5.5")
    lesson.hand_in()

    tab = lesson.open_pair(lesson.composer)
    tab.type("Your comment", "Better than last time, when")
    for label in ["Hand-in 1", "Hand-in 2"] { tab.click(css("[role=tab]", text: label)) }
    expect tab.value("Your comment") == "Better than last time, when"
  })
}

// What can happen on a pair's screen while its composer is writing a comment.
type Interruption = open_try(u8) | next_stage | strike | other_comment | close_and_reopen
type Interruptions = List<Interruption> where it.size <= 5

fn interrupt(lesson: Lesson, tab: BrowserTab, interruption: Interruption) {
  page = lesson.page()
  match interruption {
    :open_try(choice) => {
      labels = tab.texts(css("[role=tab]"))
      tab.click(css("[role=tab]", text: labels[Int(choice) % labels.size]))
    }
    :next_stage if page.is_locked => lesson.send_back()
    :next_stage => {
      lesson.agree_on("3.6.", ".5.5")
      lesson.hand_in()
    }
    :strike => if not page.is_locked { write_part(lesson.polos, lesson.pair_id, "7...") }
    :other_comment => lesson.composer.send(Server.comments.add(lesson.pair_id, 0, "Also.", none))
    :close_and_reopen => for is_closed in [true, false] {
      _ = lesson.composer.send(Server.exercises.set_closed(lesson.exercise_id, is_closed))
      wait(1s)
    }
  }

  wait(1s)
}

test "whatever happens meanwhile, a comment is sent as it was begun, on the same hand-in" (
  is_on_first: Bool,
  interruptions: Interruptions,
) {
  set_time_limit(2m)
  play(() => {
    lesson = after_first_try()
    lesson.send_back()
    tab = lesson.open_pair(lesson.composer)
    interrupt(lesson, tab, :next_stage)
    position = if is_on_first { 0 } else { 1 }
    interrupt(lesson, tab, :open_try(u8(position)))

    // The oldest hand-in is listed last.
    its_form: Text = ".hand-in:nth-last-child({position + 1}) form"
    tab.type(css("{its_form} textarea"), "Who takes the 6?")
    tab.type(css("{its_form} select"), "On beat 3")
    for interruption in interruptions { interrupt(lesson, tab, interruption) }

    tab.click(css("{its_form} button"))
    sent = lesson.page().comments.last() else panic("it was sent")
    expect (sent.hand_in, sent.beat, sent.text) == (position, 2, "Who takes the 6?")
  })
}
