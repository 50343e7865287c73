import test_tabs { BrowserTab, css }
import server/scenarios { becomes_true, wait }
import ../comments
import ../exercises
import ../lessons { Lesson, set_exercise, start_lesson, write_part }
import ../main { play }
import ../pairing
import ./controls { beats_with, lane }

with scenarios, test_tabs

// The pair hand in with a gap on the third beat.
fn after_first_try() -> Lesson {
  lesson = start_lesson("3565")
  lesson.agree_on("3...", ".5.5")
  lesson.hand_in()
  lesson
}

test "a comment on a beat reaches the students, and is pinned on their roll" {
  play(() => {
    lesson = after_first_try()
    (made, ayu) = (lesson.open_pair(lesson.composer), lesson.open_pair(lesson.polos))
    expect ayu.is_visible("No comments yet.") and ayu.count(css(".feedback form")) == 0
    made.type("Your comment", "Who takes the 6?")
    made.type("What it's about", "On beat 3")
    made.click("Comment")
    made.type("Your comment", "A steady start.")
    made.click("Comment")

    expected: List<Text> = ["Beat 3: Who takes the 6?", "A steady start."]
    expect becomes_true(2s, () => ayu.texts(css(".comment p")) == expected)
    expect beats_with(ayu, ".pinned") == "3" and ayu.count(css(".comment button")) == 0

    made.click("Delete “Who takes the 6?”")
    made.click("Delete")
    expect made.texts(css(".comment p")) == ["A steady start."]
  })
}

test "each hand-in keeps its own parts, result and comments" {
  play(() => {
    lesson = after_first_try()
    lesson.composer.send(Server.comments.add(lesson.pair_id, 0, "Nearly.", 2))
    lesson.send_back()
    lesson.agree_on("3.6.", ".5.5")
    lesson.hand_in()

    tab = lesson.open_pair(lesson.composer)
    expect tab.texts(css(".hand-in .badge")) == ["Passed", "Doesn't pass"]
    expect tab.texts(css(".hand-in h3, .comment p"))
      == ["Hand-in 2", "Hand-in 1", "Beat 3: Nearly."]
    expect lane(tab, :polos) == "3·6·" and beats_with(tab, ".pinned") == ""
    tab.click(css("[role=tab]", text: "Hand-in 1"))
    expect lane(tab, :polos) == "3···" and beats_with(tab, ".pinned") == "3"
    expect tab.is_visible("Not there yet") and not tab.is_visible("Send back for another try")

    tab.type("Your comment", "This was the gap.")
    tab.click("Comment")
    expect lesson.page().comments.map(it => it.hand_in) == [0, 0]
  })
}

test "a half-written comment is still there after a look at an earlier hand-in" {
  play(() => {
    lesson = after_first_try()
    lesson.send_back()
    lesson.agree_on("3.6.", ".5.5")
    lesson.hand_in()

    tab = lesson.open_pair(lesson.composer)
    tab.type("Your comment", "Better than last time, when")
    for label in ["Hand-in 1", "Hand-in 2"] { tab.click(css("[role=tab]", text: label)) }
    expect tab.value("Your comment") == "Better than last time, when"
  })
}

// What can happen on a pair's screen while its composer is writing a comment.
type Interruption = open_try(u8) | next_stage | strike | other_comment | close_and_reopen
type Interruptions = List<Interruption> where it.size <= 5

fn interrupt(lesson: Lesson, tab: BrowserTab, interruption: Interruption) {
  page = lesson.page()
  match interruption {
    :open_try(choice) => {
      labels = tab.texts(css("[role=tab]"))
      tab.click(css("[role=tab]", text: labels[Int(choice) % labels.size]))
    }
    :next_stage if page.is_locked => lesson.send_back()
    :next_stage => {
      lesson.agree_on("3.6.", ".5.5")
      lesson.hand_in()
    }
    :strike => if not page.is_locked { write_part(lesson.polos, lesson.pair_id, "7...") }
    :other_comment => lesson.composer.send(Server.comments.add(lesson.pair_id, 0, "Also.", none))
    :close_and_reopen => for is_closed in [true, false] {
      _ = lesson.composer.send(Server.exercises.set_closed(lesson.exercise_id, is_closed))
      wait(1s)
    }
  }

  wait(1s)
}

test "whatever happens meanwhile, a comment is sent as it was begun, on the same hand-in" (
  is_on_first: Bool,
  interruptions: Interruptions,
) {
  set_time_limit(2m)
  play(() => {
    lesson = after_first_try()
    lesson.send_back()
    tab = lesson.open_pair(lesson.composer)
    interrupt(lesson, tab, :next_stage)
    position = if is_on_first { 0 } else { 1 }
    interrupt(lesson, tab, :open_try(u8(position)))

    // The oldest hand-in is listed last.
    its_form: Text = ".hand-in:nth-last-child({position + 1}) form"
    tab.type(css("{its_form} textarea"), "Who takes the 6?")
    tab.type(css("{its_form} select"), "On beat 3")
    for interruption in interruptions { interrupt(lesson, tab, interruption) }

    tab.click(css("{its_form} button"))
    sent = lesson.page().comments.last() else panic("it was sent")
    expect (sent.hand_in, sent.beat, sent.text) == (position, 2, "Who takes the 6?")
  })
}

test "an earlier hand-in can be looked at, but not written on or approved" {
  play(() => {
    lesson = after_first_try()
    lesson.send_back()
    write_part(lesson.polos, lesson.pair_id, "..6.")
    tab = lesson.open_pair(lesson.polos)
    expect lane(tab, :polos) == "··6·" and tab.is_visible("Approve both parts")
    tab.click(css("[role=tab]", text: "Hand-in 1"))
    expect lane(tab, :polos) == "3···" and tab.count(css(".roll button")) == 0
    expect not tab.is_visible("Approve both parts")
    tab.click("Back to the latest")
    expect lane(tab, :polos) == "··6·"
  })
}

test "the same parts are judged by each exercise's own melody and limit, wherever they're shown" {
  play(() => {
    first = start_lesson("1212")
    Lesson { composer, polos, .. } = first
    (melody, limit, verdict) =
      each(("3565", 3, "Passed"), ("3565", 2, "Doesn't pass"), ("3562", 3, "Doesn't pass"))
    lesson = first.in_exercise(set_exercise(composer, melody, run_limit: limit))
    lesson.agree_on("35.5", "..6.")
    lesson.hand_in()
    expect polos.open_tab("/").texts(css("[aria-label='Handed in'] .stage")) == [verdict]

    // It keeps its verdict when the working copy has moved on.
    lesson.send_back()
    write_part(polos, lesson.pair_id, "1111")
    expect lesson.open_pair(polos).texts(css(".hand-in .badge")) == [verdict]
  })
}

// The pair's hand-in of the longest melody, with a comment.
fn after_long_try() -> Lesson {
  lesson = start_lesson("1234 567.".repeat(4))
  lesson.agree_on("12.4 5...".repeat(4), "..3. .67.".repeat(4))
  lesson.hand_in()
  lesson.composer.send(Server.comments.add(lesson.pair_id, 0, "Try it faster.", none))
  lesson
}

test "both students are told of a send-back beside the approvals, until they hand in again" {
  play(() => {
    lesson = after_long_try()
    tab = lesson.open_pair(each(copy lesson.polos, copy lesson.sangsih))
    notice = css(".sign-off .sent-back")
    expect tab.count(notice) == 0
    lesson.send_back()
    wait(2s)
    expect tab.texts(notice) == ["made sent this back. Read the comments"]
    write_part(lesson.polos, lesson.pair_id, "1...".repeat(8))
    for student in [copy lesson.polos, copy lesson.sangsih] {
      lesson.approve(student)
      wait(2s)
      expect tab.count(notice) == 1
    }

    lesson.hand_in()
    wait(2s)
    expect tab.count(notice) == 0
  })
}

test "a send-back links to the comments only while that hand-in has one" {
  play(() => {
    lesson = after_first_try()
    Lesson { composer, pair_id, .. } = lesson
    lesson.send_back()
    tab = lesson.open_pair(each(copy lesson.polos, copy lesson.sangsih))
    notice = css(".sign-off .sent-back")
    expect tab.texts(notice) == ["made sent this back."]
    composer.send(Server.comments.add(pair_id, 0, "Who takes the 6?", none))
    wait(2s)
    expect tab.texts(notice) == ["made sent this back. Read the comments"]

    // A comment on an earlier hand-in doesn't count.
    lesson.agree_on("3.6.", ".5..")
    lesson.hand_in()
    lesson.send_back()
    wait(2s)
    expect tab.texts(notice) == ["made sent this back."]
    composer.send(Server.comments.add(pair_id, 1, "And the last 5?", none))
    wait(2s)
    expect tab.is_visible("Read the comments")
    composer.send(Server.comments.delete(pair_id, lesson.page().comments[1].id))
    wait(2s)
    expect tab.texts(notice) == ["made sent this back."]
  })
}

test "a pair that has never handed in isn't told of a send-back" {
  play(() => {
    lesson = start_lesson()
    expect lesson.open_pair(lesson.polos).count(css(".sent-back")) == 0
  })
}

test "the link beside the approvals brings the comments into view, each time" {
  set_time_limit(2m)
  play(() => {
    lesson = after_long_try()
    lesson.send_back()
    tab = lesson.open_pair(lesson.sangsih)
    (width, height) = each((360, 640), (1200, 700))
    tab.resize(width, height)
    for _ in 0..2 {
      tab.click("Hear both")
      expect tab.bounding_box(css(".comment")).y > F64(height)
      tab.click("Read the comments")
      wait(1s)
      (header, comment) =
        (tab.bounding_box(css(".shell > header")), tab.bounding_box(css(".comment")))
      expect tab.bounding_box(css(".feedback h2")).y >= max(0.0, header.y + header.height)
      expect comment.y + comment.height <= F64(height)
    }
  })
}
