// Closing and reopening an exercise, and how what's collected is then shown.
import calls { Edit }
import test_tabs { BrowserTab, css }
import server/scenarios { becomes_true, kill, start, wait }
import ../../../share/keys { telu }
import ../../comments
import ../../exercises { Details }
import ../../lessons { agreed_lesson, Lesson, saved_details, start_lesson, write_part }
import ../../main { play }
import ../../pairing
import ../controls { lane }

with scenarios, test_tabs

const mark = "Collected at closing"

// What the composer has just been told, without each toast's button.
fn notices(tab: BrowserTab) -> List<Text> {
  tab.texts(css("[data-kind]")).map(it => it.replace(" ×", ""))
}

// Each hand-in's heading, verdict and any mark, newest first.
fn headings(tab: BrowserTab) -> List<Text> { tab.texts(css(".hand-in > .row > :not(.end)")) }

test "closing an exercise stops its pairs, and reopening lets them go on" {
  play(() => {
    lesson = start_lesson("3565")
    lesson.agree_on("3...", ".5.5")  // With a gap, so it isn't collected.
    (made, ayu) = (lesson.open_exercise(), lesson.open_pair(lesson.polos))
    made.click("Close exercise")
    expect becomes_true(2s, () => ayu.has_text(css(".sign-off"), "was closed"))
    expect ayu.count(css(".roll button, .sign-off button")) == 0
    expect made.texts(css(".stage")) == ["Unfinished"] and not made.is_visible("Add pair")
    for person in [copy lesson.composer, copy lesson.sangsih] {
      expect person.open_tab("/").texts(css("[aria-label=Closed] h3")) == ["Norot"]
    }

    made.click("Reopen exercise")
    expect becomes_true(2s, () => ayu.is_enabled("Hand in")) and made.is_visible("Add pair")
  })
}

test "the server refuses what a closed exercise's screens no longer offer" {
  play(() => {
    lesson = start_lesson("3565")
    Lesson { composer, polos, polos_id, sangsih_id, exercise_id, pair_id, .. } = lesson
    finished = lesson.with_polos("citra")
    for pair in [copy lesson, copy finished] { pair.agree_on("3...", ".5.5") }
    finished.hand_in()
    expect lesson.close() == 0

    // Renaming it doesn't reopen it.
    details = saved_details(composer, exercise_id)
    renaming = Edit.of(details, Details { ..details, title: "Last term" })
    _ = composer.send(Server.exercises.update(exercise_id, renaming))

    closed = "This exercise has been closed."
    expect write_part(polos, pair_id, "....") fails e and e.message == closed
    expect lesson.approve(polos) fails e and e.message == closed
    expect lesson.hand_in() fails e and e.message == closed
    expect finished.send_back() fails e and e.message == closed
    expect composer.send(Server.pairing.add(exercise_id, sangsih_id, polos_id)) fails e
      and e.kind is :invalid
    composer.send(Server.comments.add(finished.pair_id, 0, "Well played.", none))
  })
}

test "closing collects a finished pair, which all three see, even after a restart" {
  set_time_limit(2m)
  play(() => {
    lesson = agreed_lesson()
    made = lesson.open_exercise()
    made.click("Close exercise")
    expect notices(made) == ["Collected 1 hand-in."] and made.texts(css(".stage")) == ["Passed"]
    made.click("Open ayu and budi")
    made.type("Your comment", "Well played.")
    made.click("Comment")
    if each(false, true) {
      kill()
      start([])
    }

    expect lesson.open_exercise().texts(css(".stage")) == ["Passed"]
    for student in [copy lesson.polos, copy lesson.sangsih] {
      expect student.open_tab("/").texts(css("[aria-label='Handed in'] .stage")) == ["Passed"]
    }

    for person in [copy lesson.composer, copy lesson.polos, copy lesson.sangsih] {
      tab = lesson.open_pair(person)
      expect headings(tab) == ["Hand-in 1", "Passed", mark]
      expect lane(tab, :polos) == "3·6·5·5·" and lane(tab, :sangsih) == "·5·3·6·3"
      expect tab.texts(css(".comment p")) == ["Well played."]
    }
  })
}

test "of five pairs, closing collects the two that have finished and not handed in" {
  set_time_limit(2m)
  play(() => {
    lesson = agreed_lesson()
    lesson.with_polos("citra").agree_on_strict_turns()
    _ = lesson.with_polos("dewi")
    half = lesson.with_polos("eka")
    write_part(half.polos, half.pair_id, "3.6. ....")
    prompt = lesson.with_polos("gede")
    prompt.agree_on_strict_turns()
    prompt.hand_in()

    made = lesson.open_exercise()
    made.click("Close exercise")
    expect notices(made) == ["Collected 2 hand-ins."]
    expect made.texts(css(".stats dd")) == ["2", "3", "0", "3"]
    expect made.texts(css(".stage")) == ["Passed", "Passed", "Unfinished", "Unfinished", "Passed"]
    expect headings(prompt.open_pair(prompt.polos)) == ["Hand-in 1", "Passed"]
  })
}

test "approved parts that are off their keys aren't collected, and are ready again on reopening" {
  play(() => {
    lesson = agreed_lesson(telu(:either))
    before = lesson.page()
    made = lesson.open_exercise()
    made.click("Close exercise")
    expect notices(made) == ["Nothing was collected."]
    expect made.texts(css(".stage")) == ["Unfinished"]
    made.click("Reopen exercise")
    expect made.texts(css(".stage")) == ["Ready to hand in"] and lesson.page() == before
  })
}

test "a second try that's collected takes the next number, and the first stays unmarked" {
  play(() => {
    lesson = start_lesson("3563 5653")
    lesson.agree_on("3.6. 5.5.", ".5.3 .6..")
    lesson.hand_in()
    lesson.send_back()
    lesson.agree_on_strict_turns()
    expect lesson.close() == 1
    tab = lesson.open_pair(lesson.polos)
    expect headings(tab) == ["Hand-in 2", "Passed", mark, "Hand-in 1", "Doesn't pass"]
    expect tab.count(css(".sent-back")) == 0
    tab.resize(360, 740)
    expect not tab.overflows_horizontally(css("html"))
  })
}

// The tab hears of nothing that happens meanwhile, and then its "Close exercise" is pressed.
fn close_from_stale_tab(lesson: Lesson, meanwhile: fn()) -> BrowserTab {
  tab = lesson.open_exercise()
  tab.set_network(:offline)
  meanwhile()
  tab.click("Close exercise")
  tab.set_network(:ok)
  wait(3s)
  tab
}

test "closing again collects nothing, and the mark outlasts a send-back" {
  set_time_limit(2m)
  play(() => {
    lesson = agreed_lesson()
    made = close_from_stale_tab(lesson, () => { expect lesson.close() == 1 })
    expect notices(made) == ["Nothing was collected."]
    wait(1m)
    made.click("Reopen exercise")
    expect notices(made) == [] and made.texts(css(".stage")) == ["Passed"]
    made.click("Close exercise")
    expect notices(made) == ["Nothing was collected."] and made.texts(css(".stage")) == ["Passed"]
    expect lesson.page().hand_ins.size == 1

    made.click("Reopen exercise")
    made.click("Open ayu and budi")
    made.click("Send back for another try")
    for student in [copy lesson.polos, copy lesson.sangsih] { lesson.approve(student) }
    lesson.hand_in()
    wait(2s)
    expect headings(made) == ["Hand-in 2", "Passed", "Hand-in 1", "Passed", mark]
  })
}

test "closing goes by what's saved, and not by what the composer's screen showed" {
  play(() => {
    finishing = start_lesson("3563 5653")
    spoiling = finishing.with_polos("citra")
    spoiling.agree_on_strict_turns()
    made = close_from_stale_tab(finishing, () => {
      finishing.agree_on_strict_turns()
      spoiling.agree_on("3.6. 5.5.", ".5.3 .6..")
    })

    expect notices(made) == ["Collected 1 hand-in."]
    expect made.texts(css(".stage")) == ["Passed", "Unfinished"]
  })
}

test "if the reply is lost, the composer is still told what that press collected" {
  play(() => {
    lesson = agreed_lesson()
    made = lesson.open_exercise()
    made.set_network(:lost_reply(1))
    made.click("Close exercise")
    wait(3s)
    expect notices(made) == ["Collected 1 hand-in."] and lesson.page().hand_ins.size == 1
  })
}
