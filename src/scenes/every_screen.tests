// What has to hold on every screen.
import calls { Edit }
import test_tabs { css }
import server/scenarios
import ../../share/stage { Stage }
import ../account
import ../comments
import ../exercises { Details }
import ../lessons { Lesson, saved_details, set_exercise, start_lesson }
import ../main { play }
import ../overview
import ../people

with scenarios, test_tabs

// The longest melody, with a hand-in that was commented on and sent back.
fn busy_lesson() -> Lesson {
  lesson = start_lesson("1234 567.".repeat(4))
  lesson.agree_on("12.4 5.77".repeat(4), "..3. .1..".repeat(4))
  lesson.hand_in()
  lesson.composer.send(Server.comments.add(lesson.pair_id, 0, "x".repeat(200), 31))
  lesson.send_back()
  lesson
}

test "the screens fit a phone" {
  set_time_limit(2m)
  play(() => {
    lesson = busy_lesson()
    (exercise, pair) = ("/exercises/{lesson.exercise_id}", "/pairs/{lesson.pair_id}")
    (made, ayu) = (lesson.composer.open_tab("/"), lesson.polos.open_tab("/"))
    for (tab, address) in [
      (made, "/"),
      (made, "/new-exercise"),
      (made, "/people"),
      (made, "{exercise}/edit"),
      (made, exercise),
      (made, copy pair),
      (ayu, "/"),
      (ayu, pair),
    ] {
      tab.resize(360, 740)
      tab.visit(address)
      expect not tab.overflows_horizontally(css("html"))
    }
  })
}

test "a partner's long name stays inside its card" {
  play(() => {
    lesson = start_lesson()
    _ = lesson.polos.send(Server.account.rename(Edit.of("ayu", "niluhputuayusriwahyunidewi2009")))
    tab = lesson.sangsih.open_tab("/")
    tab.resize(360, 740)
    expect not tab.overflows_horizontally(css(".cards li"))
  })
}

// Makes each text that people write as long as it can be, with no space to break it at.
fn fill_every_text(lesson: Lesson) {
  Lesson { composer, polos, sangsih, exercise_id, pair_id, .. } = lesson
  for person in [composer, polos, sangsih] {
    name = person.send(Server.account.my_name())
    _ = person.send(Server.account.rename(Edit.of(name, "W".repeat(100))))
  }

  details = saved_details(composer, exercise_id)
  longest = Details { ..details, title: "W".repeat(80), advice: "W".repeat(1_000) }
  _ = composer.send(Server.exercises.update(exercise_id, Edit.of(details, longest)))
  composer.send(Server.comments.add(pair_id, 0, "W".repeat(2_000), none))
}

test "nothing that people write spills off a screen" {
  set_time_limit(5m)
  play(() => {
    lesson = busy_lesson()
    fill_every_text(lesson)

    // Each stage puts people's names in sentences of its own.
    stage = each(Stage.sent_back, :half_approved, :not_passed)
    if stage is not :sent_back { lesson.approve(lesson.polos) }
    if stage is :not_passed {
      lesson.approve(lesson.sangsih)
      lesson.hand_in()
    }

    (exercise, pair) = ("/exercises/{lesson.exercise_id}", "/pairs/{lesson.pair_id}")
    (made, ayu) = (lesson.composer.open_tab("/"), lesson.polos.open_tab("/"))
    width = each(360, 1200)
    var too_wide = List<Text>()
    for (tab, address) in [
      (made, "/"),
      (made, "/people"),
      (made, exercise),
      (made, copy pair),
      (ayu, "/"),
      (ayu, pair),
    ] {
      tab.resize(width, 740)
      tab.visit(address)
      if tab.overflows_horizontally(css("html")) { too_wide.push(address) }
    }

    expect too_wide == []
  })
}

test "nothing that a student or the composer presses on a pair's screen breaks it" {
  set_time_limit(2m)
  play(() => {
    lesson = busy_lesson()
    lesson.open_pair(each(copy lesson.polos, copy lesson.composer)).run_random_steps(60)
  })
}

// The id of everything that a composer can delete.
fn everything(lesson: Lesson) -> List<Text> {
  composer = lesson.composer
  ids = composer.send(Server.people.list()).map(it => it.id)
    + composer.send(Server.overview.home()).exercises.map(it => it.id)
    + composer.send(Server.overview.exercise(lesson.exercise_id)).pairs.map(it => it.id)
    + lesson.page().comments.map(it => it.id)
  ids.sorted()
}

test "no button on a composer's screens deletes anything until they've said yes" {
  set_time_limit(3m)
  play(() => {
    lesson = start_lesson("3565")
    lesson.agree_on("3.6.", ".5.5")
    lesson.hand_in()
    lesson.composer.send(Server.comments.add(lesson.pair_id, 0, "Thank you.", none))
    lesson.composer.send(Server.people.invite("dewi", "dewi@example.com", :student))
    _ = lesson.with_polos("citra")
    unused_id = set_exercise(lesson.composer, "1212")
    before = everything(lesson)

    address = each(
      Text("/people"),
      "/exercises/{lesson.exercise_id}",
      "/exercises/{unused_id}/edit",
      "/pairs/{lesson.pair_id}",
    )

    // Tab finds the buttons, so one that's added later is pressed too.
    tab = lesson.composer.open_tab(address)
    var stops = 0, questions = 0
    loop {
      tab.focus("Sign out")
      for _ in 0..=stops { tab.press("tab") }
      if tab.count(css("main :focus")) == 0 { break }
      stops += 1
      if tab.count(css("button:focus")) == 0 { continue }

      tab.press("enter")
      if tab.count(css("dialog")) > 0 {
        questions += 1
        tab.press("escape")
      }

      expect everything(lesson) == before
      tab.visit(address)
    }

    expect questions == 1
  })
}
