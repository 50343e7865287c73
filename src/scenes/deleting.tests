// What a composer is asked before something goes for good.
import test_tabs { css }
import server/scenarios { TestClient, anonymous, checkpoint }
import ../account { mailed_code, signed_in }
import ../comments
import ../lessons { Lesson, set_exercise, start_lesson }
import ../main { play }
import ../overview
import ../pairing
import ../pairs
import ../people { id_of, invited }
import ../reset

with scenarios, test_tabs

fn still_invited(composer: TestClient) -> List<Text> {
  composer.send(Server.people.list()).filter(it => it.is_invited).map(it => it.name).sorted()
}

test "deleting an invited student asks first, in the same words whether or not they're paired" {
  play(() => {
    lesson = start_lesson()
    Lesson { composer, polos, polos_id, .. } = lesson
    since = checkpoint()
    for name in ["dewi", "citra"] {
      composer.send(Server.people.invite(name, "{name}@example.com", :student))
    }

    link = mailed_code("dewi", since)
    dewi_id = id_of(composer, "dewi@example.com")
    pair_id = composer.send(Server.pairing.add(lesson.exercise_id, polos_id, dewi_id))

    tab = invited("ketut", :composer).0.open_tab("/people")
    for name in ["dewi", "citra"] {
      tab.click("Delete {name}@example.com")
      expect tab.texts(css("dialog :is(h2, p)")) == [
        "Delete {name}@example.com?",
        "Any pair that they're in, for any composer, can then never hand in, even if they're invited again. \"Disable\" can be undone.",
      ]
      if each(true, false) { tab.click("Cancel") } else { tab.press("escape") }
    }

    expect still_invited(composer) == ["citra", "dewi"]
    expect polos.send(Server.pairs.get(pair_id)).sangsih.name == "dewi"

    tab.click("Delete citra@example.com")
    tab.click(css("dialog button", text: "Delete"))
    expect still_invited(composer) == ["dewi"] and not tab.has_text(css("main"), "citra")

    anonymous().send(Server.reset.set_password(link, "a-password"))
    expect signed_in("dewi").send(Server.pairs.get(pair_id)).seat == :player(:sangsih)
  })
}

test "an invited student who is disabled and enabled is still in their pair, with a new link" {
  play(() => {
    Lesson { composer, polos_id, exercise_id, .. } = start_lesson()
    invitation = Server.people.invite("dewi", "dewi@example.com", :student)
    composer.send(invitation)
    dewi_id = id_of(composer, "dewi@example.com")
    pair_id = composer.send(Server.pairing.add(exercise_id, polos_id, dewi_id))
    tab = composer.open_tab("/people")
    for verb in ["Disable", "Enable"] { tab.click("{verb} dewi@example.com") }

    since = checkpoint()
    composer.send(invitation)
    anonymous().send(Server.reset.set_password(mailed_code("dewi", since), "a-password"))
    expect signed_in("dewi").send(Server.pairs.get(pair_id)).seat == :player(:sangsih)
  })
}

// The id of everything that a composer can delete.
fn everything(lesson: Lesson) -> List<Text> {
  composer = lesson.composer
  ids = composer.send(Server.people.list()).map(it => it.id)
    + composer.send(Server.overview.home()).exercises.map(it => it.id)
    + composer.send(Server.overview.exercise(lesson.exercise_id)).pairs.map(it => it.id)
    + lesson.page().comments.map(it => it.id)
  ids.sorted()
}

test "no button on a composer's screens deletes anything until they've said yes" {
  set_time_limit(3m)
  play(() => {
    lesson = start_lesson("3565")
    lesson.agree_on("3.6.", ".5.5")
    lesson.hand_in()
    lesson.composer.send(Server.comments.add(lesson.pair_id, 0, "Thank you.", none))
    lesson.composer.send(Server.people.invite("dewi", "dewi@example.com", :student))
    _ = lesson.with_polos("citra")
    unused_id = set_exercise(lesson.composer, "1212")
    before = everything(lesson)

    address = each(
      Text("/people"),
      "/exercises/{lesson.exercise_id}",
      "/exercises/{unused_id}/edit",
      "/pairs/{lesson.pair_id}",
    )

    // Tab finds the buttons, so one that's added later is pressed too.
    tab = lesson.composer.open_tab(address)
    var stops = 0, questions = 0
    loop {
      tab.focus("Sign out")
      for _ in 0..=stops { tab.press("tab") }
      if tab.count(css("main :focus")) == 0 { break }
      stops += 1
      if tab.count(css("button:focus")) == 0 { continue }

      tab.press("enter")
      if tab.count(css("dialog")) > 0 {
        questions += 1
        tab.press("escape")
      }

      expect everything(lesson) == before
      tab.visit(address)
    }

    expect questions == 1
  })
}
