// Deleting or disabling an invited student, and what becomes of their pairs.
import test_tabs { css }
import server/scenarios { TestClient, anonymous, checkpoint }
import ../account { mailed_code, signed_in }
import ../lessons { Lesson, start_lesson }
import ../main { play }
import ../pairing
import ../pairs
import ../people { enroll, id_of, invited }
import ../reset

with scenarios, test_tabs

fn still_invited(composer: TestClient) -> List<Text> {
  composer.send(Server.people.list()).filter(it => it.is_invited).map(it => it.name).sorted()
}

test "deleting an invited student asks first, in the same words whether or not they're paired" {
  play(() => {
    lesson = start_lesson()
    Lesson { composer, polos, polos_id, .. } = lesson
    since = checkpoint()
    for name in ["dewi", "citra"] {
      composer.send(Server.people.invite(name, "{name}@example.com", :student))
    }

    link = mailed_code("dewi", since)
    dewi_id = id_of(composer, "dewi@example.com")
    pair_id = composer.send(Server.pairing.add(lesson.exercise_id, polos_id, dewi_id))

    tab = invited("ketut", :composer).0.open_tab("/people")
    for name in ["dewi", "citra"] {
      tab.click("Delete {name}@example.com")
      expect tab.texts(css("dialog :is(h2, p)")) == [
        "Delete {name}@example.com?",
        "Any pair that they're in, for any composer, can then never hand in, even if they're invited again. \"Disable\" can be undone.",
      ]
      if each(true, false) { tab.click("Cancel") } else { tab.press("escape") }
    }

    expect still_invited(composer) == ["citra", "dewi"]
    expect polos.send(Server.pairs.get(pair_id)).sangsih.name == "dewi"

    tab.click("Delete citra@example.com")
    tab.click(css("dialog button", text: "Delete"))
    expect still_invited(composer) == ["dewi"] and not tab.has_text(css("main"), "citra")

    anonymous().send(Server.reset.set_password(link, "a-password"))
    expect signed_in("dewi").send(Server.pairs.get(pair_id)).seat == :player(:sangsih)
  })
}

test "an invited student who is disabled and enabled is still in their pair, with a new link" {
  play(() => {
    Lesson { composer, polos_id, exercise_id, .. } = start_lesson()
    invitation = Server.people.invite("dewi", "dewi@example.com", :student)
    composer.send(invitation)
    dewi_id = id_of(composer, "dewi@example.com")
    pair_id = composer.send(Server.pairing.add(exercise_id, polos_id, dewi_id))
    tab = composer.open_tab("/people")
    for verb in ["Disable", "Enable"] { tab.click("{verb} dewi@example.com") }

    since = checkpoint()
    composer.send(invitation)
    anonymous().send(Server.reset.set_password(mailed_code("dewi", since), "a-password"))
    expect signed_in("dewi").send(Server.pairs.get(pair_id)).seat == :player(:sangsih)
  })
}

test "a pair still makes sense after one student's invitation is withdrawn" {
  play(() => {
    Lesson { composer: made, polos: ayu, polos_id: ayu_id, exercise_id, .. } = start_lesson()
    citra_id = enroll(made, "Citra", "citra@example.com")
    _ = made.send(Server.pairing.add(exercise_id, ayu_id, citra_id))
    made.send(Server.people.withdraw(citra_id))
    expect ayu.open_tab("/").is_visible("You play polos, with A former student.")
  })
}
