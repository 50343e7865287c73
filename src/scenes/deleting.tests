// What a composer is asked before something goes for good.
import test_tabs { css }
import server/scenarios { TestClient, anonymous, checkpoint }
import ../account { mailed_code, signed_in }
import ../lessons { Lesson, start_lesson }
import ../main { play }
import ../pairing
import ../pairs
import ../people { id_of, invited }
import ../reset

with scenarios, test_tabs

fn still_invited(composer: TestClient) -> List<Text> {
  composer.send(Server.people.list()).filter(it => it.is_invited).map(it => it.name).sorted()
}

test "deleting an invited student asks first, in the same words whether or not they're paired" {
  play(() => {
    lesson = start_lesson()
    Lesson { made, ayu, ayu_id, .. } = lesson
    since = checkpoint()
    for name in ["dewi", "citra"] {
      made.send(Server.people.invite(name, "{name}@example.com", :student))
    }

    link = mailed_code("dewi", since)
    pair_id = made.send(Server.pairing.add(lesson.exercise_id, ayu_id, id_of(made, "dewi")))

    tab = invited("ketut", :composer).0.open_tab("/people")
    for name in ["dewi", "citra"] {
      tab.click("Delete {name}@example.com")
      expect tab.texts(css("dialog :is(h2, p)")) == [
        "Delete {name}@example.com?",
        "Any pair that they're in, for any composer, can then never hand in, even if they're invited again. \"Disable\" can be undone.",
      ]
      if each(true, false) { tab.click("Cancel") } else { tab.press("escape") }
    }

    expect still_invited(made) == ["citra", "dewi"]
    expect ayu.send(Server.pairs.get(pair_id)).sangsih.name == "dewi"

    tab.click("Delete citra@example.com")
    tab.click(css("dialog button", text: "Delete"))
    expect still_invited(made) == ["dewi"] and not tab.has_text(css("main"), "citra")

    anonymous().send(Server.reset.set_password(link, "a-password"))
    expect signed_in("dewi").send(Server.pairs.get(pair_id)).seat == :player(:sangsih)
  })
}

test "an invited student who is disabled and enabled is still in their pair, with a new link" {
  play(() => {
    Lesson { made, ayu_id, exercise_id, .. } = start_lesson()
    invitation = Server.people.invite("dewi", "dewi@example.com", :student)
    made.send(invitation)
    pair_id = made.send(Server.pairing.add(exercise_id, ayu_id, id_of(made, "dewi")))
    tab = made.open_tab("/people")
    for verb in ["Disable", "Enable"] { tab.click("{verb} dewi@example.com") }

    since = checkpoint()
    made.send(invitation)
    anonymous().send(Server.reset.set_password(mailed_code("dewi", since), "a-password"))
    expect signed_in("dewi").send(Server.pairs.get(pair_id)).seat == :player(:sangsih)
  })
}
