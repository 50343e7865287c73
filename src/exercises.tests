import test_tabs { css }
import server/scenarios { TestClient }
import ../share/keys { keys_of, telu }
import ./account { joined }
import ./lessons { Lesson, saved_details, set_exercise, start_lesson }
import ./main { play }
import ./overview
import ./pairing
import ./people { invited }

test "a composer sees their own exercises, newest first" with scenarios, test_tabs {
  play(() => {
    ((made, _), (ketut, _)) = (invited("made", :composer), invited("ketut", :composer))
    _ = set_exercise(made, "3565", title: "First")
    _ = set_exercise(ketut, "1212", title: "Not Made's")
    _ = set_exercise(made, "6.53 2", title: "Second")
    expect made.open_tab("/").texts(css("main h3")) == ["Second", "First"]
  })
}

test "a student can't set an exercise" with scenarios {
  play(() => {
    expect set_exercise(joined("ayu"), "3565") fails e and e.kind is :forbidden
  })
}

test "an exercise that no pair could pass is refused" with scenarios {
  play(() => {
    (made, _) = invited("made", :composer)
    expect set_exercise(made, "35653", run_limit: 1) fails e and e.message.contains("No pair could")
    _ = set_exercise(made, "35.53", run_limit: 1)
  })
}

fn change_to(composer: TestClient, id: Str, details: Details) {
  _ = composer.send(Server.exercises.update(id, Edit.of(saved_details(composer, id), details)))
}

test "the server says why no pair could pass, for a new exercise or a change" with scenarios {
  play(() => {
    (made, _) = invited("made", :composer)
    id = set_exercise(made, "3356 53..", keys: telu(:either))
    no_limit = "With these keys, no limit up to 8 would work."
    for (melody, keys, why) in [
      ("3356 533.", telu(:either), "The smallest limit that would work is 3."),
      ("3366 5633", telu(:either), "The smallest limit that would work is 4."),
      ("3565 3212", telu(:either), "Beat 6 has a 2, which is on neither part's keys."),
      ("3535", keys_of("35", "6"), no_limit),
      ("3565", Keys { ..unrestricted, sharing: :both }, no_limit),
    ] {
      details = Details { title: "Telu", melody, run_limit: 2, keys }
      reason: Text = "No pair could pass this. {why}"
      expect made.send(Server.exercises.add(details)) fails e and e.message == reason
      expect change_to(made, id, details) fails e and e.message == reason
    }

    expect made.send(Server.overview.home()).exercises.size == 1
  })
}

test "a part with no keys is refused, even if the other could play alone" with scenarios {
  play(() => {
    (made, _) = invited("made", :composer)
    for (sangsih, status) in [("[]", 400), ("[8]", 400), ("[6]", 200)] {
      keys: Text = `{"polos": [3, 5], "sharing": "either", "sangsih": ` + sangsih + "}"
      body =
        `{"details": {"title": "Solo", "advice": "", "melody": "35..", "run_limit": 2, "keys": `
          + keys
          + "}}"
      sender = made.with_header("Idempotency-Key", "keys-{sangsih}")
      expect sender.post("/_calls/exercises/add", body).status() == status
    }
  })
}

test "the keys are fixed while there's a pair, and the title isn't" with scenarios {
  play(() => {
    Lesson { composer, exercise_id, pair_id, .. } =
      start_lesson("3563 5635 6536 5365", run_limit: 3, keys: telu(:both))
    first = saved_details(composer, exercise_id)
    keys = each(keys_of("135", "56", :both), keys_of("35", "567", :both), telu(:either))
    expect change_to(composer, exercise_id, Details { ..first, keys }) fails e
      and e.message.contains("can't change now")

    // The same keys, ticked in another order, aren't a change.
    change_to(composer, exercise_id, Details {
      ..first,
      title: "Telu",
      keys: keys_of("535", "65", :both),
    })

    expect saved_details(composer, exercise_id) == Details { ..first, title: "Telu" }

    composer.send(Server.pairing.remove(pair_id, Seen.of(:not_started)))
    change_to(composer, exercise_id, Details { ..first, keys })
    expect saved_details(composer, exercise_id).keys == keys
  })
}
