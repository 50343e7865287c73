import server/scenarios
import ./lessons { Lesson, start_lesson }
import ./main { play }
import ./people { invited }
import ./pairs

test "the composer comments once there's a hand-in, and both students can read it" with scenarios {
  play(() => {
    lesson = start_lesson("3565")
    Lesson { composer, polos, sangsih, pair_id, .. } = lesson
    commenting = Server.comments.add(pair_id, 0, "Lovely.", 3)
    expect composer.send(commenting) fails e and e.message.contains("once the pair has handed in")
    lesson.agree_on("3.6.", ".5.5")
    lesson.hand_in()
    composer.send(commenting)
    for student in [polos, sangsih] {
      [comment] = student.send(Server.pairs.get(pair_id)).comments else panic("there's one")
      expect comment.text == "Lovely." and comment.beat == 3
    }

    expect composer.send(Server.comments.add(pair_id, 0, "Where?", 4)) fails e and e.field == "beat"
    expect composer.send(Server.comments.add(pair_id, 1, "Which?", none)) fails e
      and e.kind is :invalid
  })
}

test "nobody else writes or deletes a comment, even a player who is now a composer" with scenarios {
  play(() => {
    lesson = start_lesson("3565")
    Lesson { composer, polos, sangsih, sangsih_id, pair_id, .. } = lesson
    lesson.agree_on("3.6.", ".5.5")
    lesson.hand_in()
    composer.send(Server.comments.add(pair_id, 0, "Slower.", none))
    (admin, _) = invited("ketut", :admin)
    admin.send(Server.people.set_role(sangsih_id, :composer))

    deleting = Server.comments.delete(pair_id, lesson.page().comments[0].id)
    for (person, kind) in [
      (polos, calls.CallErrorKind.forbidden),
      (sangsih, calls.CallErrorKind.forbidden),
      (admin, calls.CallErrorKind.not_found),
    ] {
      expect person.send(Server.comments.add(pair_id, 0, "Perfect!", none)) fails e
        and e.kind == kind
      expect person.send(deleting) fails e and e.kind == kind
    }

    composer.send(deleting)
    expect lesson.page().comments.is_empty()
  })
}
