import tasks
import server/scenarios { anonymous }
import ../share/score { line }
import ./account { joined }
import ./lessons { Lesson, start_lesson, write_part }
import ./main { play }
import ./people { invited }
import ./pairs

test "each student's strikes go in their own part, and all three can see them" with scenarios {
  play(() => {
    Lesson { composer, polos, sangsih, pair_id, .. } = start_lesson("3565")
    polos.send(Server.parts.set_beat(pair_id, 0, 3))
    sangsih.send(Server.parts.set_beat(pair_id, 3, 5))
    for person in [composer, polos, sangsih] {
      shown = person.send(Server.pairs.get(pair_id)).score
      expect shown.polos == line("3...") and shown.sangsih == line("...5")
    }
  })
}

test "each change makes a version, and writing the same note again doesn't" with scenarios {
  play(() => {
    Lesson { polos, pair_id, .. } = start_lesson()
    notes: List<Note?> = [3, 3, none]
    for note in notes { polos.send(Server.parts.set_beat(pair_id, 0, note)) }
    page = polos.send(Server.pairs.get(pair_id))
    expect page.versions.polos == 2 and page.versions.sangsih == 0
  })
}

test "a part can't be made longer or shorter than the melody" with scenarios {
  play(() => {
    Lesson { polos, pair_id, .. } = start_lesson("3565")
    for beat in [-1, 4] {
      expect polos.send(Server.parts.set_beat(pair_id, beat, 3)) fails e and e.kind is :invalid
    }

    for notes in ["3.6", "3.6.3"] {
      expect write_part(polos, pair_id, notes) fails e and e.kind is :invalid
    }
  })
}

test "clearing a part from a screen that's out of date leaves it alone" with scenarios {
  play(() => {
    Lesson { polos, pair_id, .. } = start_lesson("3565")
    write_part(polos, pair_id, "3.6.")
    expect polos.send(Server.parts.replace(pair_id, Seen.of(line("3...")), line("...."))) fails e
      and e.message.contains("Your part has changed")
  })
}

test "the composer can't write a part, and outsiders can't even look" with scenarios {
  play(() => {
    Lesson { composer, pair_id, .. } = start_lesson()
    striking = Server.parts.set_beat(pair_id, 0, 3)
    expect composer.send(striking) fails e and e.kind is :forbidden
    expect anonymous().send(striking) fails e and e.kind is :signed_out
    for outsider in [joined("citra"), invited("ketut", :admin).0] {
      expect outsider.send(striking) fails e and e.kind is :not_found
      expect outsider.send(Server.pairs.get(pair_id)) fails e and e.kind is :not_found
    }
  })
}

test "strikes that two students make at once are all kept" with scenarios {
  play(() => {
    Lesson { polos, sangsih, pair_id, .. } = start_lesson("3565")
    simulate(only: [], () => {
      _ = tasks.map_index(4, beat => {
        student = if beat % 2 == 0 { polos } else { sangsih }
        student.post_call(Server.parts.set_beat(pair_id, beat, Note.of(beat + 1)))
      })

      saved = polos.send(Server.pairs.get(pair_id)).score
      expect saved.polos == line("1.3.") and saved.sangsih == line(".2.4")
    })
  })
}
