import calls { Edit, Seen }
import tasks
import server/scenarios
import ../share/keys { telu }
import ./exercises { Details }
import ./lessons { Lesson, saved_details, set_exercise, start_lesson }
import ./main { play }
import ./people { invited }
import ./overview
import ./pairs

test "a pair is two different, current students, and isn't made twice" with scenarios {
  play(() => {
    Lesson { composer, polos_id, sangsih_id, exercise_id, .. } = start_lesson()
    ((_, ketut_id), (_, leaver_id)) = (invited("ketut", :composer), invited("leaver"))
    composer.send(Server.people.set_disabled(leaver_id, true))
    expect composer.send(Server.pairing.students()).map(it => it.name).sorted() == ["ayu", "budi"]

    expect composer.send(Server.pairing.add(exercise_id, polos_id, polos_id)) fails e
      and e.message == "A pair needs two different students."
    for id in [ketut_id, leaver_id, "nobody"] {
      expect composer.send(Server.pairing.add(exercise_id, polos_id, id)) fails e
        and e.message == "Only current students can be paired."
    }

    expect composer.send(Server.pairing.add(exercise_id, polos_id, sangsih_id)) fails e
      and e.message.contains("already have those parts")
    _ = composer.send(Server.pairing.add(exercise_id, sangsih_id, polos_id))
  })
}

test "another composer can't see or change an exercise, or its pairs" with scenarios {
  play(() => {
    Lesson { composer, polos_id, sangsih_id, exercise_id, pair_id, .. } = start_lesson()
    (ketut, _) = invited("ketut", :admin)
    setting = composer.send(Server.exercises.setting(exercise_id))
    renaming = Edit.of(setting.details, Details { ..setting.details, title: "Mine" })
    expect ketut.send(Server.exercises.setting(exercise_id)) fails e and e.kind is :not_found
    expect ketut.send(Server.exercises.update(exercise_id, renaming)) fails e
      and e.kind is :not_found
    expect ketut.send(Server.exercises.delete(Seen.of(setting))) fails e and e.kind is :not_found
    expect ketut.send(Server.pairing.add(exercise_id, sangsih_id, polos_id)) fails e
      and e.kind is :not_found
    reusing = Server.pairing.reuse(set_exercise(ketut, "1212"), exercise_id, false)
    expect ketut.send(reusing) fails e and e.kind is :not_found
    expect ketut.send(Server.overview.exercise(exercise_id)) fails e and e.kind is :not_found
    expect ketut.send(Server.exercises.set_closed(exercise_id, true)) fails e
      and e.kind is :not_found
    expect ketut.send(Server.pairing.remove(pair_id, Seen.of(:not_started))) fails e
      and e.kind is :not_found
  })
}

test "while an exercise has a pair, only its words can change" with scenarios {
  play(() => {
    Lesson { composer, exercise_id, pair_id, .. } = start_lesson()
    first = saved_details(composer, exercise_id)
    renamed = Details { ..first, title: "Telu" }
    _ = composer.send(Server.exercises.update(exercise_id, Edit.of(first, renamed)))

    changed = each(Details { ..renamed, melody: "1212" }, Details { ..renamed, run_limit: 3 })
    changing = Server.exercises.update(exercise_id, Edit.of(renamed, changed))
    expect composer.send(changing) fails e and e.message.contains("Pairs are working on this")
    seen = Seen.of(composer.send(Server.exercises.setting(exercise_id)))
    expect composer.send(Server.exercises.delete(seen)) fails e and e.message.contains("has pairs")

    composer.send(Server.pairing.remove(pair_id, Seen.of(:not_started)))
    expect composer.send(changing) == changed
    composer.send(
      Server.exercises.delete(Seen.of(composer.send(Server.exercises.setting(exercise_id))))
    )
    expect composer.send(Server.overview.home()).exercises.is_empty()
  })
}

test "if a pair is added while the keys are changed, it's only ever judged by one set of them"
    with scenarios {
  play(() => {
    Lesson { composer, polos, polos_id, sangsih_id, .. } = start_lesson()
    id = set_exercise(composer, "3565")
    first = saved_details(composer, id)
    changing = Server.exercises.update(id, Edit.of(first, Details { ..first, keys: telu(:either) }))
    simulate(only: [], () => {
      seen = tasks.map_index(2, i => {
        if i == 0 {
          _ = composer.post_call(changing)
          return none
        }

        pair_id = composer.send(Server.pairing.add(id, polos_id, sangsih_id))
        some(polos.send(Server.pairs.get(pair_id)).score.keys)
      })

      expect seen[1] == saved_details(composer, id).keys
    })
  })
}

test "if a pair is added while the melody is changed, its parts fit the melody that's kept"
    with scenarios {
  play(() => {
    Lesson { composer, polos_id, sangsih_id, .. } = start_lesson()
    id = set_exercise(composer, "3565")
    first = saved_details(composer, id)
    changing = Server.exercises.update(id, Edit.of(first, Details { ..first, melody: "3565 32" }))
    simulate(only: [], () => {
      statuses = tasks.map_index(2, i => match i {
        0 => composer.post_call(changing).status()
        else => composer.post_call(Server.pairing.add(id, polos_id, sangsih_id)).status()
      })

      [pair] = composer.send(Server.overview.exercise(id)).pairs else panic("there's one pair")
      expect statuses[1] == 200
      expect pair.progress.score.polos.size == if statuses[0] == 200 { 6 } else { 4 }
    })
  })
}
