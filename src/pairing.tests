import calls { Edit, Seen }
import tasks
import server/scenarios
import ../share/keys { telu }
import ./exercises { Details }
import ./lessons { Lesson, saved_details, set_exercise, start_lesson }
import ./main { play }
import ./people { invited }
import ./overview
import ./pairs

test "a pair is two different, current students, and isn't made twice" with scenarios {
  play(() => {
    Lesson { made, ayu_id, budi_id, exercise_id, .. } = start_lesson()
    ((_, ketut_id), (_, leaver_id)) = (invited("ketut", :composer), invited("leaver"))
    made.send(Server.people.set_disabled(leaver_id, true))
    expect made.send(Server.pairing.students()).map(it => it.name).sorted() == ["ayu", "budi"]

    expect made.send(Server.pairing.add(exercise_id, ayu_id, ayu_id)) fails e
      and e.message == "A pair needs two different students."
    for id in [ketut_id, leaver_id, "nobody"] {
      expect made.send(Server.pairing.add(exercise_id, ayu_id, id)) fails e
        and e.message == "Only current students can be paired."
    }

    expect made.send(Server.pairing.add(exercise_id, ayu_id, budi_id)) fails e
      and e.message.contains("already have those parts")
    _ = made.send(Server.pairing.add(exercise_id, budi_id, ayu_id))
  })
}

test "another composer can't see or change an exercise, or its pairs" with scenarios {
  play(() => {
    Lesson { made, ayu_id, budi_id, exercise_id, pair_id, .. } = start_lesson()
    (ketut, _) = invited("ketut", :admin)
    setting = made.send(Server.exercises.setting(exercise_id))
    renaming = Edit.of(setting.details, Details { ..setting.details, title: "Mine" })
    expect ketut.send(Server.exercises.setting(exercise_id)) fails e and e.kind is :not_found
    expect ketut.send(Server.exercises.update(exercise_id, renaming)) fails e
      and e.kind is :not_found
    expect ketut.send(Server.exercises.delete(Seen.of(setting))) fails e and e.kind is :not_found
    expect ketut.send(Server.pairing.add(exercise_id, budi_id, ayu_id)) fails e
      and e.kind is :not_found
    reusing = Server.pairing.reuse(set_exercise(ketut, "1212"), exercise_id, false)
    expect ketut.send(reusing) fails e and e.kind is :not_found
    expect ketut.send(Server.overview.exercise(exercise_id)) fails e and e.kind is :not_found
    expect ketut.send(Server.exercises.set_closed(exercise_id, true)) fails e
      and e.kind is :not_found
    expect ketut.send(Server.pairing.remove(pair_id, Seen.of(:not_started))) fails e
      and e.kind is :not_found
  })
}

test "while an exercise has a pair, only its words can change" with scenarios {
  play(() => {
    Lesson { made, exercise_id, pair_id, .. } = start_lesson()
    first = saved_details(made, exercise_id)
    renamed = Details { ..first, title: "Telu" }
    _ = made.send(Server.exercises.update(exercise_id, Edit.of(first, renamed)))

    changed = each(Details { ..renamed, melody: "1212" }, Details { ..renamed, run_limit: 3 })
    changing = Server.exercises.update(exercise_id, Edit.of(renamed, changed))
    expect made.send(changing) fails e and e.message.contains("Pairs are working on this")
    seen = Seen.of(made.send(Server.exercises.setting(exercise_id)))
    expect made.send(Server.exercises.delete(seen)) fails e and e.message.contains("has pairs")

    made.send(Server.pairing.remove(pair_id, Seen.of(:not_started)))
    expect made.send(changing) == changed
    made.send(Server.exercises.delete(Seen.of(made.send(Server.exercises.setting(exercise_id)))))
    expect made.send(Server.overview.home()).exercises.is_empty()
  })
}

test "if a pair is added while the keys are changed, it's only ever judged by one set of them"
    with scenarios {
  play(() => {
    Lesson { made, ayu, ayu_id, budi_id, .. } = start_lesson()
    id = set_exercise(made, "3565")
    first = saved_details(made, id)
    changing = Server.exercises.update(id, Edit.of(first, Details { ..first, keys: telu(:either) }))
    simulate(only: [], () => {
      seen = tasks.map_index(2, i => {
        if i == 0 {
          _ = made.post_call(changing)
          return none
        }

        pair_id = made.send(Server.pairing.add(id, ayu_id, budi_id))
        some(ayu.send(Server.pairs.get(pair_id)).score.keys)
      })

      expect seen[1] == saved_details(made, id).keys
    })
  })
}

test "if a pair is added while the melody is changed, its parts fit the melody that's kept"
    with scenarios {
  play(() => {
    Lesson { made, ayu_id, budi_id, .. } = start_lesson()
    id = set_exercise(made, "3565")
    first = saved_details(made, id)
    changing = Server.exercises.update(id, Edit.of(first, Details { ..first, melody: "3565 32" }))
    simulate(only: [], () => {
      statuses = tasks.map_index(2, i => match i {
        0 => made.post_call(changing).status()
        else => made.post_call(Server.pairing.add(id, ayu_id, budi_id)).status()
      })

      [pair] = made.send(Server.overview.exercise(id)).pairs else panic("there's one pair")
      expect statuses[1] == 200
      expect pair.progress.score.polos.size == if statuses[0] == 200 { 6 } else { 4 }
    })
  })
}
