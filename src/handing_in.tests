import tasks
import server/scenarios { kill, start }
import ../share/score { line }
import ./lessons { Lesson, start_lesson, write_part }
import ./main { play }
import ./parts
import ./pairing

test "a hand-in needs both approvals, which last through a restart" with scenarios {
  play(() => {
    lesson = start_lesson("3565")
    lesson.approve(lesson.polos)
    expect lesson.hand_in() fails e and e.message.contains("You both have to approve")
    lesson.agree_on("3.6.", ".5.5")
    kill()
    start([])
    lesson.hand_in()
    [handed_in] = lesson.page().hand_ins else panic("there's one hand-in")
    expect handed_in.polos == line("3.6.") and handed_in.sangsih == line(".5.5")
  })
}

test "a change ends both approvals, even if it's changed back" with scenarios {
  play(() => {
    lesson = start_lesson("3565")
    lesson.agree_on("3.6.", ".5.5")
    for notes in [".5..", ".5.5"] { write_part(lesson.sangsih, lesson.pair_id, notes) }
    expect lesson.page().polos.approval is :lapsed and lesson.page().sangsih.approval is :lapsed
    lesson.approve(lesson.sangsih)
    expect lesson.hand_in() fails e and e.message.contains("You both have to approve")
  })
}

test "nobody approves a version that they haven't been shown" with scenarios {
  play(() => {
    lesson = start_lesson("3565")
    approving = Server.handing_in.approve(lesson.pair_id, lesson.seen())
    write_part(lesson.sangsih, lesson.pair_id, ".5.5")
    expect lesson.polos.send(approving) fails e and e.message == parts_changed
  })
}

test "nor one that their own other tab has changed, even if it was changed back" with scenarios {
  play(() => {
    lesson = start_lesson("3565")
    approving = Server.handing_in.approve(lesson.pair_id, lesson.seen())
    for notes in ["3...", "...."] { write_part(lesson.polos, lesson.pair_id, notes) }
    expect lesson.polos.send(approving) fails e and e.message == parts_changed
  })
}

test "approvals that race a strike never count for the struck part" with scenarios {
  play(() => {
    lesson = start_lesson("3565")
    approving = Server.handing_in.approve(lesson.pair_id, lesson.seen())
    simulate(only: [], () => {
      statuses = tasks.map_index(3, i => match i {
        0 => lesson.polos.post_call(approving).status()
        1 => lesson.sangsih.post_call(approving).status()
        else => lesson.sangsih.post_call(Server.parts.set_beat(lesson.pair_id, 1, 7)).status()
      })

      page = lesson.page()
      expect statuses[2] == 200 and page.score.sangsih == line(".7..")
      for i, approval in [page.polos.approval, page.sangsih.approval] {
        expect if statuses[i] == 200 { approval is :lapsed } else { approval is :not_given }
      }
    })
  })
}

test "an approval that's withdrawn no longer counts" with scenarios {
  play(() => {
    lesson = start_lesson("3565")
    lesson.agree_on("3.6.", ".5.5")
    lesson.sangsih.send(Server.handing_in.withdraw_approval(lesson.pair_id))
    expect lesson.page().polos.approval is :given and lesson.hand_in() fails _
  })
}

test "a hand-in is locked until it's sent back, and then needs both again" with scenarios {
  play(() => {
    lesson = start_lesson("3565")
    Lesson { composer, polos, pair_id, .. } = lesson
    lesson.agree_on("3...", ".5.5")
    lesson.hand_in()
    expect polos.send(Server.parts.set_beat(pair_id, 2, 6)) fails e and e.message.contains("locked")
    expect write_part(polos, pair_id, "....") fails e and e.message.contains("locked")
    expect polos.send(Server.handing_in.withdraw_approval(pair_id)) fails e and e.kind is :invalid
    sending_back = Server.handing_in.send_back(pair_id, Seen.of(1))
    expect polos.send(sending_back) fails e and e.kind is :forbidden

    composer.send(sending_back)
    expect lesson.hand_in() fails e and e.message.contains("You both have to approve")
    expect composer.send(Server.pairing.remove(pair_id, Seen.of(:sent_back))) fails e
      and e.message.contains("handed")
    lesson.agree_on("3.6.", ".5.5")
    lesson.hand_in()
    expect composer.send(sending_back) fails e and e.message.contains("handed in again")
    expect lesson.page().hand_ins.map(it => it.polos) == [line("3..."), line("3.6.")]
  })
}

test "the composer can't approve or hand in for a pair" with scenarios {
  play(() => {
    lesson = start_lesson("3565")
    lesson.agree_on("3.6.", ".5.5")
    expect lesson.approve(lesson.composer) fails e and e.kind is :forbidden
    expect lesson.composer.send(Server.handing_in.hand_in(lesson.pair_id, lesson.seen())) fails e
      and e.kind is :forbidden
  })
}

test "if both hand in while one edits, either the edit or one hand-in wins" with scenarios {
  play(() => {
    lesson = start_lesson("3565")
    lesson.agree_on("3.6.", ".5.5")
    handing_in = Server.handing_in.hand_in(lesson.pair_id, lesson.seen())
    simulate(only: [], () => {
      statuses = tasks.map_index(3, i => match i {
        0 => lesson.sangsih.post_call(Server.parts.set_beat(lesson.pair_id, 1, 7)).status()
        1 => lesson.polos.post_call(handing_in).status()
        else => lesson.sangsih.post_call(handing_in).status()
      })

      handed_in = lesson.page().hand_ins.map(it => it.sangsih)
      if statuses[0] == 200 {
        expect handed_in.is_empty() and statuses[1] != 200 and statuses[2] != 200
      } else {
        expect handed_in == [line(".5.5")] and statuses[1] == 200 and statuses[2] == 200
      }
    })
  })
}

test "a hand-in is saved once, even if the server crashes or its disk fails" with scenarios {
  play(() => {
    lesson = start_lesson("3565")
    lesson.agree_on("3.6.", ".5.5")
    handing_in = Server.handing_in.hand_in(lesson.pair_id, lesson.seen())
    _ = simulate(() => lesson.polos.post_call(handing_in))
    lesson.sangsih.send(handing_in)
    expect lesson.page().hand_ins.map(it => it.polos) == [line("3.6.")]
  })
}
