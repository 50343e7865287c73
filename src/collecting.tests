import calls { Seen }
import tasks
import server/scenarios { checkpoint, wait }
import ../share/score { line }
import ../share/stage { Stage }
import ./exercises
import ./handing_in
import ./lessons { agreed_lesson, Lesson, set_exercise, write_part }
import ./main { play }
import ./overview
import ./pairs { PairPage }
import ./parts
import ./people { invited }

with scenarios

fn stages(lesson: Lesson) -> List<Stage> {
  lesson.composer.send(Server.overview.exercise(lesson.exercise_id)).pairs
    .map(it => it.progress.stage)
}

fn marks(lesson: Lesson) -> List<Bool> { lesson.page().hand_ins.map(it => it.is_collected) }

test "a collected hand-in has the approved parts and the time of closing, and locks them" {
  play(() => {
    lesson = agreed_lesson()
    before = lesson.page()
    wait(1h)
    pressed = checkpoint().at
    expect lesson.close() == 1

    after = lesson.page()
    [collected] = after.hand_ins else panic("there's one hand-in")
    expect collected.polos == line("3.6. 5.5.") and collected.sangsih == line(".5.3 .6.3")
    expect collected.is_collected and pressed <= collected.at.ms() <= checkpoint().at
    expect after == PairPage { ..before, hand_ins: [collected], is_locked: true, is_closed: true }
    lesson.reopen()
    expect write_part(lesson.polos, lesson.pair_id, "........") fails e
      and e.message.contains("locked")
  })
}

type Setback = withdrawn | lapsed | half_lapsed | sent_back

test "parts that pass are left alone unless both have approved them as they are" {
  play(() => {
    lesson = agreed_lesson()
    student = each(copy lesson.polos, copy lesson.sangsih)
    setback = each(Setback.all)
    match setback {
      :withdrawn => student.send(Server.handing_in.withdraw_approval(lesson.pair_id))
      :lapsed | :half_lapsed => {
        for notes in ["3.6. ....", "3.6. 5.5."] { write_part(lesson.polos, lesson.pair_id, notes) }
        if setback is :half_lapsed { lesson.approve(student) }
      }
      :sent_back => {
        lesson.hand_in()
        lesson.send_back()
      }
    }

    before = lesson.page()
    expect before.score.passes() and lesson.close() == 0
    expect lesson.page() == PairPage { ..before, is_closed: true }
    expect stages(lesson) == [:unfinished]
  })
}

test "closing collects from that exercise alone, and only its composer can close it" {
  play(() => {
    first = agreed_lesson()
    second = first.in_exercise(set_exercise(first.composer, "3563 5653"))
    second.agree_on_strict_turns()
    expect first.close() == 1 and stages(first) == [:passed] and stages(second) == [:agreed]

    closing = Server.exercises.set_closed(second.exercise_id, true)
    expect second.polos.send(closing) fails e and e.kind is :forbidden
    expect invited("ketut", :composer).0.send(closing) fails e and e.kind is :not_found
    second.reopen()  // It's open already.
    expect stages(second) == [:agreed] and marks(second) == []
  })
}

test "of two closings and a student's own hand-in at once, just one hands in" {
  play(() => {
    lesson = agreed_lesson()
    handing_in = Server.handing_in.hand_in(lesson.pair_id, lesson.seen())
    simulate(only: [], () => {
      counts = tasks.map_index(3, i => {
        if i < 2 { return lesson.close() }
        lesson.polos.send(handing_in)
        0
      })

      expect counts.sum() <= 1 and marks(lesson) == [counts.sum() == 1]
    })
  })
}

test "a wrong note or a withdrawal that races the closing is either refused, or stops collection" {
  play(() => {
    lesson = agreed_lesson()
    Lesson { sangsih, pair_id, .. } = lesson
    is_strike = each(true, false)
    simulate(only: [], () => {
      successes = tasks.map_index(2, i => match i {
        0 => lesson.close() == 1
        _ if is_strike => sangsih.post_call(Server.parts.set_beat(pair_id, 1, 7)).status() == 200
        else => sangsih.post_call(Server.handing_in.withdraw_approval(pair_id)).status() == 200
      })

      expect successes[0] != successes[1]
      expect stages(lesson) == [if successes[0] { :passed } else { :unfinished }]
    })
  })
}

test "if the server crashes or its disk fails, it closes and collects everything, or nothing" {
  set_time_limit(2m)
  play(() => {
    lesson = agreed_lesson()
    other = lesson.with_polos("citra")
    other.agree_on_strict_turns()
    _ = simulate(
      () => lesson.composer.post_call(Server.exercises.set_closed(lesson.exercise_id, true))
    )

    is_closed = lesson.page().is_closed
    expect stages(lesson) == if is_closed { [:passed, :passed] } else { [:agreed, :agreed] }
    expect lesson.close() == if is_closed { 0 } else { 2 }
    expect marks(lesson) == [true] and marks(other) == [true]
  })
}
