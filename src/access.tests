import calls
import server/access_test { Customer }
import server/scenarios { anonymous }
import server/two_worlds
import ../share/keys { keys_of }
import ./account { joined, signed_in }
import ./exercises { Details }
import ./lessons { Lesson, saved_details, set_exercise, start_lesson }
import ./main { play }
import ./people { invited }
import ./pairing
import ./comments
import ./overview
import ./handing_in

// This fails if a user can see or change what's another's, or use what's only for staff. It finds
// each export by itself.
test "each route keeps users apart" with scenarios {
  set_time_limit(5m)
  access_test.run(play, set_up_users, [
    :shared("/_calls/account/join"),
    :shared("/_calls/reset/*"),
  ])
}

// The test above lets a `:shared` route send anything. This one plays a scene twice, changing only
// a secret, and fails if any route then sends an outsider something different.
test "only staff can tell what a member's email address is" with scenarios {
  set_time_limit(5m)
  two_worlds.run(play, worlds => {
    (admin, (bo, _)) = (signed_in("admin"), invited("bo"))
    _ = worlds.secretly_either(
      owner: admin,
      outsiders: [bo, anonymous()],
      () => admin.post_call(Server.people.invite("Ann", "ann@example.com", :student)),
      () => admin.post_call(Server.people.invite("Ann", "amy@example.com", :student)),
    )

    try_composing([bo, anonymous()], admin, set_exercise(admin, "3565"))
  })
}

test "another pair or composer can't tell what a pair wrote, or what was said of it"
    with scenarios {
  set_time_limit(5m)
  two_worlds.run(play, worlds => {
    lesson = start_lesson("3565")
    Lesson { composer: made, polos: ayu, sangsih_id: budi_id, exercise_id, .. } = lesson
    ((citra, citra_id), (ketut, _)) = (invited("citra"), invited("ketut", :composer))
    _ = made.send(Server.pairing.add(exercise_id, citra_id, budi_id))
    _ = worlds.secretly_either(
      owner: ayu,
      outsiders: [citra, ketut, anonymous()],
      () => finish(lesson, "3.6.", "Just right."),
      () => finish(lesson, "1111", "Listen again."),
    )

    try_composing([citra, copy ketut, anonymous()], ketut, exercise_id)
  })
}

test "a student can't tell what an exercise says, unless they're in one of its pairs"
    with scenarios {
  set_time_limit(5m)
  two_worlds.run(play, worlds => {
    // Ayu shares a composer and a partner with the secret exercise.
    Lesson { composer: made, polos: ayu, sangsih_id: budi_id, .. } = start_lesson("3565")
    ((_, citra_id), (ketut, _)) = (invited("citra"), invited("ketut", :composer))
    first = Details { title: "Telu", advice: "Slowly.", melody: "1212", run_limit: 1 }
    second = Details {
      title: "Empat",
      advice: "Quickly.",
      melody: "65.3 2",
      run_limit: 3,
      keys: keys_of("235", "56", :both),
    }

    reply = worlds.secretly_either(
      owner: made,
      outsiders: [ayu, ketut, anonymous()],
      () => made.post_call(Server.exercises.add(first)),
      () => made.post_call(Server.exercises.add(second)),
    )

    expect reply.status() == 200
    secret_id = copy made.send(Server.overview.home()).exercises[0].id
    pair_id = made.send(Server.pairing.add(secret_id, citra_id, budi_id))
    try_marking([ayu, copy ketut, anonymous()], pair_id)
    try_composing([ayu, copy ketut, anonymous()], ketut, secret_id)
  })
}

test "a student can't tell who else is paired, even in their own exercise" with scenarios {
  set_time_limit(5m)
  two_worlds.run(play, worlds => {
    Lesson { composer: made, polos: ayu, sangsih_id: budi_id, exercise_id, .. } =
      start_lesson("3565")
    ((citra, citra_id), (_, dewi_id)) = (invited("citra"), invited("dewi"))
    ((eka, _), (ketut, _)) = (invited("eka"), invited("ketut", :composer))
    other_id = set_exercise(made, "1212", title: "Telu")
    _ = worlds.secretly_either(
      owner: made,
      outsiders: [ayu, eka, ketut, anonymous()],
      () => made.post_call(Server.pairing.add(exercise_id, citra_id, budi_id)),
      () => made.post_call(Server.pairing.add(other_id, dewi_id, citra_id)),
    )

    pair_id = copy citra.send(Server.overview.home()).own_pairs[0].id
    try_marking([ayu, eka, copy ketut, anonymous()], pair_id)
    try_composing([ayu, eka, copy ketut, anonymous()], ketut, exercise_id)
  })
}

test "a student whose pair was removed can't tell what has become of its exercise" with scenarios {
  set_time_limit(5m)
  two_worlds.run(play, worlds => {
    Lesson { composer, polos, exercise_id, pair_id, .. } = start_lesson("3565")
    composer.send(Server.pairing.remove(pair_id, calls.Seen.of(:not_started)))
    seen = calls.Seen.of(composer.send(Server.exercises.setting(exercise_id)))
    _ = worlds.secretly_either(
      owner: composer,
      outsiders: [polos, anonymous()],
      () => composer.post_call(Server.exercises.set_closed(exercise_id, true)),
      () => composer.post_call(Server.exercises.delete(seen)),
    )

    try_composing([polos, anonymous()], composer, exercise_id)
  })
}

// Sends the calls whose arguments two_worlds can't make up, since several have to agree.
fn try_composing(
  outsiders: [scenarios.TestClient],
  composer: scenarios.TestClient,
  source_id: Str,
) {
  spare_id = set_exercise(composer, "1212")
  seen = calls.Seen.of(composer.send(Server.exercises.setting(spare_id)))
  for outsider in outsiders {
    _ = outsider.post_call(Server.pairing.reuse(spare_id, source_id, false))
    _ = outsider.post_call(Server.exercises.delete(seen))
  }
}

fn try_marking(outsiders: [scenarios.TestClient], pair_id: Str) {
  for outsider in outsiders {
    _ = outsider.post_call(Server.handing_in.send_back(pair_id, calls.Seen.of(0)))
    _ = outsider.post_call(Server.comments.add(pair_id, 0, "Who is this?", none))
  }
}

fn finish(lesson: Lesson, polos: Str, comment: state.CommentText) -> scenarios.Reply {
  lesson.agree_on(polos, ".5.5")
  lesson.hand_in()
  lesson.composer.post_call(Server.comments.add(lesson.pair_id, 0, comment, none))
}

// List what a lower role may use after `except`, so that a route that's added later is refused too.
const only_for_admins = """
  /_calls/people/* except /_calls/people/list /_calls/people/invite /_calls/people/withdraw
  /_calls/people/set_disabled
  """

// This is called for each of two users, on one server. If the test can't make an export work, it
// prints a line to add here, and a release waits for that.
fn set_up_users(name: Str) -> Customer {
  (signed_out, admin) = (joined("old-{name}"), signed_in("admin"))
  expect signed_out.post("/_calls/sign_out", "").status() == 204
  ((clerk, _), (leaver, leaver_id)) = (invited("clerk-{name}", :composer), invited("left-{name}"))
  ((polos, polos_id), (sangsih, sangsih_id)) = (invited(name), invited("partner-{name}"))
  exercise_id = set_exercise(clerk, "3565", title: "Norot of {name}")

  // An exercise with no pairs can have its keys changed.
  spare_id = set_exercise(clerk, "3565", title: "Telu of {name}")
  spare = saved_details(clerk, spare_id)
  with_keys = calls.Edit.of(spare, Details { ..spare, keys: keys_of("35", "56") })
  _ = clerk.send(Server.exercises.update(spare_id, with_keys))

  // One pair has handed in.
  pair_id = clerk.send(Server.pairing.add(exercise_id, polos_id, sangsih_id))
  lesson = Lesson { composer: clerk, polos, sangsih, polos_id, sangsih_id, exercise_id, pair_id }
  lesson.agree_on("3.6.", ".5.5")
  lesson.hand_in()
  clerk.send(Server.comments.add(pair_id, 0, "Well done, {name}.", none))

  // The same two are ready to hand in, with their parts swapped.
  swapped = Lesson {
    ..lesson,
    polos: sangsih,
    sangsih: polos,
    polos_id: sangsih_id,
    sangsih_id: polos_id,
    pair_id: clerk.send(Server.pairing.add(exercise_id, sangsih_id, polos_id)),
  }

  swapped.agree_on(".5.5", "3.6.")

  // The leaver has a pair to lose, and then a composer's rights as well.
  _ = clerk.send(Server.pairing.add(exercise_id, polos_id, leaver_id))
  admin.send(Server.people.set_role(leaver_id, :composer))
  Customer {
    people: [polos, sangsih],
    staff: [copy admin, copy clerk],  // They may see every user's data.
    staff_only: [
      "/_calls/people/*", "/_calls/comments/*", "/_calls/exercises/*", "/_calls/overview/exercise",
      "/_calls/pairing/*", "/_calls/handing_in/send_back",
    ],
    refused: [(signed_out, "/_calls/account/my_name"), (clerk, only_for_admins)],
    leavers: [(leaver, admin.new_call(Server.people.set_disabled(leaver_id, true)))],
  }
}
