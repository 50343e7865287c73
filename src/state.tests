// These tests break each rule in `State.rules` on purpose. The mutations never do, so nothing else
// would notice if a rule were weakened or removed.

const composers: List<Text> = ["made", "ketut"]

fn exercise_by(composer_id: Str) -> Exercise {
  Exercise { composer_id, title: "Norot", advice: "", melody: [3, 5, 6, 5], run_limit: 2 }
}

// Made has set an exercise.
fn sample_state() -> State {
  var sample = State {}
  sample.exercises.insert("norot", exercise_by("made"))
  sample
}

// Returns the name of the first rule that this edit breaks.
fn broken_by(user_id: Str, before: State = sample_state(), make_edit: fn(edit State)) -> Text? {
  role: Role = if composers.has(user_id) { :composer } else { :student }
  var after = copy before, tx = saved_state.fake_tx(user_id, Moment.epoch(), role.rank())
  make_edit(edit after)
  saved_state.run_rules(before, after, edit tx)
  tx.broken_rule.map(rule => "{rule.text()}")
}

test "only a composer can set someone else's name" {
  expect broken_by(each("ayu", "made"), db => db.names.put("ayu", "Ayu")) is none
  expect broken_by("budi", db => db.names.put("ayu", "Ayu"))
    == "only a composer can set someone else's name"
}

test "only its composer sets an exercise" {
  rule = "only its composer sets an exercise"
  expect broken_by("ketut", db => db.exercises.put("new", exercise_by("ketut"))) is none
  expect broken_by("ayu", db => db.exercises.put("new", exercise_by("ayu"))) == rule
  expect broken_by("ketut", db => db.exercises.put("new", exercise_by("made"))) == rule
  expect broken_by("ketut", db => db.exercises.put("norot", exercise_by("ketut"))) == rule
  expect broken_by("ketut", db => db.exercises.remove("norot")) == rule
}
