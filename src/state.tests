// These tests break each rule in `State.rules` on purpose. The mutations never do, so nothing else
// would notice if a rule were weakened or removed.
import ../share/keys { telu }

const composers: List<Text> = ["made", "ketut"]

fn exercise_by(composer_id: Str) -> Exercise {
  Exercise { composer_id, title: "Norot", advice: "", melody: [3, 5, 6, 5], run_limit: 2 }
}

const ayu_and_budi = Pair { exercise_id: "norot", polos_id: "ayu", sangsih_id: "budi" }
const blank = Work.blank([3, 5, 6, 5])

// Made has set an exercise, in which Ayu plays polos and Budi sangsih.
fn sample_state() -> State {
  var sample = State {}
  sample.exercises.insert("norot", exercise_by("made"))
  sample.pairs.insert("pair", ayu_and_budi)
  sample.put_work("pair", blank)
  sample
}

// Returns the name of the first rule that this edit breaks.
fn broken_by(user_id: Str, before: State = sample_state(), make_edit: fn(edit State)) -> Text? {
  role: Role = if composers.has(user_id) { :composer } else { :student }
  var after = copy before, tx = saved_state.fake_tx(user_id, Moment.epoch(), role.rank())
  make_edit(edit after)
  saved_state.run_rules(before, after, edit tx)
  tx.broken_rule.map(rule => "{rule.text()}")
}

test "only a composer can set someone else's name" {
  expect broken_by(each("ayu", "made"), db => db.names.put("ayu", "Ayu")) is none
  expect broken_by("budi", db => db.names.put("ayu", "Ayu"))
    == "only a composer can set someone else's name"
}

test "only its composer sets an exercise" {
  rule = "only its composer sets an exercise"
  expect broken_by("ketut", db => db.exercises.put("new", exercise_by("ketut"))) is none
  expect broken_by("ayu", db => db.exercises.put("new", exercise_by("ayu"))) == rule
  expect broken_by("ketut", db => db.exercises.put("new", exercise_by("made"))) == rule
  expect broken_by("ketut", db => db.exercises.put("norot", exercise_by("ketut"))) == rule
  expect broken_by("ketut", db => db.exercises.remove("norot")) == rule
}

test "only the composer makes or removes a pair, and nobody edits one" {
  rule = "only the composer makes or removes a pair, and nobody edits one"
  another = Pair { ..ayu_and_budi, sangsih_id: "citra" }
  expect broken_by("made", db => add_pair(edit db, blank)) is none
  expect broken_by(each("ayu", "ketut"), db => db.pairs.put("new", another)) == rule
  expect broken_by(each("ayu", "ketut"), db => db.pairs.remove("pair")) == rule
  expect broken_by("made", db => db.pairs.put("pair", another)) == rule
}

test "the melody, the limit and the keys never change under a pair" {
  rule = "the melody, the limit and the keys never change under a pair"
  norot = exercise_by("made")
  expect broken_by("made", db => db.exercises.put("norot", Exercise { ..norot, title: "New" }))
    is none
  changed = each(
    Exercise { ..norot, run_limit: 3 },
    Exercise { ..norot, melody: [1, 2, 3, 2] },
    Exercise { ..norot, keys: Keys { ..unrestricted, polos: [3, 5] } },
    Exercise { ..norot, keys: Keys { ..unrestricted, sangsih: [5, 6] } },
  )

  expect broken_by("made", db => db.exercises.put("norot", changed)) == rule
  expect broken_by("made", db => db.exercises.remove("norot")) == rule
}

test "nor does whether both must strike a shared key" {
  either = Exercise { ..exercise_by("made"), run_limit: 3, keys: telu(:either) }
  var before = sample_state()
  before.exercises.put("norot", either)
  expect broken_by("made", before, db => db.exercises.put("norot", Exercise {
    ..either,
    keys: telu(:both),
  })) == "the melody, the limit and the keys never change under a pair"
}

test "a pair's work starts blank, and lasts as long as the pair" {
  rule = "a pair's work starts blank, and lasts as long as the pair"
  expect broken_by("made", db => add_pair(edit db, blank)) is none
  expect broken_by("made", db => add_pair(edit db, blank.with_beat(:polos, 0, 3))) == rule
  expect broken_by("made", db => add_pair(edit db, Work.blank([3, 5, 6, 5, 3]))) == rule
  expect broken_by("made", db => db.work.remove("pair")) == rule
  expect broken_by("made", db => db.pairs.remove("pair")) == rule
  expect broken_by("made", db => db.pairs.put("new", ayu_and_budi)) == rule
  expect broken_by("made", db => db.put_work("no such pair", blank)) == rule
  expect broken_by("ayu", db => db.work.put("pair", Private("another", blank))) == rule
}

fn add_pair(edit db: State, first_work: Work) {
  db.pairs.put("new", ayu_and_budi)
  db.put_work("new", first_work)
}

// Returns the first rule that's broken by changing Ayu and Budi's work like this.
fn step_breaks(user_id: Str, was: Work, now: Work) -> Text? {
  var before = sample_state()
  before.put_work("pair", was)
  broken_by(user_id, before, db => db.put_work("pair", now))
}

test "students edit only their own part" {
  rule = "students edit only their own part"
  (by_polos, by_sangsih) = (blank.with_beat(:polos, 0, 3), blank.with_beat(:sangsih, 1, 5))
  expect step_breaks("ayu", blank, by_polos) is none
  expect step_breaks("budi", blank, by_sangsih) is none
  expect step_breaks(each("budi", "made", "citra"), blank, by_polos) == rule
  expect step_breaks(each("ayu", "made", "citra"), blank, by_sangsih) == rule

  // A new number alone would end the approvals.
  renumbered = Work { ..blank, polos: work.Part { ..blank.polos, version: 1 } }
  expect step_breaks("budi", blank, renumbered) == rule
}

test "a changed part is a new version, of the same length" {
  rule = "a changed part is a new version, of the same length"
  unversioned = work.Part { notes: [3, none, none, none] }
  expect step_breaks("ayu", blank, Work { ..blank, polos: unversioned }) == rule
  expect step_breaks("budi", blank, Work { ..blank, sangsih: unversioned }) == rule
  expect step_breaks("ayu", blank.with_beat(:polos, 0, 3), blank) == rule
}

test "the rule on versions refuses a longer part" {
  longer = work.Part { notes: [3, none, none, none, none], version: 1 }
  step = work_rules.Step { was: blank, now: Work { polos: longer, sangsih: longer }, seat: none }
  expect not work_rules.makes_new_versions(step)
}

const written = blank.with_notes(:polos, [3, none, 6, none])
const half_approved = written.with_approval(:polos, written.versions())
const approved = half_approved.with_approval(:sangsih, written.versions())
const locked = approved.handed_in(Moment.epoch())

test "a student approves only for themselves, and only what's there" {
  rule = "a student approves only for themselves, and only what's there"
  expect step_breaks("ayu", written, half_approved) is none
  expect step_breaks(each("budi", "made"), written, half_approved) == rule
  expect step_breaks(each("ayu", "made"), half_approved, approved) == rule
  expect step_breaks(each("budi", "made"), half_approved, written) == rule

  not_there = each(Versions { polos: 1, sangsih: 1 }, Versions { polos: 2, sangsih: 0 })
  expect step_breaks("ayu", written, written.with_approval(:polos, not_there)) == rule
  expect step_breaks("made", locked, locked.with_approval(:polos, none)) == rule
}

test "a hand-in needs both to approve the same versions" {
  rule = "a hand-in needs both to approve the same versions"
  expect step_breaks(each("ayu", "budi"), approved, locked) is none
  expect step_breaks("made", approved, locked) == rule
  expect step_breaks("ayu", approved, Work { ..locked, is_locked: false }) == rule

  edited = approved.with_beat(:sangsih, 1, 5)
  reapproved = edited.with_approval(each(Side.polos, Side.sangsih), edited.versions())
  for unready in [half_approved, edited, reapproved] {
    expect step_breaks("ayu", unready, unready.handed_in(Moment.epoch())) == rule
  }

  var forged = copy locked
  forged.hand_ins[0].sangsih[1] = 5
  expect step_breaks("ayu", approved, forged) == rule
}

test "locking adds just one hand-in, which is the parts and the versions as they are" {
  rule = "a hand-in needs both to approve the same versions"
  var forged = copy locked
  forged.hand_ins[0].polos[1] = 5
  for now in [forged, locked.handed_in(Moment.epoch()), Work { ..approved, is_locked: true }] {
    expect step_breaks("ayu", approved, now) == rule
  }

  // These are newer notes, under the version numbers that were approved.
  edited = approved.with_beat(:sangsih, 1, 5)
  var backdated = edited.handed_in(Moment.epoch())
  backdated.hand_ins[0].versions = approved.versions()
  expect step_breaks("ayu", edited, backdated) == rule
}

test "handed-in parts are locked until they're sent back" {
  rule = "handed-in parts are locked until they're sent back"
  expect step_breaks("made", locked, locked.sent_back()) is none
  expect step_breaks("ayu", locked, locked.with_beat(:polos, 1, 5)) == rule
  expect step_breaks("budi", locked, locked.with_beat(:sangsih, 1, 5)) == rule
  expect step_breaks("ayu", locked, locked.with_approval(:polos, none)) == rule
  expect step_breaks(each("ayu", "ketut"), locked, locked.sent_back()) == rule
  expect step_breaks("made", locked, Work { ..locked, is_locked: false }) == rule

  still_approved = locked.sent_back().with_approval(each(Side.polos, :sangsih), locked.versions())
  expect step_breaks("made", locked, still_approved) == rule
}

test "a hand-in is never changed or lost" {
  rule = "a hand-in is never changed or lost"
  var altered = copy locked
  altered.hand_ins[0].polos[1] = 5
  expect step_breaks("ayu", locked, altered) == rule
  expect step_breaks("made", locked, Work { ..locked.sent_back(), hand_ins: [] }) == rule

  var before = sample_state()
  before.put_work("pair", locked)
  removal = broken_by("made", before, db => {
    db.pairs.remove("pair")
    db.work.remove("pair")
  })

  expect removal == rule
}

test "only the composer comments, and only on a hand-in" {
  rule = "only the composer comments, and only on a hand-in"
  comment = Comment { hand_in: 0, beat: none, text: "Good.", at: Moment.epoch() }
  key: (Text, Text) = ("pair", "1")
  row = Private("pair", comment)
  expect broken_by("made", db => db.comments.put(key, row)) == rule

  var before = sample_state()
  before.put_work("pair", locked)
  expect broken_by("made", before, db => db.comments.put(key, row)) is none
  expect broken_by(each("ayu", "ketut"), before, db => db.comments.put(key, row)) == rule
  expect broken_by("made", before, db => db.comments.put(key, Private("other", comment))) == rule

  stray = Private("pair", Comment { ..comment, hand_in: each(-1, 1) })
  expect broken_by("made", before, db => db.comments.put(key, stray)) == rule

  before.comments.put(key, row)
  expect broken_by("ayu", before, db => db.comments.remove(key)) == rule
}

test "nothing is written or handed in once it's closed" {
  var before = sample_state()
  before.put_work("pair", approved)
  before.exercises.put("norot", Exercise { ..exercise_by("made"), is_closed: true })
  changed = each(approved.with_beat(:polos, 1, 5), copy locked)
  expect broken_by("ayu", before, db => db.put_work("pair", changed))
    == "nothing is written or handed in once it's closed"
}

test "reopening an exercise doesn't let the same change alter a pair's work" {
  var before = sample_state()
  before.put_work("pair", locked)
  before.exercises.put("norot", Exercise { ..exercise_by("made"), is_closed: true })
  broken = broken_by("made", before, db => {
    db.exercises.put("norot", exercise_by("made"))
    db.put_work("pair", locked.sent_back())
  })

  expect broken == "nothing is written or handed in once it's closed"
}

const passing = written.with_notes(:sangsih, [none, 5, none, 5])

const finished =
  passing.with_approval(:polos, passing.versions()).with_approval(:sangsih, passing.versions())

fn collected(was: Work) -> Work { was.handed_in(Moment.epoch(), is_collected: true) }

// Returns the first rule that's broken by changing their work like this as the exercise closes.
fn closing_breaks(was: Work, now: Work, user_id: Str = "made") -> Text? {
  var before = sample_state()
  before.put_work("pair", was)
  broken_by(user_id, before, db => {
    db.exercises.put("norot", Exercise { ..exercise_by("made"), is_closed: true })
    if now != was { db.put_work("pair", now) }
  })
}

test "closing collects the finished pairs that pass, and leaves the rest alone" {
  rule = "closing collects the finished pairs that pass, and leaves the rest alone"
  expect closing_breaks(finished, collected(finished)) is none
  for left in [copy blank, copy passing, copy approved, collected(finished)] {
    expect closing_breaks(left, left) is none
  }

  expect closing_breaks(finished, finished) == rule
  expect closing_breaks(approved, collected(approved)) == rule
  expect closing_breaks(locked, locked.sent_back()) == rule
}

test "only a closing collects, and only once, with the mark and both approvals" {
  rule = "a hand-in needs both to approve the same versions"
  expect step_breaks(each("made", "ayu"), finished, collected(finished)) == rule
  expect closing_breaks(finished, finished.handed_in(Moment.epoch())) == rule
  expect closing_breaks(collected(finished), collected(collected(finished))) == rule
  unready = finished.with_approval(each(Side.polos, :sangsih), none)
  expect closing_breaks(unready, collected(unready)) == rule
  expect closing_breaks(finished, collected(finished), user_id: each("ayu", "ketut"))
    == "only its composer sets an exercise"
}

test "a hand-in never gains or loses its mark" {
  (marked, unmarked) = (collected(finished), finished.handed_in(Moment.epoch()))
  expect step_breaks("made", marked, unmarked) == "a hand-in is never changed or lost"
  expect step_breaks("made", unmarked, marked) == "a hand-in is never changed or lost"
}

test "a composer who has been made a student can no longer pair, send back or comment" {
  var before = sample_state()
  before.exercises.put("norot", exercise_by("dewi"))
  before.put_work("pair", locked)
  comment = Private("pair", Comment { hand_in: 0, beat: none, text: "Good.", at: Moment.epoch() })
  expect broken_by("dewi", before, db => add_pair(edit db, blank))
    == "only the composer makes or removes a pair, and nobody edits one"
  expect broken_by("dewi", before, db => db.put_work("pair", locked.sent_back()))
    == "handed-in parts are locked until they're sent back"
  expect broken_by("dewi", before, db => db.comments.put(("pair", "1"), comment))
    == "only the composer comments, and only on a hand-in"
}

// ## Rows that this build didn't save

const unsound = "a pair's work fits its melody, and locked parts are the ones handed in"

// Work that no change could have made, each with one thing wrong.
fn unsound_work() -> List<Work> {
  short: List<notation.Note?> = [3, none, 6]
  [latest] = locked.hand_ins else panic("there's one hand-in")
  earlier = Versions { polos: 0, sangsih: 0 }
  [
    Work.blank([3, 5, 6, 5, 3]),
    Work { ..locked.sent_back(), hand_ins: [work.HandIn { ..latest, polos: short }] },
    Work { ..locked.sent_back(), hand_ins: [work.HandIn { ..latest, sangsih: short }] },
    Work { ..locked, hand_ins: [] },
    Work { ..locked, polos: work.Part { ..locked.polos, notes: [1, 1, 1, 1] } },
    Work { ..locked, sangsih: work.Part { ..locked.sangsih, notes: [1, 1, 1, 1] } },
    Work { ..locked, sangsih: work.Part { ..locked.sangsih, version: 7 } },
    locked.with_approval(:polos, earlier),
    locked.with_approval(:sangsih, none),
  ]
}

// A start passes an empty `before`.
fn can_start_on(rows: State) -> Bool { soundness.changed_pairs_are_sound(State {}, rows) }

test "a start refuses work that doesn't fit its melody, or isn't what was handed in" {
  var rows = sample_state()
  for saved in [copy blank, copy approved, copy locked, locked.sent_back()] {
    rows.put_work("pair", saved)
    expect can_start_on(rows)
  }

  for saved in unsound_work() {
    rows.put_work("pair", saved)
    expect not can_start_on(rows)
  }
}

test "a start refuses a pair, an exercise or work that has lost the others" {
  var rows = sample_state()
  match each(0..4) {
    0 => rows.exercises.remove("norot")
    1 => rows.pairs.remove("pair")
    2 => rows.work.remove("pair")
    else => rows.work.put("pair", Private("another", blank))
  }

  expect not can_start_on(rows)
}

test "a fair strike isn't saved in work that doesn't fit its melody" {
  long = Work.blank([3, 5, 6, 5, 3])
  expect step_breaks("ayu", long, long.with_beat(:polos, 0, 3)) == unsound
}
