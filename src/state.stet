// What the server saves, and the rules that it follows. Rows are held in memory, and each change is
// synced to a log on disk before the reply is sent.
import calls { Seen }
import server/members
import server/private_rows { Private }
import server/saved_state
import server/store
import ../share/difficulty
import ../share/keys { Keys, unrestricted }
import ../share/notation { Melody, RunLimit }
import ../share/puzzle { Puzzle }
import ../share/score { Side }
import ./roles { Role }
import ./rules
import ./soundness
import ./work { Seat, Versions, Work }
import ./work_rules

// A form shows the message that follows each `where`.
pub type UserName = Text
  where not it.is_blank() and it.char_count() <= 100, "Enter a name of up to 100 characters."

pub type Title = Text
  where not it.is_blank() and it.char_count() <= 80, "Enter a title of up to 80 characters."

pub type Advice = Text where it.char_count() <= 1_000, "Keep this to 1,000 characters."

pub data Exercise {
  composer_id: Text,
  title: Title,
  advice: Advice,
  melody: Melody,
  run_limit: RunLimit,
  is_closed: Bool = false,
  keys: Keys = unrestricted,
} where difficulty.can_be_passed(Puzzle { melody, run_limit, keys })

pub fn Exercise.puzzle(self) -> Puzzle {
  claim result.melody == @melody and result.run_limit == @run_limit and result.keys == @keys

  Puzzle { melody: @melody, run_limit: @run_limit, keys: @keys }
}

// Nobody is set an exercise that can't be passed.
pub proof fn every_exercise_has_an_answer(exercise: Exercise) {
  claim exercise.puzzle().answer() is some(answer)
    and answer.melody == exercise.melody
    and answer.run_limit == exercise.run_limit
    and answer.keys == exercise.keys
    and answer.passes()
}

pub data ExerciseIndexes { composer: store.Index<Text> }

pub ExerciseIndexes is store.Indexes<Text, Exercise> {
  fn add_keys(edit self, _id: Text, exercise: Exercise) { @composer.add(exercise.composer_id) }
}

pub data Pair { exercise_id: Text, polos_id: Text, sangsih_id: Text } where polos_id != sangsih_id

pub fn Pair.player_id(self, side: Side) -> Str {
  if side is :polos { @polos_id } else { @sangsih_id }
}

pub data PairIndexes { exercise: store.Index<Text>, student: store.Index<Text> }

pub PairIndexes is store.Indexes<Text, Pair> {
  fn add_keys(edit self, _id: Text, pair: Pair) {
    @exercise.add(pair.exercise_id)
    @student.add(pair.polos_id)
    @student.add(pair.sangsih_id)
  }
}

pub type CommentText = Text
  where not it.is_blank() and it.char_count() <= 2_000, "Write a comment of up to 2,000 characters."

// `hand_in` is a position in the pair's hand-ins. Without a `beat`, it's about the whole thing.
pub data Comment { hand_in: Int, beat: Int?, text: CommentText, at: Moment }

pub type State {
  // By user id. Show these to others, and not email addresses.
  pub names: store.Table<Text, UserName> = store.Table(),
  pub exercises: store.Table<Text, Exercise, store.InMemory, ExerciseIndexes> = store.Table(),
  pub pairs: store.Table<Text, Pair, store.InMemory, PairIndexes> = store.Table(),

  // These are keyed by the pair's id, which is also each row's owner. Only this file edits `work`,
  // so that nothing can go around `save_approval`.
  pub readonly work: store.Table<Text, Private<Work>> = store.Table(),
  pub comments: store.Table<(Text, Text), Private<Comment>> = store.Table(),
}

pub State is store.Tables

pub proof fn starts_sound() { claim soundness.is_sound(State {}) }

pub const database = saved_state.Database<State>.new()

// Users sign in with an email address that they've shown is theirs. Their session is in a cookie.
pub const store_options: saved_state.Options = saved_state.Options {
  members: members.Options {
    token_transport: :cookie,
    names: :confirmed_emails,
    // So that an admin who leaves can be removed by another. Any admin can then demote or disable
    // the rest.
    top_role: Role.admin.rank(),
  },
}

pub State is saved_state.Stored {
  keeps_members = true
  keeps_jobs = true
  staff_role = Role.composer.rank()  // The lowest rank for an export that takes `Staff`.

  // This runs after every change, and if a rule is broken, nothing is saved. `stet prove` shows
  // that no mutation can break a rule that has a `proved require`.
  fn rules(before: State, after: State, edit tx: saved_state.Tx) {
    // A new table won't compile until it's listed here, which is a reminder to give it a rule.
    State { names: _, exercises: _, pairs: _, work: _, comments: _ } = after

    tx.guard_rule(
      "only a composer can set someone else's name",
      rules.sets_only_own_name(before, after, tx),
    )

    kept_exercises = tx.keeps_rule(
      "only its composer sets an exercise",
      rules.sets_only_own_exercises(before, after, tx),
    )
    proved require kept_exercises

    kept_pairs = tx.keeps_rule(
      "only the composer makes or removes a pair, and nobody edits one",
      rules.pairs_only_for_own_exercises(before, after, tx),
    )
    proved require kept_pairs

    kept_melody = tx.keeps_rule(
      "the melody, the limit and the keys never change under a pair",
      rules.keeps_what_pairs_are_judged_by(before, after),
    )
    proved require kept_melody

    kept_start = tx.keeps_rule(
      "a pair's work starts blank, and lasts as long as the pair",
      rules.keeps_work_with_its_pair(before, after),
    )
    proved require kept_start

    kept_own_part = tx.keeps_rule(
      "students edit only their own part",
      rules.all_steps(before, after, tx, work_rules.changes_only_own_part),
    )
    proved require kept_own_part

    kept_versions = tx.keeps_rule(
      "a changed part is a new version, of the same length",
      rules.all_steps(before, after, tx, work_rules.makes_new_versions),
    )
    proved require kept_versions

    kept_approvals = tx.keeps_rule(
      "a student approves only for themselves, and only what's there",
      rules.all_steps(before, after, tx, work_rules.approves_only_for_self),
    )
    proved require kept_approvals

    kept_hand_in = tx.keeps_rule(
      "a hand-in needs both to approve the same versions",
      rules.all_steps(before, after, tx, work_rules.hands_in_only_approved),
    )
    proved require kept_hand_in

    kept_lock = tx.keeps_rule(
      "handed-in parts are locked until they're sent back",
      rules.all_steps(before, after, tx, work_rules.respects_lock),
    )
    proved require kept_lock

    kept_history =
      tx.keeps_rule("a hand-in is never changed or lost", rules.keeps_hand_ins(before, after, tx))
    proved require kept_history

    kept_closing = tx.keeps_rule(
      "nothing is written or handed in once it's closed",
      rules.works_only_while_open(before, after),
    )
    proved require kept_closing

    kept_collecting = tx.keeps_rule(
      "closing collects the finished pairs that pass, and leaves the rest alone",
      rules.collects_at_closing(before, after),
    )
    proved require kept_collecting

    kept_comments = tx.keeps_rule(
      "only the composer comments, and only on a hand-in",
      rules.comments_only_as_composer(before, after, tx),
    )
    proved require kept_comments

    // So `invariants` never has to refuse a change.
    if not tx.skips_proof {
      proved require if soundness.is_sound(before) { soundness.is_sound(after) }
    }
  }

  // This runs after `rules`, and on all the rows at a start, if another build may have saved them.
  fn invariants(before: State, after: State, edit checks: saved_state.Checks) {
    checks.guard_rule(
      "a pair's work fits its melody, and locked parts are the ones handed in",
      soundness.changed_pairs_are_sound(before, after),
    )

    checks.guard_rule(
      "a pair keeps its melody",
      rules.keeps_what_pairs_are_judged_by(before, after),
    )
    proved require if soundness.is_sound(before) and checks.have_passed() {
      soundness.is_sound(after)
    }
  }
}

pub spec fn State.plays_in(self, user_id: Str, pair_id: Str) -> Bool {
  @pairs.row(pair_id) is some(pair) and (pair.polos_id == user_id or pair.sangsih_id == user_id)
}

// Whether this user set the pair's exercise.
pub spec fn State.oversees(self, user_id: Str, pair_id: Str) -> Bool {
  @pairs.row(pair_id) is some(pair) and @exercises.row(pair.exercise_id)?.composer_id == user_id
}

pub spec fn State.saved_work(self, pair_id: Str) -> Work? {
  stored = try @work.row(pair_id)
  stored.read(private_rows.read_as(stored.owner))
}

pub fn State.seat_of(self, user_id: Str, is_composer: Bool, pair_id: Str) -> Seat? {
  // The rules and the code both call this, so only this claim would notice a mistake in it.
  claim match result {
    some(:player(:polos)) => @pairs.row(pair_id)?.polos_id == user_id
    some(:player(:sangsih)) => @pairs.row(pair_id)?.sangsih_id == user_id
    some(:composer) => is_composer and @oversees(user_id, pair_id)
    none => not @plays_in(user_id, pair_id) and not (is_composer and @oversees(user_id, pair_id))
  }

  pair = try @pairs.get(pair_id)
  if pair.polos_id == user_id { return Seat.player(:polos) }
  if pair.sangsih_id == user_id { return Seat.player(:sangsih) }
  is_theirs = @exercises.get(pair.exercise_id)?.composer_id == user_id
  if is_composer and is_theirs { Seat.composer } else { none }
}

pub fn State.start_work(edit self, pair_id: Str, melody: Melody) {
  @work.insert(pair_id, Private(pair_id, Work.blank(melody)))
}

pub fn State.remove_work(edit self, pair_id: Str) { @work.remove(pair_id) }

// This may keep an approval or clear one, but not give one.
pub fn State.save_work(edit self, pair_id: Str, take changed: Work) {
  proved require @saved_work(pair_id) is some(saved)
    and (changed.polos.approved is none or changed.polos.approved == saved.polos.approved)
    and (changed.sangsih.approved is none or changed.sangsih.approved == saved.sangsih.approved)

  @put_work(pair_id, changed)
}

// The only way to give an approval. It takes the versions as the student's page sent them, and
// main.stet rules out `Seen.of` on the server. `State.rules` adds that those are the current ones.
pub fn State.save_approval(edit self, pair_id: Str, saved: Work, side: Side, seen: Seen<Versions>) {
  proved require @saved_work(pair_id) == saved
  claim @saved_work(pair_id) is some(now)
    and now.part(side).approved == seen.value
    and now.part(side.other()) == saved.part(side.other())

  @put_work(pair_id, saved.with_approval(side, seen.value))
}

fn State.put_work(edit self, pair_id: Str, take changed: Work) {
  @work.put(pair_id, Private(pair_id, changed))
}

pub fn State.has_pairs(self, exercise_id: Str) -> Bool {
  @pairs.count_by(it => it.exercise, exercise_id) > 0
}
