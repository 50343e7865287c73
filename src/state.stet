// What the server saves, and the rules that it follows. Rows are held in memory, and each change is
// synced to a log on disk before the reply is sent.
import server/members
import server/private_rows { Private }
import server/saved_state
import server/store
import ../share/difficulty
import ../share/notation { Melody, RunLimit }
import ../share/score { Side }
import ./roles { Role }
import ./work { Seat, Work }
import ./work_rules { Step }

// A form shows the message that follows each `where`.
pub type UserName = Text
  where not it.is_blank() and it.char_count() <= 100, "Enter a name of up to 100 characters."

pub type Title = Text
  where not it.is_blank() and it.char_count() <= 80, "Enter a title of up to 80 characters."

pub type Advice = Text where it.char_count() <= 1_000, "Keep this to 1,000 characters."

pub data Exercise {
  composer_id: Text,
  title: Title,
  advice: Advice,
  melody: Melody,
  run_limit: RunLimit,
  is_closed: Bool = false,
} where difficulty.can_be_passed(melody, run_limit)

pub data ExerciseIndexes { composer: store.Index<Text> }

pub ExerciseIndexes is store.Indexes<Text, Exercise> {
  fn add_keys(edit self, _id: Text, exercise: Exercise) { @composer.add(exercise.composer_id) }
}

pub data Pair { exercise_id: Text, polos_id: Text, sangsih_id: Text } where polos_id != sangsih_id

pub fn Pair.player_id(self, side: Side) -> Str {
  if side is :polos { @polos_id } else { @sangsih_id }
}

pub data PairIndexes { exercise: store.Index<Text>, student: store.Index<Text> }

pub PairIndexes is store.Indexes<Text, Pair> {
  fn add_keys(edit self, _id: Text, pair: Pair) {
    @exercise.add(pair.exercise_id)
    @student.add(pair.polos_id)
    @student.add(pair.sangsih_id)
  }
}

pub type CommentText = Text
  where not it.is_blank() and it.char_count() <= 2_000, "Write a comment of up to 2,000 characters."

// `hand_in` is a position in the pair's hand-ins. Without a `beat`, it's about the whole thing.
pub data Comment { hand_in: Int, beat: Int?, text: CommentText, at: Moment }

pub type State {
  // By user id. Show these to others, and not email addresses.
  pub names: store.Table<Text, UserName> = store.Table(),
  pub exercises: store.Table<Text, Exercise, store.InMemory, ExerciseIndexes> = store.Table(),
  pub pairs: store.Table<Text, Pair, store.InMemory, PairIndexes> = store.Table(),

  // These are keyed by the pair's id, which is also each row's owner.
  pub work: store.Table<Text, Private<Work>> = store.Table(),
  pub comments: store.Table<(Text, Text), Private<Comment>> = store.Table(),
}

pub State is store.Tables

pub const database = saved_state.Database<State>.new()

// Users sign in with an email address that they've shown is theirs. Their session is in a cookie.
pub const store_options: saved_state.Options = saved_state.Options {
  members: members.Options {
    token_transport: :cookie,
    names: :confirmed_emails,
    // So that an admin who leaves can be removed by another. Any admin can then demote or disable
    // the rest, so say that in your README.
    top_role: Role.admin.rank(),
  },
}

pub State is saved_state.Stored {
  keeps_members = true
  keeps_jobs = true
  staff_role = Role.composer.rank()  // The lowest rank for an export that takes `Staff`.

  // This runs after every change, and if a rule is broken, nothing is saved. `stet prove` shows
  // that no mutation can break a rule that has a `proved require`.
  fn rules(before: State, after: State, edit tx: saved_state.Tx) {
    State { names, exercises, pairs, work: _, comments } = after
    is_composer = tx.role >= Role.composer.rank()

    only_own_name = names.all_changes(before.names, (member_id, _, _) => member_id == tx.user_id)
    tx.guard_rule("only a composer can set someone else's name", only_own_name or is_composer)

    only_own_exercises = exercises.all_changes(before.exercises, (_, was, now) => {
      is_composer
        and (was?.composer_id else tx.user_id) == tx.user_id
        and (now?.composer_id else tx.user_id) == tx.user_id
    })

    kept_exercises = tx.keeps_rule("only its composer sets an exercise", only_own_exercises)
    proved require kept_exercises

    only_own_pairs = pairs.all_changes(before.pairs, (_, was, now) => match (was, now) {
      (some(pair), none) | (none, some(pair)) =>
        is_composer and before.exercises.get(pair.exercise_id)?.composer_id == tx.user_id
      else => false
    })

    kept_pairs = tx.keeps_rule(
      "only the composer makes or removes a pair, and nobody edits one",
      only_own_pairs,
    )
    proved require kept_pairs

    same_task = exercises.all_changes(before.exercises, (id, was, now) => {
      pairs.count_by(it => it.exercise, id) == 0
        or was is none
        or (was?.melody == now?.melody and was?.run_limit == now?.run_limit)
    })

    kept_task = tx.keeps_rule("the melody and the limit never change under a pair", same_task)
    proved require kept_task

    starts_blank = after.work.all_changes(before.work, (pair_id, was, now) => {
      stored = now else return not pairs.has(pair_id)
      stored.owner == pair_id and (was is not none or after.is_blank(pair_id, stored))
    })

    kept_start =
      tx.keeps_rule("a pair's work starts blank, and lasts as long as the pair", starts_blank)
    proved require kept_start

    own_part = all_steps(before, after, tx, work_rules.changes_only_own_part)
    kept_own_part = tx.keeps_rule("students edit only their own part", own_part)
    proved require kept_own_part

    versioned = all_steps(before, after, tx, work_rules.makes_new_versions)
    kept_versions = tx.keeps_rule("a changed part is a new version, of the same length", versioned)
    proved require kept_versions

    own_approval = all_steps(before, after, tx, work_rules.approves_only_for_self)
    kept_approvals =
      tx.keeps_rule("a student approves only for themselves, and only what's there", own_approval)
    proved require kept_approvals

    both_approved = all_steps(before, after, tx, work_rules.hands_in_only_approved)
    kept_hand_in = tx.keeps_rule("a hand-in needs both to approve the same versions", both_approved)
    proved require kept_hand_in

    stays_locked = all_steps(before, after, tx, work_rules.respects_lock)
    kept_lock = tx.keeps_rule("handed-in parts are locked until they're sent back", stays_locked)
    proved require kept_lock

    nothing_lost = all_steps(before, after, tx, work_rules.keeps_hand_ins)
      and after.work.all_changes(before.work, (_, was, now) => {
        now is not none or (was is some(removed) and inside(removed).hand_ins.is_empty())
      })

    kept_history = tx.keeps_rule("a hand-in is never changed or lost", nothing_lost)
    proved require kept_history

    only_while_open = after.work.all_changes(before.work, (pair_id, was, now) => {
      was is none or now is none or before.exercise_of(pair_id)?.is_closed == false
    })

    kept_closing =
      tx.keeps_rule("nothing is written or handed in once it's closed", only_while_open)
    proved require kept_closing

    on_hand_ins = comments.all_changes(before.comments, ((pair_id, _), _, now) => {
      before.seat_of(tx.user_id, is_composer, pair_id) == Seat.composer
        and (now is none or (now is some(stored) and before.is_on_hand_in(pair_id, stored)))
    })

    kept_comments = tx.keeps_rule("only the composer comments, and only on a hand-in", on_hand_ins)
    proved require kept_comments
  }
}

// Tests each edit of a pair's work.
fn all_steps(before: State, after: State, tx: saved_state.Tx, rule: fn(Step) -> Bool) -> Bool {
  after.work.all_changes(before.work, (pair_id, was, now) => {
    (some(old_row), some(new_row)) = (was, now) else return true
    seat = before.seat_of(tx.user_id, tx.role >= Role.composer.rank(), pair_id)
    rule(Step { was: inside(old_row), now: inside(new_row), seat })
  })
}

// Only the rules may use this, as a claim in main.stet says.
fn inside<T: Copy>(stored: Private<T>) -> T {
  stored.read(private_rows.read_as(stored.owner)) else panic("a row's owner can read it")
}

fn State.exercise_of(self, pair_id: Str) -> Exercise? {
  @exercises.get((try @pairs.get(pair_id)).exercise_id)
}

fn State.is_blank(self, pair_id: Str, stored: Private<Work>) -> Bool {
  exercise = @exercise_of(pair_id) else return false
  inside(stored) == Work.blank(exercise.melody)
}

fn State.is_on_hand_in(self, pair_id: Str, stored: Private<Comment>) -> Bool {
  stored_work = @work.get(pair_id) else return false
  stored.owner == pair_id and 0 <= inside(stored).hand_in < inside(stored_work).hand_ins.size
}

pub fn State.seat_of(self, user_id: Str, is_composer: Bool, pair_id: Str) -> Seat? {
  // The rules and the code both call this, so only this claim would notice a mistake in it.
  claim match result {
    some(:player(:polos)) => @pairs.row(pair_id)?.polos_id == user_id
    some(:player(:sangsih)) => @pairs.row(pair_id)?.sangsih_id == user_id
    some(:composer) => is_composer
      and @pairs.row(pair_id) is some(it)
      and @exercises.row(it.exercise_id)?.composer_id == user_id
    none => @pairs.row(pair_id)?.polos_id != user_id and @pairs.row(pair_id)?.sangsih_id != user_id
  }

  pair = try @pairs.get(pair_id)
  if pair.polos_id == user_id { return Seat.player(:polos) }
  if pair.sangsih_id == user_id { return Seat.player(:sangsih) }
  is_theirs = @exercises.get(pair.exercise_id)?.composer_id == user_id
  if is_composer and is_theirs { Seat.composer } else { none }
}

pub fn State.save_work(edit self, pair_id: Str, take changed: Work) {
  @work.put(pair_id, Private(pair_id, changed))
}

pub fn State.has_pairs(self, exercise_id: Str) -> Bool {
  @pairs.count_by(it => it.exercise, exercise_id) > 0
}
