// What the server saves, and the rules that it follows. Rows are held in memory, and each change is
// synced to a log on disk before the reply is sent.
import server/members
import server/saved_state
import server/store
import ../share/difficulty
import ../share/notation { Melody, RunLimit }
import ../share/score { Side }
import ./roles { Role }

// A form shows the message that follows each `where`.
pub type UserName = Text
  where not it.is_blank() and it.char_count() <= 100, "Enter a name of up to 100 characters."

pub type Title = Text
  where not it.is_blank() and it.char_count() <= 80, "Enter a title of up to 80 characters."

pub type Advice = Text where it.char_count() <= 1_000, "Keep this to 1,000 characters."

pub data Exercise {
  composer_id: Text,
  title: Title,
  advice: Advice,
  melody: Melody,
  run_limit: RunLimit,
} where difficulty.can_be_passed(melody, run_limit)

pub data ExerciseIndexes { composer: store.Index<Text> }

pub ExerciseIndexes is store.Indexes<Text, Exercise> {
  fn add_keys(edit self, _id: Text, exercise: Exercise) { @composer.add(exercise.composer_id) }
}

pub data Pair { exercise_id: Text, polos_id: Text, sangsih_id: Text } where polos_id != sangsih_id

pub fn Pair.player_id(self, side: Side) -> Str {
  if side is :polos { @polos_id } else { @sangsih_id }
}

pub data PairIndexes { exercise: store.Index<Text>, student: store.Index<Text> }

pub PairIndexes is store.Indexes<Text, Pair> {
  fn add_keys(edit self, _id: Text, pair: Pair) {
    @exercise.add(pair.exercise_id)
    @student.add(pair.polos_id)
    @student.add(pair.sangsih_id)
  }
}

pub type State {
  // By user id. Show these to others, and not email addresses.
  pub names: store.Table<Text, UserName> = store.Table(),
  pub exercises: store.Table<Text, Exercise, store.InMemory, ExerciseIndexes> = store.Table(),
  pub pairs: store.Table<Text, Pair, store.InMemory, PairIndexes> = store.Table(),
}

pub State is store.Tables

pub const database = saved_state.Database<State>.new()

// Users sign in with an email address that they've shown is theirs. Their session is in a cookie.
pub const store_options: saved_state.Options = saved_state.Options {
  members: members.Options {
    token_transport: :cookie,
    names: :confirmed_emails,
    // So that an admin who leaves can be removed by another. Any admin can then demote or disable
    // the rest, so say that in your README.
    top_role: Role.admin.rank(),
  },
}

pub State is saved_state.Stored {
  keeps_members = true
  keeps_jobs = true
  staff_role = Role.composer.rank()  // The lowest rank for an export that takes `Staff`.

  // This runs after every change, and if a rule is broken, nothing is saved. `stet prove` shows
  // that no mutation can break a rule that has a `proved require`.
  fn rules(before: State, after: State, edit tx: saved_state.Tx) {
    State { names, exercises, pairs } = after
    is_composer = tx.role >= Role.composer.rank()

    only_own_name = names.all_changes(before.names, (member_id, _, _) => member_id == tx.user_id)
    tx.guard_rule("only a composer can set someone else's name", only_own_name or is_composer)

    only_own_exercises = exercises.all_changes(before.exercises, (_, was, now) => {
      is_composer
        and (was?.composer_id else tx.user_id) == tx.user_id
        and (now?.composer_id else tx.user_id) == tx.user_id
    })

    kept_exercises = tx.keeps_rule("only its composer sets an exercise", only_own_exercises)
    proved require kept_exercises

    only_own_pairs = pairs.all_changes(before.pairs, (_, was, now) => match (was, now) {
      (some(pair), none) | (none, some(pair)) =>
        is_composer and before.exercises.get(pair.exercise_id)?.composer_id == tx.user_id
      else => false
    })

    kept_pairs = tx.keeps_rule(
      "only the composer makes or removes a pair, and nobody edits one",
      only_own_pairs,
    )
    proved require kept_pairs

    same_task = exercises.all_changes(before.exercises, (id, was, now) => {
      pairs.count_by(it => it.exercise, id) == 0
        or was is none
        or (was?.melody == now?.melody and was?.run_limit == now?.run_limit)
    })

    kept_task = tx.keeps_rule("the melody and the limit never change under a pair", same_task)
    proved require kept_task
  }
}

pub fn State.has_pairs(self, exercise_id: Str) -> Bool {
  @pairs.count_by(it => it.exercise, exercise_id) > 0
}
