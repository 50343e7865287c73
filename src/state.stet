// What the server saves, and the rules that it follows. Rows are held in memory, and each change is
// synced to a log on disk before the reply is sent.
import server/members
import server/saved_state
import server/store
import ../share/difficulty
import ../share/notation { Melody, RunLimit }
import ./roles { Role }

// A form shows the message that follows each `where`.
pub type UserName = Text
  where not it.is_blank() and it.char_count() <= 100, "Enter a name of up to 100 characters."

pub type Title = Text
  where not it.is_blank() and it.char_count() <= 80, "Enter a title of up to 80 characters."

pub type Advice = Text where it.char_count() <= 1_000, "Keep this to 1,000 characters."

pub data Exercise {
  composer_id: Text,
  title: Title,
  advice: Advice,
  melody: Melody,
  run_limit: RunLimit,
} where difficulty.can_be_passed(melody, run_limit)

pub data ExerciseIndexes { composer: store.Index<Text> }

pub ExerciseIndexes is store.Indexes<Text, Exercise> {
  fn add_keys(edit self, _id: Text, exercise: Exercise) { @composer.add(exercise.composer_id) }
}

pub type State {
  // By user id. Show these to others, and not email addresses.
  pub names: store.Table<Text, UserName> = store.Table(),
  pub exercises: store.Table<Text, Exercise, store.InMemory, ExerciseIndexes> = store.Table(),
}

pub State is store.Tables

pub const database = saved_state.Database<State>.new()

// Users sign in with an email address that they've shown is theirs. Their session is in a cookie.
pub const store_options: saved_state.Options = saved_state.Options {
  members: members.Options {
    token_transport: :cookie,
    names: :confirmed_emails,
    // So that an admin who leaves can be removed by another. Any admin can then demote or disable
    // the rest, so say that in your README.
    top_role: Role.admin.rank(),
  },
}

pub State is saved_state.Stored {
  keeps_members = true
  keeps_jobs = true
  staff_role = Role.composer.rank()  // The lowest rank for an export that takes `Staff`.

  // This runs after every change, and if a rule is broken, nothing is saved. `stet prove` shows
  // that no mutation can break a rule that has a `proved require`.
  fn rules(before: State, after: State, edit tx: saved_state.Tx) {
    State { names, exercises } = after
    is_composer = tx.role >= Role.composer.rank()

    only_own_name = names.all_changes(before.names, (member_id, _, _) => member_id == tx.user_id)
    tx.guard_rule("only a composer can set someone else's name", only_own_name or is_composer)

    only_own_exercises = exercises.all_changes(before.exercises, (_, was, now) => {
      is_composer
        and (was?.composer_id else tx.user_id) == tx.user_id
        and (now?.composer_id else tx.user_id) == tx.user_id
    })

    kept_exercises = tx.keeps_rule("only its composer sets an exercise", only_own_exercises)
    proved require kept_exercises
  }
}
