// The lists of pairs: a student's own, and those in a composer's exercises.
import server/backend { Staff, User }
import ../share/keys { Keys }
import ../share/notation { Melody, RunLimit }
import ../share/score { Score, Side }
import ../share/stage { Stage }
import ./access { Desk, Viewer }
import ./account
import ./roles { Role }
import ./state { Exercise, State }
import ./verdicts

// `comments` counts those on the latest hand-in.
pub data Progress { stage: Stage, score: Score, comments: Int, awaits_comment: Bool }

pub data OwnPair {
  key id: Text,
  title: Text,
  side: Side,
  partner: Text,
  has_approved: Bool,
  progress: Progress,
}

pub data ListedExercise {
  key id: Text,
  title: Text,
  melody: Melody,
  run_limit: RunLimit,
  is_closed: Bool,
  pairs: Int,
  passed: Int,
  awaiting_comment: Int,
}

// A student has only `own_pairs`. Someone who has since become a composer may have both.
pub data Home { is_composer: Bool, own_pairs: List<OwnPair>, exercises: List<ListedExercise> }

pub data ListedPair {
  key id: Text,
  polos: Text,
  sangsih: Text,
  student_ids: List<Text>,
  can_be_removed: Bool,
  progress: Progress,
}

pub data OtherExercise { key id: Text, title: Text }

pub data ExercisePage {
  key id: Text,
  title: Text,
  advice: Text,
  melody: Melody,
  run_limit: RunLimit,
  keys: Keys,
  is_closed: Bool,
  pairs: List<ListedPair>,
  others_with_pairs: List<OtherExercise>,
}

pub fn stage_of(desk: Desk) -> Stage {
  // Nobody is told that they've passed unless parts that pass were handed in.
  claim (result is :passed) == (desk.work.is_locked and desk.score().passes())
  claim result.is_handed_in() == desk.work.is_locked

  work = desk.work
  if work.is_locked { return stage.of_hand_in(desk.score()) }
  if desk.exercise.is_closed { return :unfinished }
  if work.has_both_approvals() { return :agreed }
  if Side.all.any(side => work.approval(side) is :given) { return :half_approved }
  if not work.hand_ins.is_empty() { return :sent_back }
  if work.polos.version == 0 and work.sangsih.version == 0 { :not_started } else { :writing }
}

spec fn Progress.is_of(self, db: State, pair_id: Str) -> Bool {
  verdicts.is_verdict_on(db, pair_id, @score, @stage)
}

fn progress_of(db: State, who: Viewer, pair_id: Str) -> Progress {
  claim if succeeds { result.is_of(db, pair_id) }

  desk = access.desk(db, who, pair_id)
  latest = desk.work.hand_ins.size - 1
  comments = access.comments(db, who, pair_id).count(((_, comment)) => comment.hand_in == latest)
  awaits_comment = desk.work.is_locked and comments == 0
  Progress { stage: stage_of(desk), score: desk.score(), comments, awaits_comment }
}

fn own_pair(db: State, who: Viewer, id: Str) -> OwnPair {
  desk = access.desk(db, who, id)
  side = desk.own_side()
  OwnPair {
    id,
    title: desk.exercise.title,
    side,
    partner: account.name_of(db, desk.pair.player_id(side.other())),
    has_approved: desk.work.approval(side) is :given,
    progress: progress_of(db, who, id),
  }
}

fn listed(db: State, who: Viewer, id: Str, exercise: Exercise) -> ListedExercise {
  pairs = access.pairs_in(db, who, id).map(((pair_id, _)) => progress_of(db, who, pair_id))
  ListedExercise {
    id,
    title: exercise.title,
    melody: exercise.melody,
    run_limit: exercise.run_limit,
    is_closed: exercise.is_closed,
    pairs: pairs.size,
    passed: pairs.count(pair => pair.stage is :passed),
    awaiting_comment: pairs.count(pair => pair.awaits_comment),
  }
}

export query home(user: User, db: State) -> Home {
  claim if succeeds {
    every shown in result.own_pairs {
      db.plays_in(user.id, shown.id)
        and verdicts.exercise_of(db, shown.id)?.title == shown.title
        and shown.progress.is_of(db, shown.id)
    }
  }

  claim if succeeds {
    every shown in result.exercises {
      user.role > Role.student.rank() and db.exercises.row(shown.id)?.composer_id == user.id
    }
  }

  who = access.viewer(user)
  Home {
    is_composer: who.is_composer,
    own_pairs: access.own_pair_ids(db, who).map(id => own_pair(db, who, id)),
    exercises: access.exercises_by(db, who).map(((id, exercise)) => listed(db, who, id, exercise)),
  }
}

fn listed_pair(db: State, who: Viewer, id: Str) -> ListedPair {
  Desk { pair, work, .. } = access.desk(db, who, id)
  ListedPair {
    id,
    polos: account.name_of(db, pair.polos_id),
    sangsih: account.name_of(db, pair.sangsih_id),
    student_ids: [pair.polos_id, pair.sangsih_id],
    can_be_removed: work.hand_ins.is_empty(),
    progress: progress_of(db, who, id),
  }
}

export query exercise(composer: Staff, db: State, id: Text) -> ExercisePage {
  claim if succeeds {
    every shown in result.pairs {
      db.pairs.row(shown.id)?.exercise_id == id and shown.progress.is_of(db, shown.id)
    }
  }

  who = access.staff_viewer(composer)
  Exercise { title, advice, melody, run_limit, keys, is_closed, .. } =
    access.own_exercise(db, who, id)
  pairs = access.pairs_in(db, who, id).map(((pair_id, _)) => listed_pair(db, who, pair_id))
  others_with_pairs = access.exercises_by(db, who)
    .filter(((other_id, _)) => other_id != id and db.has_pairs(other_id))
    .map(((other_id, other)) => OtherExercise { id: other_id, title: other.title })

  ExercisePage { id, title, advice, melody, run_limit, keys, is_closed, pairs, others_with_pairs }
}
