// A pair's screen, as its two students and its composer see it.
import server/backend { User }
import ../share/score { Score, Side }
import ./access { Desk }
import ./account
import ./roles { Role }
import ./soundness
import ./state { Comment, State }
import ./verdicts
import ./work { Approval, HandIn, Seat, Versions }

pub data Player { side: Side, name: Text, approval: Approval }

pub data ShownComment { key id: Text, hand_in: Int, beat: Int?, text: Text, at: Moment }

pub data PairPage {
  key id: Text,
  exercise_id: Text,
  title: Text,
  advice: Text,
  composer: Text,
  seat: Seat,
  polos: Player,
  sangsih: Player,
  score: Score,
  versions: Versions,
  is_locked: Bool,
  is_closed: Bool,
  hand_ins: List<HandIn>,
  comments: List<ShownComment>,
}

fn player(db: State, desk: Desk, side: Side) -> Player {
  name = account.name_of(db, desk.pair.player_id(side))
  Player { side, name, approval: desk.work.approval(side) }
}

fn shown(id: Str, comment: Comment) -> ShownComment {
  Comment { hand_in, beat, text, at } = comment
  ShownComment { id, hand_in, beat, text, at }
}

export query get(user: User, db: State, id: Text) -> PairPage {
  spec belongs =
    db.plays_in(user.id, id) or (user.role > Role.student.rank() and db.oversees(user.id, id))
  claim if succeeds { belongs }
  claim if belongs and soundness.is_sound_at(db, id) { succeeds }

  // The notes and the version numbers are read together, so approving these numbers approves these
  // notes.
  claim if succeeds {
    result.id == id
      and verdicts.is_score_of(db, id, result.score)
      and db.saved_work(id) is some(saved)
      and result.versions == Versions { polos: saved.polos.version, sangsih: saved.sangsih.version }
      and result.hand_ins == saved.hand_ins
      and result.is_locked == saved.is_locked
  }

  who = access.viewer(user)
  desk = access.desk(db, who, id)
  PairPage {
    id,
    exercise_id: desk.pair.exercise_id,
    title: desk.exercise.title,
    advice: desk.exercise.advice,
    composer: account.name_of(db, desk.exercise.composer_id),
    seat: desk.seat,
    polos: player(db, desk, :polos),
    sangsih: player(db, desk, :sangsih),
    score: desk.score(),
    versions: desk.work.versions(),
    is_locked: desk.work.is_locked,
    is_closed: desk.exercise.is_closed,
    hand_ins: desk.work.hand_ins,
    comments: access.comments(db, who, id)
      .map(((comment_id, comment)) => shown(comment_id, comment)),
  }
}
