// A pair's screen, as its two students and its composer see it.
import server/backend { User }
import ../share/score { Score, Side }
import ./access { Desk }
import ./account
import ./state { State }
import ./work { Approval, HandIn, Seat, Versions }

pub data Player { side: Side, name: Text, approval: Approval }

pub data PairPage {
  key id: Text,
  exercise_id: Text,
  title: Text,
  advice: Text,
  composer: Text,
  seat: Seat,
  polos: Player,
  sangsih: Player,
  score: Score,
  versions: Versions,
  is_locked: Bool,
  hand_ins: List<HandIn>,
}

fn player(db: State, desk: Desk, side: Side) -> Player {
  name = account.name_of(db, desk.pair.player_id(side))
  Player { side, name, approval: desk.work.approval(side) }
}

export query get(user: User, db: State, id: Text) -> PairPage {
  desk = access.desk(db, access.viewer(user), id)
  PairPage {
    id,
    exercise_id: desk.pair.exercise_id,
    title: desk.exercise.title,
    advice: desk.exercise.advice,
    composer: account.name_of(db, desk.exercise.composer_id),
    seat: desk.seat,
    polos: player(db, desk, :polos),
    sangsih: player(db, desk, :sangsih),
    score: desk.score(),
    versions: desk.work.versions(),
    is_locked: desk.work.is_locked,
    hand_ins: desk.work.hand_ins,
  }
}
