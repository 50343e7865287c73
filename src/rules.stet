// What each rule in `State.rules` tests. Those about one pair's work are in work_rules.stet.
import server/private_rows { Private }
import server/saved_state { Tx }
import ./roles { Role }
import ./state { Comment, Exercise, State }
import ./work { Seat, Work }
import ./work_rules { Step }

fn is_by_composer(tx: Tx) -> Bool { tx.role >= Role.composer.rank() }

// A composer names the people whom they invite.
pub fn sets_only_own_name(before: State, after: State, tx: Tx) -> Bool {
  is_by_composer(tx) or after.names.all_changes(before.names, (id, _, _) => id == tx.user_id)
}

// ## Exercises and pairs

pub fn sets_only_own_exercises(before: State, after: State, tx: Tx) -> Bool {
  after.exercises.all_changes(before.exercises, (_, was, now) => {
    is_by_composer(tx)
      and (was?.composer_id else tx.user_id) == tx.user_id
      and (now?.composer_id else tx.user_id) == tx.user_id
  })
}

pub fn pairs_only_for_own_exercises(before: State, after: State, tx: Tx) -> Bool {
  after.pairs.all_changes(before.pairs, (_, was, now) => match (was, now) {
    (some(pair), none) | (none, some(pair)) =>
      is_by_composer(tx) and before.exercises.get(pair.exercise_id)?.composer_id == tx.user_id
    else => false
  })
}

pub fn keeps_what_pairs_are_judged_by(before: State, after: State) -> Bool {
  after.exercises.all_changes(before.exercises, (id, was, now) => {
    after.pairs.count_by(it => it.exercise, id) == 0
      or was is none
      or (was?.melody == now?.melody
        and was?.run_limit == now?.run_limit
        and was?.keys == now?.keys)
  })
}

// ## Work

pub fn keeps_work_with_its_pair(before: State, after: State) -> Bool {
  after.pairs.all_changes(before.pairs, (id, _, now) => after.work.has(id) == (now is not none))
    and after.work.all_changes(before.work, (pair_id, was, now) => {
      stored = now else return not after.pairs.has(pair_id)
      stored.owner == pair_id and (was is not none or is_blank(after, pair_id, stored))
    })
}

fn is_blank(db: State, pair_id: Str, stored: Private<Work>) -> Bool {
  exercise = exercise_of(db, pair_id) else return false
  inside(stored) == Work.blank(exercise.melody)
}

// Tests each edit of a pair's work.
pub fn all_steps(before: State, after: State, tx: Tx, rule: fn(Step) -> Bool) -> Bool {
  after.work.all_changes(before.work, (pair_id, was, now) => {
    (some(old_row), some(new_row)) = (was, now) else return true
    seat = before.seat_of(tx.user_id, is_by_composer(tx), pair_id)
    is_closing = closes(exercise_of(before, pair_id), exercise_of(after, pair_id))
    rule(Step { was: inside(old_row), now: inside(new_row), seat, is_closing })
  })
}

pub fn keeps_hand_ins(before: State, after: State, tx: Tx) -> Bool {
  all_steps(before, after, tx, work_rules.keeps_hand_ins)
    and after.work.all_changes(before.work, (_, was, now) => {
      now is not none or (was is some(removed) and inside(removed).hand_ins.is_empty())
    })
}

pub fn works_only_while_open(before: State, after: State) -> Bool {
  after.work.all_changes(before.work, (pair_id, was, now) => {
    was is none or now is none or exercise_of(before, pair_id)?.is_closed == false
  })
}

// `work_rules.hands_in_only_approved` says what a pair that's locked by this has handed in.
pub fn collects_at_closing(before: State, after: State) -> Bool {
  after.exercises.all_changes(before.exercises, (id, was, now) => {
    exercise = was else return true
    not closes(was, now) or before.pairs.all_with_key(it => it.exercise, id).keys().all(pair_id => {
      (some(old_row), some(new_row)) =
        (before.work.get(pair_id), after.work.get(pair_id)) else return true
      work_rules.collects_if_finished(inside(old_row), inside(new_row), exercise.puzzle())
    })
  })
}

fn closes(was: Exercise?, now: Exercise?) -> Bool {
  was?.is_closed == false and now?.is_closed == true
}

fn exercise_of(db: State, pair_id: Str) -> Exercise? {
  pair = try db.pairs.get(pair_id)
  db.exercises.get(pair.exercise_id)
}

// ## Comments

pub fn comments_only_as_composer(before: State, after: State, tx: Tx) -> Bool {
  after.comments.all_changes(before.comments, ((pair_id, _), _, now) => {
    before.seat_of(tx.user_id, is_by_composer(tx), pair_id) == Seat.composer
      and (now is none or (now is some(stored) and is_on_hand_in(before, pair_id, stored)))
  })
}

fn is_on_hand_in(db: State, pair_id: Str, stored: Private<Comment>) -> Bool {
  stored_work = db.work.get(pair_id) else return false
  stored.owner == pair_id and 0 <= inside(stored).hand_in < inside(stored_work).hand_ins.size
}

// Only `State.rules` and `State.invariants` may reach this, as a claim in main.stet says.
pub fn inside<T: Copy>(stored: Private<T>) -> T {
  stored.read(private_rows.read_as(stored.owner)) else panic("a row's owner can read it")
}
