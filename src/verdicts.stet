// What a reply has to say about a pair, in terms of the saved rows alone. Only claims use these.
import ../share/score { Score }
import ../share/stage { Stage }
import ./soundness
import ./state { Exercise, State }

pub spec fn exercise_of(db: State, pair_id: Str) -> Exercise? {
  db.exercises.row((try db.pairs.row(pair_id)).exercise_id)
}

// The score is this pair's saved parts, over its own exercise's melody, limit and keys.
pub spec fn is_score_of(db: State, pair_id: Str, score: Score) -> Bool {
  exercise_of(db, pair_id) is some(exercise)
    and db.saved_work(pair_id) is some(saved)
    and score.melody == exercise.melody
    and score.run_limit == exercise.run_limit
    and score.keys == exercise.keys
    and score.polos == saved.polos.notes
    and score.sangsih == saved.sangsih.notes
}

// "Passed" and "Doesn't pass" are said only of parts that are handed in, and by their score.
pub spec fn is_verdict_on(db: State, pair_id: Str, score: Score, stage: Stage) -> Bool {
  is_locked = db.saved_work(pair_id)?.is_locked == true
  is_score_of(db, pair_id, score)
    and (stage is :passed) == (is_locked and score.passes())
    and (stage is :not_passed) == (is_locked and not score.passes())
}

// So the verdict in a list is on the very parts that both students approved and handed in.
pub proof fn verdict_is_on_the_hand_in(db: State, pair_id: Text, score: Score, stage: Stage) {
  require soundness.is_sound(db) and is_verdict_on(db, pair_id, score, stage)
  require stage.is_handed_in()
  claim db.saved_work(pair_id) is some(saved)
    and saved.hand_ins.last() is some(latest)
    and latest.polos == score.polos
    and latest.sangsih == score.sangsih
    and saved.polos.approved == latest.versions
    and saved.sangsih.approved == latest.versions
}
