// Warns the composer that no pair could pass an exercise, or that one student could alone.
import ../../share/difficulty
import ../../share/puzzle { Puzzle }

pub view Fairness(puzzle: Puzzle) {
  if difficulty.obstacle(puzzle) is some(obstacle) {
    <p class="alert danger">{obstacle.reason()}</p>
  } else if difficulty.can_be_played_alone(puzzle) {
    <p class="alert warning">
      "With these keys and this limit, one student could play the whole melody alone and still pass."
    </p>
  }
}
