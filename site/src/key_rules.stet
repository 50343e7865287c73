// What an exercise's keys ask of a pair, in the same words for the students and the composer.
import ../../share/keys { Keys }
import ../../share/notation { all_notes }
import ../../share/score { Side }

pub view KeyRules(keys: Keys) {
  if keys.are_all_shared() and keys.sharing is :either { return }
  <p class="key-rules">
    if not keys.are_all_shared() {
      for side in Side.all {
        <b class="side-{side.name}">"{side.label} keys: {listed(keys, side)}."</b>
        " "
      }
    }
    if keys.sharing is :both { <b>"{keys.sharing.label}."</b> }
  </p>
}

fn listed(keys: Keys, side: Side) -> Text {
  all_notes.filter(note => keys.has(side, note)).map(note => "{note}").join(", ")
}
