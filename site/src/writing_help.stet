// How to write a part, and the button that clears it.
import calls { Seen }
import widgets/toasts
import ../../share/notation { Line }
import ../../share/score { Side }
import ../../src/parts

pub view WritingHelp(pair_id: Text, side: Side, part: Line) {
  <div class="help side-{side.name}">
    <p>
      <b>"You play {side.name}. "</b>
      "Tap a note to strike it, and again to rest."
      <span class="wide-only">
        " Or type "
        <kbd>"1"</kbd>
        " to "
        <kbd>"7"</kbd>
        ", and "
        <kbd>"."</kbd>
        " for a rest."
      </span>
    </p>
    <button class="small" disabled={part.all(beat => beat is none)} on.click={clear(pair_id, part)}>
      "Clear my part"
    </button>
  </div>
}

action clear(pair_id: Text, part: Line) {
  overlap if running

  silence: Line = List.filled(part.size, none)

  // allow(unchecked-edit): Undo puts back whatever this clears.
  await Server.parts.replace(pair_id, Seen.of(part), silence)
  if await toasts.show_with_button("Your part was cleared.", "Undo") {
    // allow(unchecked-edit): This is refused if they've written anything since.
    await Server.parts.replace(pair_id, Seen.of(silence), part)
  }
}
