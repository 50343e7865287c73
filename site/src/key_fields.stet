// The part of the composer's form that gives each part its keys.
import editing { Draft }
import ../../share/keys { Keys, PartKeys, Sharing }
import ../../share/notation { all_notes }
import ../../share/score { Side }

pub view KeyFields(edit draft: Draft<Keys>, is_fixed: Bool) {
  <KeyChoice side={:polos} chosen={edit @draft.polos} is_fixed={is_fixed}/>
  <KeyChoice side={:sangsih} chosen={edit @draft.sangsih} is_fixed={is_fixed}/>
  <fieldset disabled={is_fixed}>
    <legend>"A key that both parts have is shared"</legend>
    for sharing in Sharing.all {
      <label>
        <input type="radio" name="sharing" value={sharing.name} checked={edit @draft.sharing}/>
        {sharing.label}
      </label>
    }
  </fieldset>
}

view KeyChoice(side: Side, edit chosen: Draft<PartKeys>, is_fixed: Bool) {
  <fieldset class="side-{side.name}" disabled={is_fixed}>
    <legend>"{side.label} keys"</legend>
    <div class="notes">
      for note in all_notes {
        <label>
          <input
            type="checkbox"
            aria-label="{side.label} key {note}"
            value={note}
            checked={edit @chosen}
          />
          {note}
        </label>
      }
    </div>
    if @chosen.value() is none {
      <p class="alert danger">"Choose at least one key for {side.name}."</p>
    }
  </fieldset>
}
