// Where a pair write their parts, and where their composer looks at them.
import calls { Seen }
import widgets/toasts
import ../../share/notation { Line }
import ../../share/score { Score, Side }
import ../../src/pairs { PairPage }
import ../../src/parts
import ./findings { Findings }
import ./layout { BackLink, Shell }
import ./roll { Legend, Roll }
import ./sign_off { SignOff }

view PairScreen(id: Text) at "/pairs/{id}" in Shell {
  live pair = await Server.pairs.get(id)
  live own_side: Side? = if @pair.seat is :player(side) { side } else { none }
  live writable_side = if @pair.is_locked { none } else { @own_side }

  // A strike shows at once, before the server has it.
  live unsaved = Server.parts.set_beat.pending.filter(call => call.args.pair_id == id)
  live working_copy = {
    var shown = @pair.score
    if @writable_side is some(side) {
      for call in @unsaved {
        shown = shown.with_beat(side, call.args.beat, call.args.note)
      }
    }

    shown
  }

  <title>{@pair.title}</title>
  <main class="flow">
    <Heading pair={@pair}/>
    <div class="desk">
      <div class="main">
        <div class="card stack">
          <Roll
            score={@working_copy}
            mine={@writable_side}
            on.write={Server.parts.set_beat(id, value.beat, value.note)}
          />
          <Legend/>
          if @writable_side is some(side) {
            <WritingHelp pair_id={id} side={side} part={@working_copy.part(side)}/>
          }
        </div>
      </div>
      <div class="side">
        <SignOff pair={@pair} is_saving={not @unsaved.is_empty()}/>
        <Findings score={@working_copy}/>
      </div>
    </div>
  </main>
}

view Heading(pair: PairPage) {
  if pair.seat is :composer {
    <BackLink href="/exercises/{pair.exercise_id}" label="All pairs"/>
  } else {
    <BackLink href="/" label="Your exercises"/>
  }
  <header>
    <hgroup>
      <h1>{pair.title}</h1>
      <p>
        "Set by {pair.composer}. Nobody may strike more than {pair.score.run_limit.with_noun("beat", "beats")} in a row."
      </p>
    </hgroup>
  </header>
  if not pair.advice.is_blank() { <blockquote class="prose">{pair.advice}</blockquote> }
}

view WritingHelp(pair_id: Text, side: Side, part: Line) {
  <div class="help side-{side.name}">
    <p>
      <b>"You play {side.name}. "</b>
      "Tap a note to strike it, and again to rest."
      <span class="wide-only">
        " Or go on by typing: "
        <kbd>"1"</kbd>
        " to "
        <kbd>"7"</kbd>
        ", and "
        <kbd>"."</kbd>
        " for a rest."
      </span>
    </p>
    <button class="small" disabled={part.all(beat => beat is none)} on.click={clear(pair_id, part)}>
      "Clear my part"
    </button>
  </div>
}

action clear(pair_id: Text, part: Line) {
  overlap if running

  silence: Line = List.filled(part.size, none)
  await Server.parts.replace(pair_id, Seen.of(part), silence)
  if await toasts.show_with_button("Your part was cleared.", "Undo") {
    await Server.parts.replace(pair_id, Seen.of(silence), part)
  }
}
