// Where a pair write their parts, and where their composer looks at them.
import widgets/tabs
import ../../share/score { Side }
import ../../src/pairs { PairPage }
import ../../src/parts
import ./feedback { Feedback }
import ./findings { Findings }
import ./gamelan
import ./key_rules { KeyRules }
import ./layout { BackLink, Shell }
import ./playback { Transport }
import ./roll { Legend, Roll }
import ./roll_input { Writing }
import ./sign_off { SignOff }
import ./tries
import ./wording
import ./writing_help { WritingHelp }

view PairScreen(id: Text) at "/pairs/{id}" in Shell {
  live pair = await Server.pairs.get(id)

  live latest_try = tries.latest(@pair)
  var earlier_try: Int? = none
  live shown_try = @earlier_try else @latest_try
  live hand_in_in_focus = min(@shown_try, @pair.hand_ins.size - 1)

  live writable_side: Side? = match @pair.seat {
    :player(side) if not (@pair.is_locked or @pair.is_closed) and @earlier_try is none => side
    else => none
  }

  live unsaved = Server.parts.set_beat.pending
    .filter(call => call.args.pair_id == id)
    .map(call => Writing { beat: call.args.beat, note: call.args.note })
  live shown = tries.on_show(@pair, @earlier_try, @writable_side, @unsaved)

  var playing: Int? = none

  fn write(writing: Writing) {
    if @playing is none and writing.note is some(note) { gamelan.strike(note) }
    Server.parts.set_beat(id, writing.beat, writing.note)
  }

  <title>{@pair.title}</title>
  <main class="flow">
    <Heading pair={@pair}/>
    <div class="desk">
      <div class="main">
        <div class="card stack">
          <Transport score={@shown} on.beat={@playing = value}/>
          <Tries
            hand_ins={@pair.hand_ins.size}
            latest={@latest_try}
            shown={@shown_try}
            on.select={@earlier_try = if value == @latest_try { none } else { value }}
          >
            if @writable_side is some(side) {
              <WritingHelp pair_id={id} side={side} part={@shown.part(side)}/>
            }
            <Roll
              score={@shown}
              mine={@writable_side}
              pins={@pair.comments
                .filter(it => it.hand_in == @hand_in_in_focus)
                .filter_map(it => it.beat)}
              playing={@playing}
              on.write={write(value)}
            />
          </Tries>
          <Legend keys={@shown.keys}/>
        </div>
        if not @pair.hand_ins.is_empty() { <Feedback pair={@pair} in_focus={@hand_in_in_focus}/> }
      </div>
      <div class="side">
        // Nobody should approve or send back one try while they're looking at another.
        if @earlier_try is some(position) {
          <div class="card stack">
            <p>"This is hand-in {position + 1}, which was sent back."</p>
            <button on.click={@earlier_try = none}>"Back to the latest"</button>
          </div>
        } else {
          <SignOff pair={@pair} is_saving={not @unsaved.is_empty()}/>
        }
        <Findings score={@shown} playing={@playing}/>
      </div>
    </div>
  </main>
}

view Heading(pair: PairPage) {
  if pair.seat is :composer {
    <BackLink href="/exercises/{pair.exercise_id}" label="All pairs"/>
  } else {
    <BackLink href="/" label="Your parts"/>
  }
  <header>
    <hgroup>
      <h1>{pair.title}</h1>
      <p>"Set by {pair.composer}. {wording.limit(pair.score.run_limit)}"</p>
      <KeyRules keys={pair.score.keys}/>
    </hgroup>
  </header>
  if not pair.advice.is_blank() { <blockquote class="prose">{pair.advice}</blockquote> }
}

// Puts tabs over the roll, once there's more than one try.
view Tries(hand_ins: Int, latest: Int, shown: Int, on.select: Int, children: view()) {
  if latest == 0 {
    children()
  } else {
    <tabs.Tabs
      id="tries"
      aria-label="Tries"
      items={List.filled_by(latest + 1, position => Int(position))}
      selected={shown}
      on.select={on.select(value)}
    >
      view label(position) {
        if position < hand_ins { "Hand-in {position + 1}" } else { "Working copy" }
      }
    </tabs.Tabs>
    <tabs.Panel id="tries" class="stack">children()</tabs.Panel>
  }
}
