// Who has approved the parts, and the buttons that approve, hand in and send back.
import avatar { Avatar }
import calls { Seen }
import icons { Icon }
import locale
import widgets/dialog
import widgets/relative_time { RelativeTime }
import ../../share/score { Side }
import ../../src/handing_in
import ../../src/pairs { PairPage, Player }
import ./wording

// While `is_saving`, the roll shows strikes that aren't in any version yet.
pub view SignOff(pair: PairPage, is_saving: Bool) {
  <div class="card stack sign-off">
    <ul class="players">
      <PlayerRow player={pair.polos}/>
      <PlayerRow player={pair.sangsih}/>
    </ul>
    if pair.seat is :player(_) and not pair.is_locked and not pair.hand_ins.is_empty() {
      <p class="alert warning sent-back" role="status">
        <span>
          "{pair.composer} sent this back. "
          if pair.comments.any(comment => comment.hand_in == pair.hand_ins.size - 1) {
            <a href="#comments">"Read the comments"</a>
          }
        </span>
      </p>
    }
    if pair.is_locked {
      <HandedIn pair={pair}/>
    } else if pair.is_closed {
      <p class="muted">"This exercise was closed before these parts were handed in."</p>
    } else if pair.seat is :player(side) {
      <Decision pair={pair} side={side} is_saving={is_saving}/>
    } else {
      <p class="muted">"They're still working. You can comment once they've handed in."</p>
    }
  </div>
}

view PlayerRow(player: Player) {
  <li class="side-{player.side.name}">
    <Avatar name={player.name}/>
    <div><b>{player.name}</b><small>{player.side.label}</small></div>
    match player.approval {
      :given => <span class="badge success"><Icon name={icons.check}/>"Approved"</span>
      :lapsed => <span class="badge warning">"Approval lapsed"</span>
      :not_given => <span class="badge">"Not approved"</span>
    }
  </li>
}

view Decision(pair: PairPage, side: Side, is_saving: Bool) {
  live me = if side is :polos { pair.polos } else { pair.sangsih }
  live partner = if side is :polos { pair.sangsih } else { pair.polos }

  // `deciding_on` would stop the first press after each of their partner's strikes.
  // allow(unchecked-edit): The parts are meant to keep changing while a student watches.
  live seen = Seen.of(pair.versions)

  if @me.approval is not :given {
    <button
      class="primary"
      disabled={is_saving}
      on.click={await Server.handing_in.approve(pair.id, @seen)}
    >
      "Approve both parts"
    </button>
    <p class="muted">
      "To hand in, you both approve. Any change after that means approving again."
    </p>
  } else {
    is_agreed = @partner.approval is :given
    <div class="row">
      <button class="primary" disabled={is_saving or not is_agreed} on.click={await hand_in(pair)}>
        "Hand in"
      </button>
      <button class="ghost" on.click={await Server.handing_in.withdraw_approval(pair.id)}>
        "Withdraw approval"
      </button>
    </div>
    <p class="muted">
      if is_agreed {
        "You've both approved. Either of you can hand in."
      } else {
        "Waiting for {@partner.name} to approve."
      }
    </p>
  }
}

fn hand_in(pair: PairPage) {
  // allow(unchecked-edit): Any change since they approved has already taken the button away.
  (id, seen) = (copy pair.id, Seen.of(pair.versions))
  if not pair.score.passes() {
    detail = "Still to fix: {wording.faults(pair.score.tally())}. Only {pair.composer} can unlock the parts afterward."
    question = "Hand in parts that don't pass?"
    if not await dialog.confirm(question, detail: detail, accept: "Hand in anyway") { return }
  }

  await Server.handing_in.hand_in(id, seen)
}

view HandedIn(pair: PairPage) {
  live decision = calls.deciding_on(pair.hand_ins.size)

  if pair.hand_ins.last() is some(latest) {
    <p class="handed-in" role="status">
      <Icon name={icons.lock}/>
      <span>"Handed in " <HowLongAgo key={pair.hand_ins.size} at={latest.at}/></span>
    </p>
  }
  if pair.is_closed {
    <p class="muted">"This exercise has been closed."</p>
  } else if pair.seat is :composer {
    <button on.click={await Server.handing_in.send_back(pair.id, @decision.seen)}>
      "Send back for another try"
    </button>
  } else {
    <p class="muted">"The parts are locked, unless {pair.composer} sends them back."</p>
  }
}

// For the first minute, RelativeTime would say only "now".
view HowLongAgo(at: Moment) {
  var is_recent = Clock.now() < at + 1m

  task grow_old {
    while Clock.now() < at + 1m { await sleep(at + 1m - Clock.now()) }
    @is_recent = false
  }

  if @is_recent {
    <time datetime="{at}" title={locale.date_time(at)}>"just now"</time>
  } else {
    <RelativeTime at={at} is_past={true}/>
  }
}
