// A pair's hand-ins, and what the composer has said about each.
import icons { Icon }
import locale
import widgets/dialog
import widgets/relative_time { RelativeTime }
import ../../share/stage
import ../../src/comments
import ../../src/pairs { PairPage, ShownComment }
import ./tries

// A new comment goes on the hand-in at `in_focus`.
pub view Feedback(pair: PairPage, in_focus: Int) {
  <div id="comments" class="card stack feedback">
    <h2>"Comments from {pair.composer}"</h2>
    for position in reverse 0..pair.hand_ins.size key position {
      comments = pair.comments.filter(comment => comment.hand_in == position)
      <div class="stack hand-in">
        <HandInHeading pair={pair} position={position}/>
        for comment in comments { <CommentRow pair={pair} comment={comment}/> }
        is_offered = pair.seat is :composer and position == in_focus
        if comments.is_empty() and not is_offered { <p class="muted">"No comments yet."</p> }
        <CommentForm
          pair_id={pair.id}
          position={position}
          beats={pair.score.melody.size}
          is_offered={is_offered}
        />
      </div>
    }
  </div>
}

view HandInHeading(pair: PairPage, position: Int) {
  handed_in = tries.score_of_hand_in(pair, position) else return
  verdict = stage.of_hand_in(handed_in)

  <div class="row">
    <h3>"Hand-in {position + 1}"</h3>
    <span class="badge {verdict.tone}">{verdict.label}</span>
    if pair.hand_ins[position].is_collected { <small class="muted">"Collected at closing"</small> }
    <small class="muted end">{locale.date_time(pair.hand_ins[position].at)}</small>
  </div>
}

view CommentRow(pair: PairPage, comment: ShownComment) {
  fn ask_and_delete() {
    if await dialog.confirm("Delete this comment?", accept: "Delete", is_destructive: true) {
      await Server.comments.delete(pair.id, comment.id)
    }
  }

  <div class="comment">
    <div>
      <p class="prose">
        if comment.beat is some(beat) { <b>"Beat {beat + 1}: "</b> }
        {comment.text}
      </p>
      <small class="muted"><RelativeTime at={comment.at} is_past={true}/></small>
    </div>
    if pair.seat is :composer {
      <button
        class="ghost icon small"
        aria-label="Delete “{comment.text}”"
        on.click={await ask_and_delete()}
      >
        <Icon name={icons.trash_2}/>
      </button>
    }
  </div>
}

// Once a comment is begun, its form stays until it's sent, whichever hand-in is then in focus.
view CommentForm(pair_id: Text, position: Int, beats: Int, is_offered: Bool) {
  var is_begun = false

  if not (is_offered or @is_begun) { return }
  <form
    aria-label="Comment on hand-in {position + 1}"
    on.input={@is_begun = true}
    on.submit={
      await Server.comments.add(pair_id, position, form)
      form.reset()
      @is_begun = false
    }
  >
    <div>
      <textarea
        name="text"
        rows="2"
        aria-label="Your comment"
        placeholder="What worked, and what might they try next?"
        required
      ></textarea>
    </div>
    <div class="row">
      <select name="beat" aria-label="What it's about">
        <option value="">"On the whole pattern"</option>
        for beat in 0..beats key beat { <option value={beat}>"On beat {beat + 1}"</option> }
      </select>
      <button class="primary end">"Comment"</button>
    </div>
  </form>
}
