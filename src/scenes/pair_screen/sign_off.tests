// Approving, handing in and sending back.
import test_tabs { BrowserTab, css }
import server/scenarios { becomes_true, wait }
import ../../comments
import ../../lessons { after_first_try, Lesson, start_lesson, write_part }
import ../../main { play }

with scenarios, test_tabs

fn approvals(tab: BrowserTab) -> List<Text> { tab.texts(css(".players .badge")) }

test "both approve, one hands in, and the other's roll locks" {
  play(() => {
    lesson = start_lesson("3565")
    write_part(lesson.polos, lesson.pair_id, "3.6.")
    write_part(lesson.sangsih, lesson.pair_id, ".5.5")
    (ayu, budi) = (lesson.open_pair(lesson.polos), lesson.open_pair(lesson.sangsih))
    budi.click("Approve both parts")
    expect budi.is_disabled("Hand in") and budi.is_visible("Waiting for ayu to approve.")
    wait(2s)
    expect ayu.texts(css(".players b")) == ["ayu", "budi"]
    expect approvals(ayu) == ["Not approved", "Approved"]

    ayu.click("Approve both parts")
    wait(2s)
    expect budi.count(css(".roll button")) == 20
    ayu.click("Hand in")
    expect becomes_true(2s, () => budi.has_text(css(".sign-off"), "Handed in"))
    expect budi.count(css(".roll button")) == 0 and not budi.is_visible("Clear my part")
  })
}

test "a strike after approving shows that both have to approve again" {
  play(() => {
    lesson = start_lesson("3565")
    lesson.agree_on("3.6.", ".5.5")
    tab = lesson.open_pair(lesson.polos)
    tab.set_network(:late_request(2s))
    tab.click("Beat 2, note 5")
    expect tab.is_disabled("Hand in")
    wait(10s)
    expect approvals(tab) == ["Approval lapsed", "Approval lapsed"]
    expect tab.is_enabled("Approve both parts")
  })
}

test "a student can't approve while their roll shows a strike that isn't saved yet" {
  play(() => {
    lesson = start_lesson("3565")
    tab = lesson.open_pair(lesson.polos)
    tab.set_network(:late_request(2s))
    tab.click("Beat 1, note 3")
    expect tab.is_disabled("Approve both parts")
    tab.set_network(:ok)
    wait(10s)
    tab.click("Approve both parts")
    expect lesson.page().polos.approval is :given and lesson.page().versions.polos == 1
  })
}

test "an approval that's overtaken by the partner's strike is refused, and says why" {
  play(() => {
    lesson = start_lesson("3565")
    tab = lesson.open_pair(lesson.polos)
    tab.set_network(:late_request(2s))
    tab.click("Approve both parts")
    write_part(lesson.sangsih, lesson.pair_id, "1111")
    expect becomes_true(10s, () => tab.has_text(css("body"), "A part has just changed."))
    expect lesson.page().polos.approval is :not_given
  })
}

test "handing in parts that don't pass takes a second press, and happens once" {
  play(() => {
    lesson = start_lesson("3565")
    lesson.agree_on("3...", ".5.5")
    tab = lesson.open_pair(lesson.sangsih)
    tab.click("Hand in")
    expect tab.has_text(css("dialog"), "Still to fix: 1 gap.") and not lesson.page().is_locked
    tab.set_network(each(:ok, :lost_reply(1)))
    tab.click("Hand in anyway")
    wait(45s)
    expect lesson.page().hand_ins.size == 1
  })
}

test "a student withdraws an approval, and the composer sends a hand-in back" {
  play(() => {
    lesson = start_lesson("3565")
    lesson.agree_on("3.6.", ".5.5")
    (budi, made) = (lesson.open_pair(lesson.sangsih), lesson.open_pair(lesson.composer))
    expect made.count(css(".sign-off button")) == 0
    budi.click("Withdraw approval")
    expect approvals(budi) == ["Approved", "Not approved"]
    ayu = lesson.open_pair(lesson.polos)
    expect ayu.is_disabled("Hand in") and ayu.is_visible("Waiting for budi to approve.")

    lesson.approve(lesson.sangsih)
    lesson.hand_in()
    made.reload()
    made.click("Send back for another try")
    expect becomes_true(2s, () => approvals(budi) == ["Not approved", "Not approved"])
    expect budi.is_enabled("Beat 1, note 3")
  })
}

test "each hand-in was just now for a minute, and then a minute ago" {
  play(() => {
    lesson = start_lesson("3565")
    tab = lesson.open_pair(lesson.sangsih)
    for _ in 0..2 {
      lesson.agree_on("3.6.", ".5.5")
      lesson.hand_in()

      // The comments' times keep the page's clock ticking at other moments.
      wait(17s)
      lesson.composer.send(Server.comments.add(lesson.pair_id, 0, "Good.", none))
      var said = List<Text>()
      for _ in 0..80 {
        [words] = tab.texts(css(".handed-in")) else panic("it's said once")
        if said.last() != words { said.push(words) }
        wait(1s)
      }

      expect said == ["Handed in just now", "Handed in 1 minute ago"]
      lesson.send_back()
    }
  })
}

// ## The notice after a send-back

// The pair's hand-in of the longest melody, with a comment.
fn after_long_try() -> Lesson {
  lesson = start_lesson("1234 567.".repeat(4))
  lesson.agree_on("12.4 5...".repeat(4), "..3. .67.".repeat(4))
  lesson.hand_in()
  lesson.composer.send(Server.comments.add(lesson.pair_id, 0, "Try it faster.", none))
  lesson
}

test "both students are told of a send-back beside the approvals, until they hand in again" {
  play(() => {
    lesson = after_long_try()
    tab = lesson.open_pair(each(copy lesson.polos, copy lesson.sangsih))
    notice = css(".sign-off .sent-back")
    expect tab.count(notice) == 0
    lesson.send_back()
    wait(2s)
    expect tab.texts(notice) == ["made sent this back. Read the comments"]
    write_part(lesson.polos, lesson.pair_id, "1...".repeat(8))
    for student in [copy lesson.polos, copy lesson.sangsih] {
      lesson.approve(student)
      wait(2s)
      expect tab.count(notice) == 1
    }

    lesson.hand_in()
    wait(2s)
    expect tab.count(notice) == 0
  })
}

test "a send-back links to the comments only while that hand-in has one" {
  play(() => {
    lesson = after_first_try()
    Lesson { composer, pair_id, .. } = lesson
    lesson.send_back()
    tab = lesson.open_pair(each(copy lesson.polos, copy lesson.sangsih))
    notice = css(".sign-off .sent-back")
    expect tab.texts(notice) == ["made sent this back."]
    composer.send(Server.comments.add(pair_id, 0, "Who takes the 6?", none))
    wait(2s)
    expect tab.texts(notice) == ["made sent this back. Read the comments"]

    // A comment on an earlier hand-in doesn't count.
    lesson.agree_on("3.6.", ".5..")
    lesson.hand_in()
    lesson.send_back()
    wait(2s)
    expect tab.texts(notice) == ["made sent this back."]
    composer.send(Server.comments.add(pair_id, 1, "And the last 5?", none))
    wait(2s)
    expect tab.is_visible("Read the comments")
    composer.send(Server.comments.delete(pair_id, lesson.page().comments[1].id))
    wait(2s)
    expect tab.texts(notice) == ["made sent this back."]
  })
}

test "a pair that has never handed in isn't told of a send-back" {
  play(() => {
    lesson = start_lesson()
    expect lesson.open_pair(lesson.polos).count(css(".sent-back")) == 0
  })
}

test "the link beside the approvals brings the comments into view, each time" {
  set_time_limit(2m)
  play(() => {
    lesson = after_long_try()
    lesson.send_back()
    tab = lesson.open_pair(lesson.sangsih)
    (width, height) = each((360, 640), (1200, 700))
    tab.resize(width, height)
    for _ in 0..2 {
      tab.click("Hear both")
      expect tab.bounding_box(css(".comment")).y > F64(height)
      tab.click("Read the comments")
      wait(1s)
      (header, comment) =
        (tab.bounding_box(css(".shell > header")), tab.bounding_box(css(".comment")))
      expect tab.bounding_box(css(".feedback h2")).y >= max(0.0, header.y + header.height)
      expect comment.y + comment.height <= F64(height)
    }
  })
}
