import test_tabs { BrowserTab, css }
import server/scenarios { becomes_true, wait }
import ../comments
import ../lessons { start_lesson, write_part }
import ../main { play }

with scenarios, test_tabs

fn approvals(tab: BrowserTab) -> List<Text> { tab.texts(css(".players .badge")) }

test "both approve, one hands in, and the other's roll locks" {
  play(() => {
    lesson = start_lesson("3565")
    write_part(lesson.polos, lesson.pair_id, "3.6.")
    write_part(lesson.sangsih, lesson.pair_id, ".5.5")
    (ayu, budi) = (lesson.open_pair(lesson.polos), lesson.open_pair(lesson.sangsih))
    budi.click("Approve both parts")
    expect budi.is_disabled("Hand in") and budi.is_visible("Waiting for ayu to approve.")
    wait(2s)
    expect ayu.texts(css(".players b")) == ["ayu", "budi"]
    expect approvals(ayu) == ["Not approved", "Approved"]

    ayu.click("Approve both parts")
    wait(2s)
    expect budi.count(css(".roll button")) == 20
    ayu.click("Hand in")
    expect becomes_true(2s, () => budi.has_text(css(".sign-off"), "Handed in"))
    expect budi.count(css(".roll button")) == 0 and not budi.is_visible("Clear my part")
  })
}

test "a strike after approving shows that both have to approve again" {
  play(() => {
    lesson = start_lesson("3565")
    lesson.agree_on("3.6.", ".5.5")
    tab = lesson.open_pair(lesson.polos)
    tab.set_network(:late_request(2s))
    tab.click("Beat 2, note 5")
    expect tab.is_disabled("Hand in")
    wait(10s)
    expect approvals(tab) == ["Approval lapsed", "Approval lapsed"]
    expect tab.is_enabled("Approve both parts")
  })
}

test "a student can't approve while their roll shows a strike that isn't saved yet" {
  play(() => {
    lesson = start_lesson("3565")
    tab = lesson.open_pair(lesson.polos)
    tab.set_network(:late_request(2s))
    tab.click("Beat 1, note 3")
    expect tab.is_disabled("Approve both parts")
    tab.set_network(:ok)
    wait(10s)
    tab.click("Approve both parts")
    expect lesson.page().polos.approval is :given and lesson.page().versions.polos == 1
  })
}

test "an approval that's overtaken by the partner's strike is refused, and says why" {
  play(() => {
    lesson = start_lesson("3565")
    tab = lesson.open_pair(lesson.polos)
    tab.set_network(:late_request(2s))
    tab.click("Approve both parts")
    write_part(lesson.sangsih, lesson.pair_id, "1111")
    expect becomes_true(10s, () => tab.has_text(css("body"), "A part has just changed."))
    expect lesson.page().polos.approval is :not_given
  })
}

test "handing in parts that don't pass takes a second press, and happens once" {
  play(() => {
    lesson = start_lesson("3565")
    lesson.agree_on("3...", ".5.5")
    tab = lesson.open_pair(lesson.sangsih)
    tab.click("Hand in")
    expect tab.has_text(css("dialog"), "Still to fix: 1 gap.") and not lesson.page().is_locked
    tab.set_network(each(:ok, :lost_reply(1)))
    tab.click("Hand in anyway")
    wait(45s)
    expect lesson.page().hand_ins.size == 1
  })
}

test "a student withdraws an approval, and the composer sends a hand-in back" {
  play(() => {
    lesson = start_lesson("3565")
    lesson.agree_on("3.6.", ".5.5")
    (budi, made) = (lesson.open_pair(lesson.sangsih), lesson.open_pair(lesson.composer))
    expect made.count(css(".sign-off button")) == 0
    budi.click("Withdraw approval")
    expect approvals(budi) == ["Approved", "Not approved"]
    ayu = lesson.open_pair(lesson.polos)
    expect ayu.is_disabled("Hand in") and ayu.is_visible("Waiting for budi to approve.")

    lesson.approve(lesson.sangsih)
    lesson.hand_in()
    made.reload()
    made.click("Send back for another try")
    expect becomes_true(2s, () => approvals(budi) == ["Not approved", "Not approved"])
    expect budi.is_enabled("Beat 1, note 3")
  })
}

test "each hand-in was just now for a minute, and then a minute ago" {
  play(() => {
    lesson = start_lesson("3565")
    tab = lesson.open_pair(lesson.sangsih)
    for _ in 0..2 {
      lesson.agree_on("3.6.", ".5.5")
      lesson.hand_in()

      // The comments' times keep the page's clock ticking at other moments.
      wait(17s)
      lesson.composer.send(Server.comments.add(lesson.pair_id, 0, "Good.", none))
      var said = List<Text>()
      for _ in 0..80 {
        [words] = tab.texts(css(".handed-in")) else panic("it's said once")
        if said.last() != words { said.push(words) }
        wait(1s)
      }

      expect said == ["Handed in just now", "Handed in 1 minute ago"]
      lesson.send_back()
    }
  })
}
