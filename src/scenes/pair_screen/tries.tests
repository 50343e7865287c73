// The tabs that show each hand-in, and the working copy.
import test_tabs { css }
import server/scenarios
import ../../comments
import ../../lessons { after_first_try, write_part }
import ../../main { play }
import ../controls { beats_with, lane }

with scenarios, test_tabs

test "each hand-in keeps its own parts, result and comments" {
  play(() => {
    lesson = after_first_try()
    lesson.composer.send(Server.comments.add(lesson.pair_id, 0, "Nearly.", 2))
    lesson.send_back()
    lesson.agree_on("3.6.", ".5.5")
    lesson.hand_in()

    tab = lesson.open_pair(lesson.composer)
    expect tab.texts(css(".hand-in .badge")) == ["Passed", "Doesn't pass"]
    expect tab.texts(css(".hand-in h3, .comment p"))
      == ["Hand-in 2", "Hand-in 1", "Beat 3: Nearly."]
    expect lane(tab, :polos) == "3·6·" and beats_with(tab, ".pinned") == ""
    tab.click(css("[role=tab]", text: "Hand-in 1"))
    expect lane(tab, :polos) == "3···" and beats_with(tab, ".pinned") == "3"
    expect tab.is_visible("Not there yet") and not tab.is_visible("Send back for another try")

    tab.type("Your comment", "This was the gap.")
    tab.click("Comment")
    expect lesson.page().comments.map(it => it.hand_in) == [0, 0]
  })
}

test "an earlier hand-in can be looked at, but not written on or approved" {
  play(() => {
    lesson = after_first_try()
    lesson.send_back()
    write_part(lesson.polos, lesson.pair_id, "..6.")
    tab = lesson.open_pair(lesson.polos)
    expect lane(tab, :polos) == "··6·" and tab.is_visible("Approve both parts")
    tab.click(css("[role=tab]", text: "Hand-in 1"))
    expect lane(tab, :polos) == "3···" and tab.count(css(".roll button")) == 0
    expect not tab.is_visible("Approve both parts")
    tab.click("Back to the latest")
    expect lane(tab, :polos) == "··6·"
  })
}
