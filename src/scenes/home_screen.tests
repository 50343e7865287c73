import test_tabs { BrowserTab, css }
import server/scenarios { becomes_true }
import ../account { joined, signed_in }
import ../comments
import ../lessons { Lesson, set_exercise, start_lesson, write_part }
import ../main { play }
import ../pairing
import ../people { id_of, invited }

with scenarios, test_tabs

// What a student's only card says of how far they've got.
fn standing(tab: BrowserTab) -> List<Text> {
  tab.reload()
  tab.texts(css(".cards .muted:not(.badge), .cards .badge"))
}

test "someone new is told what to do first" {
  play(() => {
    expect joined("ayu").open_tab("/").has_text(css(".empty"), "Tell your teacher")
    expect invited("made", :composer).0.open_tab("/").has_text(css(".empty"), "Set a short melody")
  })
}

test "a student's card follows the pair from the first strike to a pass" {
  play(() => {
    lesson = start_lesson("3565")
    (ayu, budi) = (lesson.polos.open_tab("/"), lesson.sangsih.open_tab("/"))
    expect budi.is_visible("You play sangsih, with ayu.")
    expect standing(ayu) == ["4 beats to share out", "Not started"]
    write_part(lesson.sangsih, lesson.pair_id, ".5.5")
    expect standing(ayu) == ["2 gaps", "Writing"]
    lesson.approve(lesson.sangsih)
    expect standing(ayu) == ["Waiting for you to approve", "One has approved"]
    expect standing(budi) == ["Waiting for ayu to approve", "One has approved"]
    lesson.approve(lesson.polos)
    expect standing(ayu) == ["2 gaps", "Ready to hand in"]

    lesson.hand_in()
    lesson.composer.send(Server.comments.add(lesson.pair_id, 0, "Ayu?", none))
    expect standing(ayu) == ["2 gaps", "Doesn't pass", "1 comment"]
    expect ayu.texts(css("main h2")) == ["Handed in"]
    lesson.send_back()
    expect standing(ayu) == ["2 gaps", "Sent back", "1 comment"]
    expect ayu.texts(css("main h2")) == ["To work on"]

    lesson.agree_on("3.6.", ".5.5")
    expect standing(ayu) == ["Nothing to fix", "Ready to hand in", "1 comment"]
    lesson.hand_in()
    expect standing(ayu) == ["Two parts, one melody", "Passed"]
  })
}

test "a new exercise appears for its pair, newest first, and for nobody else" {
  play(() => {
    Lesson { composer: made, polos: ayu, polos_id: ayu_id, sangsih_id: budi_id, .. } =
      start_lesson()
    tab = ayu.open_tab("/")
    (citra, citra_id) = invited("citra")
    _ = made.send(Server.pairing.add(set_exercise(made, "1212", title: "Telu"), citra_id, ayu_id))
    _ = made.send(Server.pairing.add(set_exercise(made, "6565", title: "Empat"), citra_id, budi_id))
    expect becomes_true(2s, () => tab.texts(css("main h3")) == ["Telu", "Norot"])
    expect citra.open_tab("/").texts(css("main h3")) == ["Empat", "Telu"]
  })
}

test "a composer's card counts passes only once they're handed in, and what needs a comment" {
  play(() => {
    lesson = start_lesson("3565")
    lesson.agree_on("3.6.", ".5.5")
    for (name, polos) in [("citra", "3.6."), ("dewi", "3..."), ("eka", "....")] {
      other = lesson.with_polos(name)
      other.agree_on(polos, ".5.5")
      other.hand_in()
      if name == "eka" {
        lesson.composer.send(Server.comments.add(other.pair_id, 0, "Eka?", none))
      }
    }

    tab = lesson.composer.open_tab("/")
    expect tab.texts(css(".standing span")) == ["1 of 4 pairs passed", "2 to comment on"]
    expect tab.attribute(css("progress"), "max") == "4" and tab.value(css("progress")) == "1"
    expect tab.is_visible("4 beats, at most 2 in a row")
  })
}

test "a composer who is made a student no longer sees their pairs' work" {
  play(() => {
    lesson = start_lesson()
    admin = signed_in("admin")
    admin.send(Server.people.set_role(id_of(admin, "made@example.com"), :student))
    expect lesson.composer.open_tab("/").count(css(".cards li")) == 0
    expect lesson.page() fails e and e.kind is :not_found
  })
}
