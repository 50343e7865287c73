// Adding a pair, and reusing another exercise's pairs.
import test_tabs { css }
import server/scenarios
import ../../../share/score { Side }
import ../../lessons { Lesson, set_exercise, start_lesson, write_part }
import ../../main { play }
import ../../pairing
import ../../people { invited }
import ../controls { column, pick, picker }

with scenarios, test_tabs

test "a composer pairs two students, who then find the exercise" {
  play(() => {
    lesson = start_lesson()
    ((citra, _), _) = (invited("citra"), invited("dewi"))
    tab = lesson.open_exercise()
    expect tab.has_text(css("main"), "2 students have no partner")
    pick(tab, :polos, "dew")
    pick(tab, :sangsih, "cit")
    tab.click("Add pair")
    expect tab.has_text(css("main"), "Everyone has a partner here.")
    expect not tab.has_text(css("main"), "no partner")
    expect column(tab, 1) == ["ayu", "dewi"] and column(tab, 2) == ["budi", "citra"]
    expect citra.open_tab("/").is_visible("You play sangsih, with dewi.")

    // The next pair is picked from everyone, and not from the last search.
    tab.press_in(picker(:polos), "down")
    expect tab.count(css("[role=option]")) == 4
  })
}

test "pairing someone with themselves is explained" {
  play(() => {
    lesson = start_lesson()
    tab = lesson.open_exercise()
    for side in Side.all { pick(tab, side, "ayu") }
    tab.click("Add pair")
    expect tab.is_visible("A pair needs two different students.")
  })
}

test "last week's pairs are reused with their parts swapped, without anyone who has left" {
  play(() => {
    lesson = start_lesson()
    write_part(lesson.polos, lesson.pair_id, "3.6. 3...")
    lesson.composer.send(Server.people.set_disabled(lesson.with_polos("citra").polos_id, true))
    _ = lesson.with_polos("dewi")
    next_id = set_exercise(lesson.composer, "1212", title: "Telu")
    tab = lesson.composer.open_tab("/exercises/{next_id}")
    tab.click("Swap polos and sangsih")
    tab.click("Use these pairs")
    expect column(tab, 1) == ["budi", "budi"] and column(tab, 2) == ["ayu", "dewi"]
    expect column(tab, 3) == ["Not started", "Not started"]

    again = Server.pairing.reuse(next_id, lesson.exercise_id, false)
    expect lesson.composer.send(again) fails e and e.message == "This exercise already has pairs."
  })
}

test "reusing pairs is refused if each has lost a student" {
  play(() => {
    Lesson { composer, polos_id, .. } = start_lesson("3563 5653")
    composer.send(Server.people.set_disabled(polos_id, true))
    _ = invited("citra")
    tab = composer.open_tab("/exercises/{set_exercise(composer, "3563 5653", title: "Telu")}")
    tab.click("Use these pairs")
    expect tab.is_visible("None of those pairs is still here.")
    expect tab.is_visible("Nobody can see this exercise until you put them in a pair.")
  })
}

test "with one student left no pair can be added, and the table keeps the one that there is" {
  play(() => {
    lesson = start_lesson("3563 5653")
    lesson.composer.send(Server.people.set_disabled(lesson.polos_id, true))
    tab = lesson.open_exercise()
    expect not tab.is_visible("Add pair")
    expect tab.is_visible("It takes two students. Give them this site's address, or invite them.")
    expect column(tab, 1) == ["ayu"] and column(tab, 2) == ["budi"]
  })
}
