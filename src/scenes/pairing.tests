import test_tabs { BrowserTab, css }
import server/scenarios { becomes_true }
import ../../share/score { Side }
import ../account { signed_in }
import ../comments
import ../lessons { set_exercise, start_lesson, write_part }
import ../main { play }
import ../pairing
import ../people { invited }
import ./controls { column, pick, picker }

with scenarios, test_tabs

test "a composer pairs two students, who then find the exercise" {
  play(() => {
    lesson = start_lesson()
    ((citra, _), _) = (invited("citra"), invited("dewi"))
    tab = lesson.open_exercise()
    expect tab.has_text(css("main"), "2 students have no partner")
    pick(tab, :polos, "dew")
    pick(tab, :sangsih, "cit")
    tab.click("Add pair")
    expect tab.has_text(css("main"), "Everyone has a partner here.")
    expect not tab.has_text(css("main"), "no partner")
    expect column(tab, 1) == ["ayu", "dewi"] and column(tab, 2) == ["budi", "citra"]
    expect citra.open_tab("/").is_visible("You play sangsih, with dewi.")

    // The next pair is picked from everyone, and not from the last search.
    tab.press_in(picker(:polos), "down")
    expect tab.count(css("[role=option]")) == 4
  })
}

test "the picker lists the unpaired first, and tells namesakes apart" {
  play(() => {
    lesson = start_lesson()
    admin = signed_in("admin")
    for email in ["w2@example.com", "w1@example.com"] {
      admin.send(Server.people.invite("Wayan", email, :student))
    }

    tab = lesson.open_exercise()
    tab.type(picker(:polos), "y")
    expect tab.texts(css("[role=option]"))
      == ["Wayan (w1@example.com)", "Wayan (w2@example.com)", "ayu (ayu@example.com) · in a pair"]
  })
}

test "Enter picks a student whose name matches, before one whose address does" {
  play(() => {
    lesson = start_lesson()
    lesson.composer.send(Server.people.invite("Agus", "not.budi@example.com", :student))
    tab = lesson.open_exercise()
    pick(tab, :polos, "budi")
    pick(tab, :sangsih, "not.b")
    tab.click("Add pair")
    expect column(tab, 1) == ["ayu", "budi"] and column(tab, 2) == ["budi", "Agus"]
  })
}

test "namesakes are told apart even if a phone has put a space after one's name" {
  play(() => {
    lesson = start_lesson()
    lesson.composer.send(Server.people.invite("Wayan", "w1@example.com", :student))
    lesson.composer.send(Server.people.invite("Wayan ", "w2@example.com", :student))

    tab = lesson.open_exercise()
    tab.type(picker(:polos), "way")
    expect tab.texts(css("[role=option]")).sorted()
      == ["Wayan (w1@example.com)", "Wayan (w2@example.com)"]
  })
}

// Students choose their own names, and all of these read alike.
table Spelling | typed: Str {
  plain        | "Ni Wayan"
  lower_case   | "ni wayan"
  two_spaces   | "Ni  Wayan"
  no_break     | "Ni\u{a0}Wayan"
  zero_width   | "Ni Way\u{200b}an"
  cyrillic     | "Ni W\u{430}yan"
  with_address | "Ni Wayan (s0@example.com)"
}

type Class = List<Spelling> where 2 <= it.size <= 5

// What's left of a label once the differences that nobody would notice are taken out.
fn as_read(label: Str) -> Text {
  var seen = label.replace("\u{430}", "a")
  for unseen in [" ", "\u{a0}", "\u{200b}"] { seen = seen.replace(unseen, "") }
  seen.lower_ascii()
}

test "no two students read alike in the picker, whatever they call themselves" (class: Class) {
  set_time_limit(2m)
  play(() => {
    admin = signed_in("admin")
    for i, spelling in class {
      admin.send(Server.people.invite(spelling.typed, "s{i}@example.com", :student))
    }

    tab = admin.open_tab("/exercises/{set_exercise(admin, "3565")}")
    tab.press_in(picker(:polos), "down")
    expect Set.of(tab.texts(css("[role=option]")).map(as_read)).size == class.size
  })
}

test "pairing someone with themselves is explained" {
  play(() => {
    lesson = start_lesson()
    tab = lesson.open_exercise()
    for side in Side.all { pick(tab, side, "ayu") }
    tab.click("Add pair")
    expect tab.is_visible("A pair needs two different students.")
  })
}

test "the table and its totals show how each pair is getting on" {
  play(() => {
    lesson = start_lesson("3565")
    write_part(lesson.polos, lesson.pair_id, "351.")
    for (name, polos) in [("citra", "3.6."), ("dewi", "3..."), ("eka", "3.6."), ("fitri", "3.6.")] {
      other = lesson.with_polos(name)
      other.agree_on(polos, ".5.5")
      other.hand_in()
      if name == "citra" or name == "fitri" { continue }
      lesson.composer.send(Server.comments.add(other.pair_id, 0, "Thank you.", none))
    }

    for name in ["gede", "hana", "indra"] { _ = lesson.with_polos(name) }
    tab = lesson.open_exercise()
    expect tab.texts(css(".stats dd")) == ["4", "3", "1", "2"]
    expect column(tab, 3)[..6]
      == ["Writing", "Passed", "Doesn't pass", "Passed", "Passed", "Not started"]
    expect column(tab, 4)[..3] == ["2 gaps, 1 wrong note, 1 tiring run", "Nothing to fix", "1 gap"]
    expect column(tab, 5) == ["0", "0", "1", "1", "0", "0", "0", "0"]
    expect tab.count(css("tbody button")) == 4
    tab.click("Open dewi and budi")
    expect tab.is_visible("Send back for another try")
  })
}

test "a pair who start while the composer is deciding isn't removed unawares" {
  play(() => {
    lesson = start_lesson("3565")
    (tab, ayu) = (lesson.open_exercise(), lesson.open_pair(lesson.polos))
    tab.click("Remove ayu and budi")
    expect tab.is_visible("They haven't started.")
    ayu.click("Beat 1, note 3")
    tab.click(css("dialog button", text: "Remove"))
    expect tab.has_text(css("body"), "They've moved on since you looked.")

    tab.click("Remove ayu and budi")
    expect tab.is_visible("What they've written will be deleted.")
    tab.click(css("dialog button", text: "Remove"))
    expect becomes_true(5s, () => ayu.has_text(css("body"), "That pair has been removed"))
  })
}

test "last week's pairs are reused with their parts swapped, without anyone who has left" {
  play(() => {
    lesson = start_lesson()
    write_part(lesson.polos, lesson.pair_id, "3.6. 3...")
    lesson.composer.send(Server.people.set_disabled(lesson.with_polos("citra").polos_id, true))
    _ = lesson.with_polos("dewi")
    next_id = set_exercise(lesson.composer, "1212", title: "Telu")
    tab = lesson.composer.open_tab("/exercises/{next_id}")
    tab.click("Swap polos and sangsih")
    tab.click("Use these pairs")
    expect column(tab, 1) == ["budi", "budi"] and column(tab, 2) == ["ayu", "dewi"]
    expect column(tab, 3) == ["Not started", "Not started"]

    again = Server.pairing.reuse(next_id, lesson.exercise_id, false)
    expect lesson.composer.send(again) fails e and e.message == "This exercise already has pairs."
  })
}
