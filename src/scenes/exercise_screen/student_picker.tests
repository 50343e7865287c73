// Finding a student in "Add a pair", among names and addresses that could be taken for each other.
import calls { Edit }
import test_tabs { BrowserTab, css }
import unicode
import server/scenarios { TestClient, wait }
import ../../account { signed_in }
import ../../lessons { Lesson, set_exercise, start_lesson }
import ../../main { play }
import ../../overview
import ../../pairing
import ../../people { enroll, invited }
import ../controls { column, pick, picker }

with scenarios, test_tabs

// ## Who is listed

test "the picker lists the unpaired first, and tells namesakes apart" {
  play(() => {
    lesson = start_lesson()
    admin = signed_in("admin")
    for email in ["w2@example.com", "w1@example.com"] {
      admin.send(Server.people.invite("Wayan", email, :student))
    }

    tab = lesson.open_exercise()
    tab.type(picker(:polos), "y")
    expect tab.texts(css("[role=option]"))
      == ["Wayan (w1@example.com)", "Wayan (w2@example.com)", "ayu (ayu@example.com) · in a pair"]
  })
}

test "after a pick the list has everyone again, with that student first" {
  play(() => {
    lesson = start_lesson()
    _ = invited("citra")
    tab = lesson.open_exercise()
    tab.type(picker(:polos), "budi@example.com")
    expect tab.texts(css("[role=option]")) == ["budi (budi@example.com) · in a pair"]
    for key in ["enter", "down"] { tab.press(key) }
    expect tab.texts(css("[role=option]")) == [
      "budi (budi@example.com) · in a pair",
      "citra (citra@example.com)",
      "ayu (ayu@example.com) · in a pair",
    ]
  })
}

test "Enter picks a student whose name matches, before one whose address does" {
  play(() => {
    lesson = start_lesson()
    lesson.composer.send(Server.people.invite("Agus", "not.budi@example.com", :student))
    tab = lesson.open_exercise()
    pick(tab, :polos, "budi")
    pick(tab, :sangsih, "not.b")
    tab.click("Add pair")
    expect column(tab, 1) == ["ayu", "budi"] and column(tab, 2) == ["budi", "Agus"]
  })
}

test "namesakes are told apart even if a phone has put a space after one's name" {
  play(() => {
    lesson = start_lesson()
    lesson.composer.send(Server.people.invite("Wayan", "w1@example.com", :student))
    lesson.composer.send(Server.people.invite("Wayan ", "w2@example.com", :student))

    tab = lesson.open_exercise()
    tab.type(picker(:polos), "way")
    expect tab.texts(css("[role=option]")).sorted()
      == ["Wayan (w1@example.com)", "Wayan (w2@example.com)"]
  })
}

// Students choose their own names, and all of these read alike.
table Spelling | typed: Str {
  plain        | "Ni Wayan"
  lower_case   | "ni wayan"
  two_spaces   | "Ni  Wayan"
  no_break     | "Ni\u{a0}Wayan"
  zero_width   | "Ni Way\u{200b}an"
  cyrillic     | "Ni W\u{430}yan"
  with_address | "Ni Wayan (s0@example.com)"
}

type Class = List<Spelling> where 2 <= it.size <= 5

// What's left of a label once the differences that nobody would notice are taken out.
fn as_read(label: Str) -> Text {
  var seen = label.replace("\u{430}", "a")
  for unseen in [" ", "\u{a0}", "\u{200b}"] { seen = seen.replace(unseen, "") }
  seen.lower_ascii()
}

test "no two students read alike in the picker, whatever they call themselves" (class: Class) {
  set_time_limit(2m)
  play(() => {
    admin = signed_in("admin")
    for i, spelling in class {
      admin.send(Server.people.invite(spelling.typed, "s{i}@example.com", :student))
    }

    tab = admin.open_tab("/exercises/{set_exercise(admin, "3565")}")
    tab.press_in(picker(:polos), "down")
    expect Set.of(tab.texts(css("[role=option]")).map(as_read)).size == class.size
  })
}

// ## Who is picked

const padded_name = "ayu (ayu@example.com)" + "\u{2003}".repeat(79)

fn invited_as(mailbox: Str, name: Str) -> TestClient {
  (student, _) = invited(mailbox)
  _ = student.send(Server.account.rename(Edit.of(mailbox, name)))
  student
}

// Whether the form gives this as the address of who was picked, all in sight and clear of any name.
fn shows_address(tab: BrowserTab, address: Str) -> Bool {
  if tab.texts(css(".picked .address")) != [address] { return false }
  (box, window) = (tab.bounding_box(css(".picked .address")), tab.bounding_box(css("html")))
  0.0 <= box.y
    and box.y + box.height <= 740.0
    and box.x + box.width <= window.width
    and not tab.overflows_horizontally(css("html, .picked .address"))
    and not box.overlaps(tab.bounding_box(css(".picked .name")))
    and not box.overlaps(tab.bounding_box(css(".shell nav")))
}

test "a whole address picks its student, and not one whose address or name has it inside" {
  play(() => {
    lesson = start_lesson()
    others = [invited_as("bayu", "Agus"), invited_as("eve", padded_name)]
    tab = lesson.open_exercise()
    pick(tab, :sangsih, each("ayu@example.com", " AYU@Example.com "))
    pick(tab, :polos, "budi")
    tab.click("Add pair")
    expect column(tab, 1) == ["ayu", "budi"] and column(tab, 2) == ["budi", "ayu"]
    for other in others { expect other.open_tab("/").count(css(".cards li")) == 0 }
  })
}

test "finishing an address picks its student, even with the pointer resting on another" {
  play(() => {
    lesson = start_lesson()
    _ = [invited_as("bayu", "Agus"), invited_as("eve", "ayu@example.com")]
    tab = lesson.open_exercise()
    tab.type(picker(:polos), "ayu@example.co")
    tab.hover(css("[role=option]", showing: "bayu@"))
    tab.press("m")
    wait(1s)
    tab.press("enter")
    expect tab.texts(css(".picked .address")) == ["ayu@example.com"]
  })
}

test "a stranger whose name is a student's address is shown with their own" {
  play(() => {
    lesson = start_lesson()
    _ = [invited_as("bayu", "Agus"), invited_as("eve", padded_name)]
    tab = lesson.open_exercise()
    tab.resize(each(360, 1280), 740)
    tab.type(picker(:polos), "ayu")
    tab.click(css("[role=option]", showing: "eve@example.com"))
    expect tab.value(picker(:polos)) == "eve@example.com"
    expect shows_address(tab, "eve@example.com")
  })
}

test "words that are nobody's whole address pair nobody, even after an earlier pick" {
  play(() => {
    lesson = start_lesson()
    tab = lesson.open_exercise()
    pick(tab, :polos, "budi")
    pick(tab, :sangsih, "ayu")
    for key in ["backspace", "tab"] { tab.press(key) }
    tab.click("Add pair")
    expect tab.texts(css(".field-error")) == ["Choose one of the options."]
    expect tab.texts(css(".picked .address")) == ["budi@example.com"] and column(tab, 1) == ["ayu"]
  })
}

// Each of these addresses is inside another, or is another but for an accent.
table Address | email: Str {
  plain       | "ayu@example.com"
  prefixed    | "bayu@example.com"
  shortened   | "ayu@example.co"
  extended    | "ayu@example.com.au"
  accented    | "\u{c1}yu@example.com"
}

type Disguise = own_name | bare(Address) | bracketed(Address) | padded(Address)

fn Disguise.name_for(self) -> Text {
  match self {
    :own_name => "Wayan"
    :bare(address) => address.email
    :bracketed(address) => "a ({address.email})"
    :padded(address) => "a ({address.email})".pad_end(100)
  }
}

data Classmate { disguise: Disguise, is_paired: Bool }

// Returns the ids of the pair that the form adds.
fn add_pair(lesson: Lesson, tab: BrowserTab) -> List<Text> {
  tab.click("Add pair")
  pairs = lesson.composer.send(Server.overview.exercise(lesson.exercise_id)).pairs
  copy (pairs.max_by(pair => pair.id[..]) else panic("no pairs")).student_ids
}

test "a whole address and Enter pair its student, whoever else is in the class" (
  class: [Classmate; 5],
  is_shouted: Bool,
) {
  set_time_limit(3m)
  play(() => {
    lesson = start_lesson()
    _ = lesson.polos.send(Server.account.rename(Edit.of("ayu", class[0].disguise.name_for())))
    var ids = List<Text>()
    for i, address in Address.all {
      ids.push(
        if address is :plain {
          lesson.polos_id
        } else {
          enroll(lesson.composer, class[i].disguise.name_for(), address.email)
        }
      )

      if class[i].is_paired and address is not :plain {
        _ = lesson.composer.send(Server.pairing.add(lesson.exercise_id, ids[i], lesson.sangsih_id))
      }
    }

    tab = lesson.open_exercise()
    for i, address in Address.all {
      typed = if is_shouted { " {unicode.upper(address.email)}\u{a0}" } else { Text(address.email) }
      pick(tab, :polos, "budi")
      pick(tab, :sangsih, typed)
      expect add_pair(lesson, tab) == [lesson.sangsih_id, ids[i]]
    }
  })
}

type Way = enter | arrows | click | whole_label | enter_on_reopening | escape_from_retyping

fn pick_by(way: Way, tab: BrowserTab, name: Str, email: Str) {
  (field, option) = (picker(:sangsih), css("[role=option]", showing: email))
  match way {
    :enter => pick(tab, :sangsih, email)
    :arrows => {
      tab.type(field, "example")
      while not tab.has_text(css("[role=option][aria-selected=true]"), email) { tab.press("down") }
      tab.press("enter")
    }
    :click => {
      tab.click(field)
      tab.click(option)
    }
    :whole_label => {
      tab.paste(field, "{name} ({email})")
      tab.press("tab")
    }
    :enter_on_reopening => {
      pick(tab, :sangsih, email)
      tab.click(field)
      tab.press("enter")
    }
    :escape_from_retyping => {
      pick(tab, :sangsih, email)
      tab.type(field, "ayu@example.com")
      for _ in 0..2 { tab.press("escape") }
    }
  }
}

test "however someone is picked, and whatever their name, the address shown is who gets the pair" {
  set_time_limit(5m)
  play(() => {
    lesson = start_lesson()
    tab = lesson.composer.open_tab("/")
    tab.resize(each(360, 1280), 740)
    way = each(Way.all)
    longest = "{"W".repeat(64)}@{"W".repeat(60)}.{"W".repeat(60)}.{"W".repeat(55)}.example.com"
    for (name, email) in [
      (Text(padded_name), Text("eve@example.com")),
      ("ayu@example.com\u{202e}", "reversed@example.com"),
      ("a{"\u{30d}".repeat(99)}", "tall@example.com"),
      ("W".repeat(100), longest),
    ] {
      id = enroll(lesson.composer, name, email)
      tab.visit("/exercises/{lesson.exercise_id}")
      pick_by(way, tab, name, email)
      expect shows_address(tab, email)
      pick(tab, :polos, "budi")
      expect add_pair(lesson, tab) == [lesson.sangsih_id, id]
      expect tab.count(css(".picked")) == 0
    }
  })
}

test "a whole address needs no Enter, but one with an accent added only lists its student" {
  play(() => {
    tab = start_lesson("3563 5653").open_exercise()
    tab.type(picker(:polos), "BUDI@example.com")
    tab.press("tab")
    expect tab.texts(css(".picked dd")) == ["budi@example.com", "budi · in a pair"]

    tab.type(picker(:sangsih), "áyu@example.com")
    expect tab.texts(css("[role=option]")) == ["ayu (ayu@example.com) · in a pair"]
    tab.press("tab")
    tab.click("Add pair")
    expect tab.texts(css(".field-error")) == ["Choose one of the options."]

    for is_repeat in [false, true] {
      if is_repeat { tab.type(picker(:polos), "BUDI@example.com") }
      tab.type(picker(:sangsih), "ayu@example.com")
      tab.press("tab")
      tab.click("Add pair")
      expect tab.is_visible("Those two already have those parts in this exercise.") == is_repeat
      expect column(tab, 1) == ["ayu", "budi"] and column(tab, 2) == ["budi", "ayu"]
    }
  })
}
