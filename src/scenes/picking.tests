// Who "Add a pair" picks, in a class whose names and addresses could be taken for each other's.
import calls { Edit }
import test_tabs { BrowserTab, css }
import server/scenarios { TestClient }
import ../account
import ../lessons { start_lesson }
import ../main { play }
import ../people { invited }
import ./pairing { column, pick }

with scenarios, test_tabs

const padded_name = "ayu (ayu@example.com)" + "\u{2003}".repeat(79)

fn invited_as(mailbox: Str, name: Str) -> TestClient {
  (student, _) = invited(mailbox)
  _ = student.send(Server.account.rename(Edit.of(mailbox, name)))
  student
}

// Whether the form gives this as the address of who was picked, all in sight and clear of any name.
fn shows_address(tab: BrowserTab, address: Str) -> Bool {
  if tab.texts(css(".picked .address")) != [address] { return false }
  (box, window) = (tab.bounding_box(css(".picked .address")), tab.bounding_box(css("html")))
  0.0 <= box.y
    and box.y + box.height <= 740.0
    and box.x + box.width <= window.width
    and not tab.overflows_horizontally(css("html, .picked .address"))
    and not box.overlaps(tab.bounding_box(css(".picked .name")))
    and not box.overlaps(tab.bounding_box(css(".shell nav")))
}

test "a whole address picks its student, and not one whose address or name has it inside" {
  play(() => {
    lesson = start_lesson()
    others = [invited_as("bayu", "Agus"), invited_as("eve", padded_name)]
    tab = lesson.made.open_tab("/exercises/{lesson.exercise_id}")
    pick(tab, "sangsih", each("ayu@example.com", " AYU@Example.com "))
    pick(tab, "polos", "budi")
    tab.click("Add pair")
    expect column(tab, 1) == ["ayu", "budi"] and column(tab, 2) == ["budi", "ayu"]
    for other in others { expect other.open_tab("/").count(css(".cards li")) == 0 }
  })
}

test "a stranger whose name is a student's address is shown with their own" {
  play(() => {
    lesson = start_lesson()
    _ = [invited_as("bayu", "Agus"), invited_as("eve", padded_name)]
    tab = lesson.made.open_tab("/exercises/{lesson.exercise_id}")
    tab.resize(each(360, 1280), 740)
    tab.type(css("[name=polos_id]"), "ayu")
    tab.click(css("[role=option]", showing: "eve@example.com"))
    expect tab.value(css("[name=polos_id]")) == "eve@example.com"
    expect shows_address(tab, "eve@example.com")
  })
}
