// How scenes work the page's controls, and read what it shows.
import test_tabs { BrowserTab, css }
import ../../share/keys { Keys, Sharing }
import ../../share/notation { all_notes }
import ../../share/score { Side }

// ## The exercise's form

pub const limit_field = "Most beats in a row for one player"

pub fn choose_keys(tab: BrowserTab, keys: Keys) {
  for side in Side.all {
    for note in all_notes {
      box: Text = "{side.label} key {note}"
      if tab.is_checked(box) != keys.has(side, note) { tab.click(box) }
    }
  }

  tab.click(keys.sharing.label)
}

pub fn chosen_keys(tab: BrowserTab) -> Keys {
  [sharing] = Sharing.all.filter(it => tab.is_checked(it.label)) else panic("one is chosen")
  Keys {
    polos: all_notes.filter(note => tab.is_checked("Polos key {note}")),
    sangsih: all_notes.filter(note => tab.is_checked("Sangsih key {note}")),
    sharing,
  }
}

pub fn fill_in(tab: BrowserTab, melody: Str, limit: Int, keys: Keys) {
  tab.type("Melody", melody)
  tab.type(limit_field, "{limit}")
  choose_keys(tab, keys)
}

// ## The exercise's screen

// The field in "Add a pair" that picks this part's student.
pub fn picker(side: Side) -> Text { css("label [role=combobox][name={side.name}_id]") }

pub fn pick(tab: BrowserTab, side: Side, typed: Str) {
  tab.type(picker(side), typed)
  tab.press("enter")
}

// One column of the table of pairs, counted from 1.
pub fn column(tab: BrowserTab, number: Int) -> List<Text> {
  tab.texts(css("tbody tr:has(.row-link) > :nth-child({number})"))
}

// ## The pair's screen

// A part as the roll shows it, such as "3·6·".
pub fn lane(tab: BrowserTab, side: Side) -> Text {
  tab.texts(css(".beat .lane.side-{side.name}")).join("")
}

// The beats, counted from 1, that have something which matches.
pub fn beats_with(tab: BrowserTab, selector: Str) -> Text {
  tab.texts(css(".beat:has({selector}) .count")).join(" ")
}
