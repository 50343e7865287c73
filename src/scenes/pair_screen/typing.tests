// Typing a part, with the spaces and Enters that come naturally among its beats.
import test_tabs { BrowserTab, css }
import server/scenarios { wait }
import ../../../share/notation { Note }
import ../../../share/score { line }
import ../../lessons { start_lesson, write_part }
import ../../main { play }
import ../controls { lane }

with scenarios, test_tabs

fn type_keys(tab: BrowserTab, keys: Str) {
  for key in keys.chars {
    tab.press(if key == ' ' { "space" } else { "{key}" })
  }
}

test "a part can be typed, even with a note that had no row" {
  play(() => {
    lesson = start_lesson("3565 32.2")
    tab = lesson.open_pair(lesson.sangsih)
    expect tab.texts(css(".beat:nth-child(2) .disc")) == ["6", "5", "3", "2", "1"]
    tab.focus("Beat 1, note 1")
    for key in ["3", ".", "7", "5", "backspace", "right", "up", "up", "enter"] { tab.press(key) }
    expect lesson.page().score.sangsih == line("3.7. 3...")
    expect tab.is_focused("Beat 5, note 3") and tab.is_enabled("Beat 1, note 7")
  })
}

test "0 and a hyphen are rests, 8 and 9 do nothing, and the cursor goes back round the repeat" {
  play(() => {
    lesson = start_lesson("3563 5653")
    write_part(lesson.polos, lesson.pair_id, "3563 5653")
    tab = lesson.open_pair(lesson.polos)
    tab.focus("Beat 1, note 1")
    type_keys(tab, "08-96")
    expect lesson.page().score.polos == line("..63 5653")
    for key in ["left", "left", "left", "backspace"] { tab.press(key) }
    expect lesson.page().score.polos == line("..63 565.") and tab.is_focused("Beat 8, note 1")
  })
}

test "a space or Enter leaves a typed part as it is, until an arrow is pressed" {
  play(() => {
    lesson = start_lesson("3563 5653")
    write_part(lesson.sangsih, lesson.pair_id, ".5.3 .6.3")
    tab = lesson.open_pair(lesson.polos)
    tab.focus("Beat 1, note 1")
    type_keys(tab, "3.6. ")
    expect lesson.page().score.polos == line("3.6. ....")
    type_keys(tab, "5.5. ")
    tab.press("enter")
    expect lesson.page().score.polos == line("3.6. 5.5.") and lesson.page().score.passes()

    lesson.approve(lesson.sangsih)
    wait(2s)
    approved = lesson.page()
    tab.press("enter")
    expect lesson.page() == approved

    for key in ["up", "enter"] { tab.press(key) }
    expect lesson.page().score.polos == line("2.6. 5.5.")
  })
}

type Beat = Int where 0 <= it < 4
type Arrow = left | right | up | down

type Step =
  | note(Note)
  | rest
  | backspace
  | delete
  | arrow(Arrow)
  | tap(Beat, Note)
  | leave
  | stray_key

// What the rules say that a student has written, on four beats with a row for every note.
data Model {
  part: List<Note?> = [none, none, none, none],
  beat: Int = 0,
  note: Int = 1,
  is_typing: Bool = false,
}

fn Model.type_in(edit self, note: Note?, then_move: Int) {
  @part[@beat] = note
  @beat = (@beat + then_move) % 4
  @is_typing = true
}

fn Model.strike_or_rest(edit self) {
  @part[@beat] = if @part[@beat] == Note.of(@note) { none } else { Note.of(@note) }
}

fn take_step(step: Step, tab: BrowserTab, edit model: Model) {
  match step {
    :note(note) => {
      tab.press("{note}")
      model.type_in(note, 1)
    }
    :rest => {
      tab.press(".")
      model.type_in(none, 1)
    }
    :backspace => {
      tab.press("backspace")
      model.beat = (model.beat + 3) % 4
      model.type_in(none, 0)
    }
    :delete => {
      tab.press("delete")
      model.type_in(none, 0)
    }
    :arrow(arrow) => {
      tab.press(arrow.name)
      model.is_typing = false
      match arrow {
        :left => model.beat = (model.beat + 3) % 4
        :right => model.beat = (model.beat + 1) % 4
        :up => model.note = min(model.note + 1, 7)
        :down => model.note = max(model.note - 1, 1)
      }
    }
    :tap(beat, note) => {
      tab.click("Beat {beat + 1}, note {note}")
      model = Model { ..model, beat, note, is_typing: false }
      model.strike_or_rest()
    }
    :leave => {
      for key in ["shift+tab", "tab"] { tab.press(key) }
      model.is_typing = false
    }
    :stray_key => tab.press("x")
  }
}

type Confirmation = space | enter

test "a space or Enter does nothing while a student is typing, and strikes or rests otherwise" (
  steps: [(Step, Confirmation?); 12],
) {
  set_time_limit(3m)
  play(() => {
    lesson = start_lesson("1467")
    tab = lesson.open_pair(lesson.polos)
    tab.focus("Beat 1, note 1")
    var model = Model {}
    for (step, confirmation) in steps {
      take_step(step, tab, edit model)
      if confirmation is some(key) {
        tab.press(key.name)
        if not model.is_typing { model.strike_or_rest() }
      }

      expect lesson.page().score.polos == model.part
      expect tab.is_focused("Beat {model.beat + 1}, note {model.note}")
    }
  })
}

test "a space doesn't scroll or write, even with another key held or the cursor's row gone" {
  play(() => {
    lesson = start_lesson("3565")
    write_part(lesson.polos, lesson.pair_id, "7...")
    tab = lesson.open_pair(lesson.polos)
    tab.resize(360, 500)

    // Rubbing out the only 7 takes its row away.
    tab.focus(each("Beat 1, note 1", "Beat 1, note 7"))
    tab.press("delete")
    top = tab.bounding_box(css(".roll")).y
    for key in ["space", "enter", "shift+space", "shift+enter", "ctrl+space"] {
      tab.press(key)
      wait(1s)
      expect lane(tab, :polos) == "····" and tab.bounding_box(css(".roll")).y == top
    }

    type_keys(tab, "3 5 ")
    expect lesson.page().score.polos == line("35..")
  })
}

test "a press elsewhere on the page ends typing" {
  play(() => {
    lesson = start_lesson("3565")
    tab = lesson.open_pair(lesson.polos)
    tab.focus("Beat 1, note 1")
    type_keys(tab, "3")
    tab.click(each(css("h1"), Text("Hear polos")))
    tab.press_in("Beat 2, note 1", "space")
    expect lesson.page().score.polos == line("31..")
  })
}
