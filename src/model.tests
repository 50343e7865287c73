// Plays generated lessons on both the server and a plain model of NOTES.md, and compares them after
// each step. The proofs say what can't be saved. This checks that all that's allowed does work.
import calls { Seen }
import server/scenarios { TestClient, kill, start }
import ../share/notation
import ../share/score { line }
import ./comments
import ./exercises
import ./handing_in
import ./lessons { Lesson, start_lesson }
import ./main { play }
import ./overview
import ./parts
import ./work { Versions }

type Person = ayu | budi | made

// With the melody 3565 and a limit of 2, the first two pass together, and each other has a fault.
table Pattern | notes: Str {
  on_beat     | "3.6."
  off_beat    | ".5.5"
  tiring      | "35.5"
  wrong       | "1.6."
}

// A person decides on the screen that they last looked at, which their own steps bring up to date.
type Action =
  | write(Person, Pattern)
  | look(Person)
  | approve(Person)
  | withdraw(Person)
  | hand_in(Person)
  | send_back(Person)
  | comment(Person)
  | set_closed(Bool)
  | crash

type Actions = List<Action> where it.size <= 12

// This has no version numbers. A change simply ends both approvals, and dates everyone's screen.
data Model {
  parts: (Text, Text) = ("....", "...."),
  approvers: Set<Person> = Set(),
  up_to_date: Set<Person> = Set.of(Person.all),
  hand_ins: List<(Text, Text)> = [],
  collected: List<Int> = [],  // positions in `hand_ins`
  comments: List<Int> = [],
  is_locked: Bool = false,
  is_closed: Bool = false,
}

// Returns whether the action is allowed.
fn Model.apply(edit self, action: Action) -> Bool {
  is_open = not @is_locked and not @is_closed
  match action {
    :write(who, pattern) => {
      if who is :made or not is_open { return false }
      before = copy @parts
      if who is :ayu { @parts.0 = pattern.notes } else { @parts.1 = pattern.notes }
      if @parts != before {
        @approvers = Set()
        @up_to_date = Set()
      }

      @up_to_date.add(who)
    }
    :look(who) => @up_to_date.add(who)
    :approve(who) => {
      if who is :made or not is_open or not @up_to_date.has(who) { return false }
      @approvers.add(who)
    }
    :withdraw(who) => {
      if who is :made or not is_open { return false }
      @approvers.swap_remove(who)
    }
    :hand_in(who) => {
      if who is :made or not @up_to_date.has(who) { return false }
      if @is_locked { return true }
      if @is_closed or @approvers.size < 2 { return false }
      @hand_ins.push(@parts)
      @is_locked = true
    }
    :send_back(who) => {
      if who is not :made or not @is_locked or @is_closed { return false }
      @is_locked = false
      @approvers = Set()
    }
    :comment(who) => {
      if who is not :made or @hand_ins.is_empty() { return false }
      @comments.push(@hand_ins.size - 1)
    }
    :set_closed(is_closed) => {
      if is_closed and is_open and @approvers.size == 2 and @has_passing_parts() {
        @collected.push(@hand_ins.size)
        @hand_ins.push(@parts)
        @is_locked = true
      }

      @is_closed = is_closed
    }
    :crash => {}
  }

  true
}

fn Model.has_passing_parts(self) -> Bool {
  @parts == ("3.6.", ".5.5") or @parts == (".5.5", "3.6.")
}

fn Model.has_passed(self) -> Bool { @is_locked and @has_passing_parts() }

fn client_of(lesson: Lesson, who: Person) -> read TestClient {
  match who {
    :ayu => lesson.polos
    :budi => lesson.sangsih
    :made => lesson.composer
  }
}

// Returns whether the server accepted it. `screens` has the versions that each person last saw.
fn is_accepted(lesson: Lesson, edit screens: [Versions], action: Action) -> Bool {
  (id, page) = (lesson.pair_id, lesson.page())
  {
    match action {
      :write(who, pattern) => {
        was = Seen.of(if who is :budi { page.score.sangsih } else { page.score.polos })
        client_of(lesson, who).send(Server.parts.replace(id, was, line(pattern.notes)))
        screens[Int(who)] = lesson.page().versions
      }
      :look(who) => screens[Int(who)] = page.versions
      :approve(who) =>
        client_of(lesson, who).send(Server.handing_in.approve(id, Seen.of(screens[Int(who)])))
      :withdraw(who) => client_of(lesson, who).send(Server.handing_in.withdraw_approval(id))
      :hand_in(who) =>
        client_of(lesson, who).send(Server.handing_in.hand_in(id, Seen.of(screens[Int(who)])))
      :send_back(who) =>
        client_of(lesson, who).send(Server.handing_in.send_back(id, Seen.of(page.hand_ins.size)))
      :comment(who) =>
        client_of(lesson, who).send(Server.comments.add(id, page.hand_ins.size - 1, "Hm.", none))
      :set_closed(is_closed) => {
        collected = lesson.composer.send(Server.exercises.set_closed(lesson.exercise_id, is_closed))
        expect collected == lesson.page().hand_ins.size - page.hand_ins.size
      }
      :crash => {
        kill()
        start([])
      }
    }
  } catch refusal {
    // A broken rule or a panic is a bug in the mutation, and not a refusal.
    expect refusal.kind is :invalid | :forbidden
    return false
  }

  true
}

fn written(polos: notation.Line, sangsih: notation.Line) -> (Text, Text) {
  (notation.write_line(polos), notation.write_line(sangsih))
}

fn expect_agreement(lesson: Lesson, model: Model) {
  page = lesson.page()
  expect written(page.score.polos, page.score.sangsih) == model.parts
  expect (page.polos.approval is :given) == model.approvers.has(:ayu)
  expect (page.sangsih.approval is :given) == model.approvers.has(:budi)
  expect page.hand_ins.map(it => written(it.polos, it.sangsih)) == model.hand_ins
  for i, hand_in in page.hand_ins { expect hand_in.is_collected == model.collected.has(i) }
  expect page.comments.map(it => it.hand_in) == model.comments
  expect page.is_locked == model.is_locked and page.is_closed == model.is_closed

  [listed] = lesson.composer.send(Server.overview.home()).exercises else panic("there's one")
  expect (listed.passed == 1) == model.has_passed()
  expect (listed.awaiting_comment == 1)
    == (model.is_locked and not model.comments.has(model.hand_ins.size - 1))
}

// Random steps seldom get as far as a hand-in, so each run begins with some of these.
const opening: List<Action> = [
  :write(:ayu, :on_beat), :write(:budi, :off_beat), :look(:ayu), :approve(:ayu), :approve(:budi),
  :hand_in(:budi), :comment(:made), :send_back(:made), :write(:ayu, :tiring), :look(:budi),
  :approve(:budi), :approve(:ayu), :hand_in(:ayu),
]

fn play_both(actions: [Action]) {
  play(() => {
    lesson = start_lesson("3565", run_limit: 2)
    var model = Model {}, screens = List.filled(Person.all.size, lesson.page().versions)
    for action in actions {
      expect is_accepted(lesson, edit screens, action) == model.apply(action)
      expect_agreement(lesson, model)
    }
  })
}

test "the server agrees with a plain model of a lesson" (head_start: u8, actions: Actions)
    with scenarios {
  set_time_limit(2m)
  play_both(opening[..Int(head_start) % (opening.size + 1)] + actions)
}

// Random steps rarely try just the right thing at the right point, so this tries them all.
test "each person's every action gets the model's answer, at each point of a lesson"
    with scenarios {
  set_time_limit(5m)
  who = each(Person.ayu, :budi, :made)
  action: Action = each(
    :write(who, :wrong),
    :approve(who),
    :withdraw(who),
    :hand_in(who),
    :send_back(who),
    :comment(who),
  )

  // It's tried while the exercise is closed, and then again once it's open. After 5 steps, closing
  // collects the parts. After 12, both have approved parts that don't pass, so those stay unlocked.
  play_both(
    opening[..each(0, 1, 2, 3, 4, 5, 6, 7, 8, 12)]
      + [:set_closed(true), action, :set_closed(false), action]
  )
}
