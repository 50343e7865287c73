// How scenes set up a lesson and move it along, by calling the server as the page would.
import calls { Seen }
import test_tabs { BrowserTab }
import server/scenarios { TestClient }
import ../share/keys { Keys, unrestricted }
import ../share/notation { MelodyText, RunLimit }
import ../share/score { line }
import ./exercises { Details }
import ./handing_in
import ./pairing
import ./pairs { PairPage }
import ./parts
import ./people { invited }
import ./state { Title }
import ./work { Versions }

pub fn set_exercise(
  composer: TestClient,
  melody: MelodyText,
  run_limit: RunLimit = 2,
  title: Title = "Norot",
  keys: Keys = unrestricted,
) -> Text {
  composer.send(Server.exercises.add(Details { title, melody, run_limit, keys }))
}

pub fn saved_details(composer: TestClient, id: Str) -> Details {
  composer.send(Server.exercises.setting(id)).details
}

// One pair in one exercise, with a client for each of the three people who can see it.
pub data Lesson {
  composer: TestClient,
  polos: TestClient,
  sangsih: TestClient,
  polos_id: Text,
  sangsih_id: Text,
  exercise_id: Text,
  pair_id: Text,
}

// Made is the composer. Ayu plays polos, and Budi plays sangsih.
pub fn start_lesson(
  melody: MelodyText = "3565 32.2",
  run_limit: RunLimit = 2,
  keys: Keys = unrestricted,
) -> Lesson {
  (composer, _) = invited("made", :composer)
  ((polos, polos_id), (sangsih, sangsih_id)) = (invited("ayu"), invited("budi"))
  exercise_id = set_exercise(composer, melody, run_limit: run_limit, keys: keys)
  pair_id = composer.send(Server.pairing.add(exercise_id, polos_id, sangsih_id))
  Lesson { composer, polos, sangsih, polos_id, sangsih_id, exercise_id, pair_id }
}

// Both students have approved strict turns, and neither has pressed "Hand in". With every key,
// those parts pass.
pub fn agreed_lesson(keys: Keys = unrestricted) -> Lesson {
  lesson = start_lesson("3563 5653", keys: keys)
  lesson.agree_on_strict_turns()
  lesson
}

// Both have approved, but sangsih rests on beat 2, where polos strikes the shared 5.
pub fn nearly_telu(keys: Keys) -> Lesson {
  lesson = start_lesson("3563 5635 6536 5365", run_limit: 3, keys: keys)
  lesson.agree_on("35.3 5.35 .53. 53.5", "..6. 56.5 65.6 5.65")
  lesson
}

// The pair have handed in, with a gap on the third beat.
pub fn after_first_try() -> Lesson {
  lesson = start_lesson("3565")
  lesson.agree_on("3...", ".5.5")
  lesson.hand_in()
  lesson
}

// Replaces the student's whole part.
pub fn write_part(student: TestClient, pair_id: Str, notes: Str) {
  page = student.send(Server.pairs.get(pair_id))
  :player(side) = page.seat else panic("not a player")
  student.send(Server.parts.replace(pair_id, Seen.of(page.score.part(side)), line(notes)))
}

pub fn Lesson.page(self) -> PairPage { @composer.send(Server.pairs.get(@pair_id)) }
pub fn Lesson.seen(self) -> Seen<Versions> { Seen.of(@page().versions) }

pub fn Lesson.approve(self, student: TestClient) {
  student.send(Server.handing_in.approve(@pair_id, @seen()))
}

// Writes both parts, and has both students approve them.
pub fn Lesson.agree_on(self, polos_part: Str, sangsih_part: Str) {
  write_part(@polos, @pair_id, polos_part)
  write_part(@sangsih, @pair_id, sangsih_part)
  @approve(@polos)
  @approve(@sangsih)
}

// These are for the melody 3563 5653.
pub fn Lesson.agree_on_strict_turns(self) { @agree_on("3.6. 5.5.", ".5.3 .6.3") }

pub fn Lesson.hand_in(self) { @polos.send(Server.handing_in.hand_in(@pair_id, @seen())) }

pub fn Lesson.send_back(self) {
  @composer.send(Server.handing_in.send_back(@pair_id, Seen.of(@page().hand_ins.size)))
}

// Returns how many hand-ins were collected.
pub fn Lesson.close(self) -> Int {
  @composer.send(Server.exercises.set_closed(@exercise_id, true))
}

pub fn Lesson.reopen(self) {
  expect @composer.send(Server.exercises.set_closed(@exercise_id, false)) == 0
}

pub fn Lesson.open_pair(self, person: TestClient) -> BrowserTab {
  person.open_tab("/pairs/{@pair_id}")
}

pub fn Lesson.open_exercise(self) -> BrowserTab { @composer.open_tab("/exercises/{@exercise_id}") }

// Adds another pair to the exercise, with a new student on polos and the same one on sangsih.
pub fn Lesson.with_polos(self, name: Str) -> Lesson {
  (polos, polos_id) = invited(name)
  pair_id = @composer.send(Server.pairing.add(@exercise_id, polos_id, @sangsih_id))
  Lesson { ..self, polos, polos_id, pair_id }
}

// Pairs the same two students in another of the composer's exercises.
pub fn Lesson.in_exercise(self, exercise_id: Text) -> Lesson {
  pair_id = @composer.send(Server.pairing.add(exercise_id, @polos_id, @sangsih_id))
  Lesson { ..self, exercise_id, pair_id }
}
