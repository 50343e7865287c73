// How scenes set up a lesson and move it along, by calling the server as the page would.
import calls { Seen }
import test_tabs { BrowserTab }
import server/scenarios { TestClient }
import ../share/keys { Keys, unrestricted }
import ../share/notation { MelodyText, RunLimit }
import ../share/score { line }
import ./exercises { Details }
import ./handing_in
import ./pairing
import ./pairs { PairPage }
import ./parts
import ./people { invited }
import ./state { Title }
import ./work { Versions }

pub fn set_exercise(
  composer: TestClient,
  melody: MelodyText,
  run_limit: RunLimit = 2,
  title: Title = "Norot",
  keys: Keys = unrestricted,
) -> Text {
  composer.send(Server.exercises.add(Details { title, melody, run_limit, keys }))
}

pub fn saved_details(composer: TestClient, id: Str) -> Details {
  composer.send(Server.exercises.setting(id)).details
}

// Made is the composer. Ayu plays polos, and Budi plays sangsih.
pub data Lesson {
  made: TestClient,
  ayu: TestClient,
  budi: TestClient,
  ayu_id: Text,
  budi_id: Text,
  exercise_id: Text,
  pair_id: Text,
}

pub fn start_lesson(
  melody: MelodyText = "3565 32.2",
  run_limit: RunLimit = 2,
  keys: Keys = unrestricted,
) -> Lesson {
  (made, _) = invited("made", :composer)
  ((ayu, ayu_id), (budi, budi_id)) = (invited("ayu"), invited("budi"))
  exercise_id = set_exercise(made, melody, run_limit: run_limit, keys: keys)
  pair_id = made.send(Server.pairing.add(exercise_id, ayu_id, budi_id))
  Lesson { made, ayu, budi, ayu_id, budi_id, exercise_id, pair_id }
}

// Both students have approved strict turns, and neither has pressed "Hand in". With every key,
// those parts pass.
pub fn agreed_lesson(keys: Keys = unrestricted) -> Lesson {
  lesson = start_lesson("3563 5653", keys: keys)
  lesson.agree_on_strict_turns()
  lesson
}

// Replaces the student's whole part.
pub fn write_part(student: TestClient, pair_id: Str, notes: Str) {
  page = student.send(Server.pairs.get(pair_id))
  :player(side) = page.seat else panic("not a player")
  student.send(Server.parts.replace(pair_id, Seen.of(page.score.part(side)), line(notes)))
}

pub fn Lesson.page(self) -> PairPage { @made.send(Server.pairs.get(@pair_id)) }
pub fn Lesson.seen(self) -> Seen<Versions> { Seen.of(@page().versions) }

pub fn Lesson.approve(self, student: TestClient) {
  student.send(Server.handing_in.approve(@pair_id, @seen()))
}

// Writes both parts, and has both students approve them.
pub fn Lesson.agree_on(self, polos: Str, sangsih: Str) {
  write_part(@ayu, @pair_id, polos)
  write_part(@budi, @pair_id, sangsih)
  @approve(@ayu)
  @approve(@budi)
}

// These are for the melody 3563 5653.
pub fn Lesson.agree_on_strict_turns(self) { @agree_on("3.6. 5.5.", ".5.3 .6.3") }

pub fn Lesson.hand_in(self) { @ayu.send(Server.handing_in.hand_in(@pair_id, @seen())) }

pub fn Lesson.send_back(self) {
  @made.send(Server.handing_in.send_back(@pair_id, Seen.of(@page().hand_ins.size)))
}

// Returns how many hand-ins were collected.
pub fn Lesson.close(self) -> Int { @made.send(Server.exercises.set_closed(@exercise_id, true)) }

pub fn Lesson.reopen(self) {
  expect @made.send(Server.exercises.set_closed(@exercise_id, false)) == 0
}

pub fn Lesson.open_pair(self, person: TestClient) -> BrowserTab {
  person.open_tab("/pairs/{@pair_id}")
}

pub fn Lesson.open_exercise(self) -> BrowserTab { @made.open_tab("/exercises/{@exercise_id}") }

// Adds a pair to the exercise, in which a new student takes Ayu's place.
pub fn Lesson.with_polos(self, name: Str) -> Lesson {
  (student, id) = invited(name)
  pair_id = @made.send(Server.pairing.add(@exercise_id, id, @budi_id))
  Lesson { ..self, ayu: student, ayu_id: id, pair_id }
}
