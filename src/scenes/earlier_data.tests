import test_tabs { css }
import server/scenarios { TestClient, anonymous, checkpoint }
import ../../share/keys { unrestricted }
import ../account { mailed_code, signed_in }
import ../exercises
import ../lessons { saved_details }
import ../main { play }
import ../overview
import ../reset

with scenarios, test_tabs

// The last build without keys wrote this store. In Made's exercise Norot, 3563 5653 with a limit of
// 2, two pairs take strict turns. Ayu and Budi have handed in, and Citra and Budi have both
// approved. The other exercise has an odd number of beats and a limit of 1.
const snapshot: [u8] = embed "../samples/before_keys/state.0"
const journal: [u8] = embed "../samples/before_keys/state.1"
const journal_end: [u8] = embed "../samples/before_keys/state.end"

// A test hashes passwords in its own way, so the saved ones don't match.
fn returning(name: Str) -> TestClient {
  since = checkpoint()
  anonymous().send(Server.reset.send_link("{name}@example.com"))
  anonymous().send(Server.reset.set_password(mailed_code(name, since), "a-password"))
  signed_in(name)
}

fn play_on_sample(scene: fn()) {
  files: [(Str, [u8])] = [
    ("data/state.0", snapshot),
    ("data/state.1", journal),
    ("data/state.end", journal_end),
  ]
  play(files: files, scene)
}

test "data from before there were keys keeps its work, approvals and verdicts" {
  play_on_sample(() => {
    made = returning("made")
    [odd, norot] = made.send(Server.overview.home()).exercises else panic("there are two")
    for id in [copy odd.id, copy norot.id] { expect saved_details(made, id).keys == unrestricted }

    listed = made.open_tab("/exercises/{norot.id}")
    expect listed.texts(css(".stage")) == ["Passed", "Ready to hand in"]
    citra = returning("citra").open_tab("/")
    citra.click("Norot")
    citra.click("Hand in")
    listed.reload()
    expect listed.texts(css(".stage")) == ["Passed", "Passed"]
  })
}

test "approvals from an earlier release are collected, and its hand-ins aren't marked" {
  play_on_sample(() => {
    made = returning("made")
    id = copy made.send(Server.overview.home()).exercises[1].id
    expect made.send(Server.exercises.set_closed(id, true)) == 1
    pairs = made.send(Server.overview.exercise(id)).pairs
    expect pairs.map(pair => made.open_tab("/pairs/{pair.id}").is_visible("Collected at closing"))
      == [false, true]
  })
}
