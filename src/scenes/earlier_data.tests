import test_tabs { css }
import server/scenarios { TestClient, anonymous, checkpoint }
import ../../share/keys { unrestricted }
import ../account { mailed_code, signed_in }
import ../exercises
import ../main { play }
import ../overview
import ../reset

with scenarios, test_tabs

// The last build without keys wrote this store. In Made's exercise Norot, 3563 5653 with a limit of
// 2, two pairs take strict turns. Ayu and Budi have handed in, and Citra and Budi have both
// approved. The other exercise has an odd number of beats and a limit of 1.
const snapshot: [u8] = embed "../samples/before_keys/state.0"
const journal: [u8] = embed "../samples/before_keys/state.1"
const journal_end: [u8] = embed "../samples/before_keys/state.end"

// A test hashes passwords in its own way, so the saved ones don't match.
fn returning(name: Str) -> TestClient {
  since = checkpoint()
  anonymous().send(Server.reset.send_link("{name}@example.com"))
  anonymous().send(Server.reset.set_password(mailed_code(name, since), "a-password"))
  signed_in(name)
}

test "data from before there were keys keeps its work, approvals and verdicts" {
  files: [(Str, [u8])] = [
    ("data/state.0", snapshot),
    ("data/state.1", journal),
    ("data/state.end", journal_end),
  ]
  play(files: files, () => {
    made = returning("made")
    [odd, norot] = made.send(Server.overview.home()).exercises else panic("there are two")
    for id in [copy odd.id, copy norot.id] {
      expect made.send(Server.exercises.setting(id)).details.keys == unrestricted
    }

    listed = made.open_tab("/exercises/{norot.id}")
    expect listed.texts(css(".stage")) == ["Passed", "Ready to hand in"]
    citra = returning("citra").open_tab("/")
    citra.click("Norot")
    citra.click("Hand in")
    listed.reload()
    expect listed.texts(css(".stage")) == ["Passed", "Passed"]
  })
}
