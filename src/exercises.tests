import test_tabs { css }
import server/scenarios { TestClient }
import ./account { joined }
import ./main { play }
import ./people { invited }

pub fn set_exercise(
  composer: TestClient,
  melody: MelodyText,
  run_limit: RunLimit = 2,
  title: Title = "Norot",
) -> Text {
  composer.send(Server.exercises.add(Details { title, melody, run_limit }))
}

test "a composer sees their own exercises, newest first" with scenarios, test_tabs {
  play(() => {
    ((made, _), (ketut, _)) = (invited("made", :composer), invited("ketut", :composer))
    _ = set_exercise(made, "3565", title: "First")
    _ = set_exercise(ketut, "1212", title: "Not Made's")
    _ = set_exercise(made, "6.53 2", title: "Second")
    expect made.open_tab("/").texts(css("main h3")) == ["Second", "First"]
  })
}

test "a student can't set an exercise" with scenarios {
  play(() => {
    expect set_exercise(joined("ayu"), "3565") fails e and e.kind is :forbidden
  })
}

test "an exercise that no pair could pass is refused" with scenarios {
  play(() => {
    (made, _) = invited("made", :composer)
    expect set_exercise(made, "35653", run_limit: 1) fails e and e.message.contains("No pair could")
    _ = set_exercise(made, "35.53", run_limit: 1)
  })
}
