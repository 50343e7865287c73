// What an exercise's screen and a pair's screen say of each part's keys.
import test_tabs { css }
import server/scenarios
import ../../share/keys { Keys, keys_of, telu, unrestricted }
import ../lessons { start_lesson }
import ../main { play }

with scenarios, test_tabs

test "the students and the composer read the same about the keys" {
  play(() => {
    (keys, expected): (Keys, List<Text>) = each(
      (copy unrestricted, []),
      (telu(:either), ["Polos keys: 3, 5. Sangsih keys: 5, 6."]),
      (telu(:both), ["Polos keys: 3, 5. Sangsih keys: 5, 6. Both must strike a shared key."]),
      (Keys { ..unrestricted, sharing: :both }, ["Both must strike a shared key."]),
      (keys_of("1234567", "6"), ["Polos keys: 1, 2, 3, 4, 5, 6, 7. Sangsih keys: 6."]),
    )

    lesson = start_lesson("35.6 5...", keys: keys)
    expect lesson.open_pair(lesson.sangsih).texts(css(".key-rules")) == expected
    expect lesson.open_exercise().texts(css(".key-rules")) == expected
  })
}
