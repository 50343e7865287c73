import ../../share/keys

fn heard(mix: Mix) -> List<List<Note>> {
  music = Score {
    melody: [3, 5, 6, none],
    run_limit: 2,
    keys: keys.unrestricted,
    polos: [3, none, 1, none],
    sangsih: [3, 5, none, none],
  }

  voices(music, mix).map(beat => beat.map(it => it.note))
}

test "what sounds is what was written, gaps and wrong notes included" {
  expect heard(:both) == [[3, 3], [5], [1], []]
  expect heard(:polos) == [[3], [], [1], []]
  expect heard(:sangsih) == [[3], [5], [], []]
  expect heard(:melody) == [[3], [5], [6], []]
}
