import unicode

test "a melody is read with or without spaces and bar lines" {
  expected: List<Note?> = [3, 5, none, 6, 1, none, none, 7]
  expect read_melody(each("35.6 1..7", "3 5 0 6 | 1 - · 7", "3,5,.,6,1,.,.,7")) == expected
}

test "an ellipsis is three rests" { expect read_line("1…") == read_line("1...") }

// Every character that Unicode calls white space, and the two spaces that have no width.
fn spaces() -> Set<Int> {
  var found = Set.of([0x200b, 0xfeff])
  for range in (unicode.property_ranges("White_Space") else panic("it's a property")).chunks(2) {
    for code in range[0]..=range[1] { found.add(code) }
  }

  found
}

test "each character in Unicode is ignored, read as its beats, or refused" {
  set_time_limit(2m)
  ignored = spaces()
  for code in 0..=0x10ffff {
    sign = Char.of(u32(code)) else continue
    expected: Text? = match sign {
      _ if ignored.has(code) => "35"
      ',' | '|' => "35"
      '1'..='7' => "3{sign}5"
      '.' | '0' | '-' | '\u{b7}' | '\u{2013}' => "3.5"
      '\u{2026}' => "3... 5"
      else => none
    }

    expect (code, read_line("3{sign}5").map(it => write_line(it))) == (code, expected)
  }
}

test "a melody needs 4 to 32 beats, a note among them, and nothing else" {
  expect read_melody(each("", "123", "....", "1238", "12a35", "1".repeat(33))) is none
  expect read_melody(each("1...", "1".repeat(32))) is not none
}

test "what's written reads back the same" (line: List<Note?>) {
  expect read_line(write_line(line)) == line
}

expect write_line([3, 5, none, 6, 1, 2]) == "35.6 12"
