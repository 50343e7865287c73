test "a melody is read with or without spaces and bar lines" {
  expected: List<Note?> = [3, 5, none, 6, 1, none, none, 7]
  expect read_melody(each("35.6 1..7", "3 5 0 6 | 1 - · 7", "3,5,.,6,1,.,.,7")) == expected
}

test "an ellipsis is three rests" { expect read_line("1…") == read_line("1...") }

test "a melody needs 4 to 32 beats, a note among them, and nothing else" {
  expect read_melody(each("", "123", "....", "1238", "12a35", "1".repeat(33))) is none
  expect read_melody(each("1...", "1".repeat(32))) is not none
}

test "what's written reads back the same" (line: List<Note?>) {
  expect read_line(write_line(line)) == line
}

expect write_line([3, 5, none, 6, 1, 2]) == "35.6 12"
