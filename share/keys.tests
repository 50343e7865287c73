// Such as `keys_of("35", "56", :both)`.
pub fn keys_of(polos: Str, sangsih: Str, sharing: Sharing = :either) -> Keys {
  Keys { polos: notes_in(polos), sangsih: notes_in(sangsih), sharing }
}

fn notes_in(text: Str) -> List<Note> {
  (notation.read_line(text) else panic("not notes")).filter_map(it => it)
}

pub fn telu(sharing: Sharing) -> Keys { keys_of("35", "56", sharing) }

test "both must strike only a shared key, and only if the composer says so" {
  expect all_notes.filter(note => telu(:both).needs_both(note)) == [5]
  expect not all_notes.any(note => telu(:either).needs_both(note))
}
