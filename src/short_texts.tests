// For the tests that try every small input.

// Every text of up to this many pieces, starting with the empty one.
pub fn all_texts(pieces: [Str], most: Size) -> List<Text> {
  if most == 0 { return [""] }
  [""] + all_texts(pieces, most - 1).flat_map(text => pieces.map(piece => "{text}{piece}"))
}

test "all_texts gives each text once" {
  expect all_texts(["a", "b"], 2) == ["", "a", "b", "aa", "ab", "ba", "bb"]
}
