import random
import ./designation { characters, is_gap, key_of, key_of_text }

// This is the condition `misses_nothing_in`, and also that nothing else is found.
fn expect_every_occurrence(keys: [Key], bytes: [u8]) {
  known = Set.of(keys)
  longest = keys.map(key => key.size).max() else 0
  var expected = List<Span>()
  for end in 0..=bytes.size {
    for start in max(end - longest, 0)..end {
      if known.has(bytes[start..end]) { expected.push(Span { start, end }) }
    }
  }

  found = KeySearch(known.keys()).occurrences(bytes)
  expect found.map(range => range.end).is_sorted()
  expect found.sorted_by(range => (range.end, range.start)) == expected
}

type Letter = u8 where 'a' <= it <= 'c'  // With only three, keys often overlap.

test "every occurrence of a key is found" (words: List<List<Letter>>, text: List<Letter>) {
  keys = words.filter(word => not word.is_empty()).map(word => word.map(letter => u8(letter)))
  expect_every_occurrence(keys, text.map(letter => u8(letter)))
}

// The library searches in other ways as the keys get more numerous and more varied.
test "every occurrence is found in a long text, among few keys or many" {
  var rng = random.new(224)
  alphabet = each(2, 10, 256)
  bytes = List.filled_by(3000, _ => u8(rng.below(alphabet)))
  keys = List.filled_by(each(1, 3, 8, 64, 65, 1000), _ => {
    start = rng.below(bytes.size)
    copy bytes[start..min(start + 1 + rng.below(12), bytes.size)]
  })

  expect_every_occurrence(keys, bytes)
}

table Symbol | text: Str {
  s          | "s"
  sharp_s    | "ß"
  e          | "E"
  accented   | "é"
  space      | " "
  hyphen     | "-"
}

test "the spans are just those that spell a key" (symbols: List<Symbol>) {
  keys = ["s", "ss", "e", "é", "se", "ése"].map(spelling => key_of_text(spelling))
  text = characters(symbols.map(symbol => symbol.text).join(""))
  var expected = List<Span>()
  for end in 0..=text.size {
    for start in 0..end {
      if is_gap(text[start]) or is_gap(text[end - 1]) { continue }
      if keys.has(key_of(text[start..end])) { expected.push(Span { start, end }) }
    }
  }

  found = KeySearch(keys[..]).find_all(KeyedText(text))
  expect found.sorted_by(span => (span.end, span.start)) == expected
}
