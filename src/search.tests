import random
import ./designation { characters, is_gap, key_of }
import ./plain
import ./short_texts { all_texts }

// This is the condition `misses_nothing_in`, and also that nothing else is found.
fn expect_every_occurrence(keys: [Key], bytes: [u8]) {
  known = Set.of(keys)
  longest = keys.map(key => key.size).max() else 0
  var expected = List<Span>()
  for end in 0..=bytes.size {
    for start in max(end - longest, 0)..end {
      if known.has(bytes[start..end]) { expected.push(Span { start, end }) }
    }
  }

  found = KeySearch(known.keys()).occurrences(bytes)
  expect found.map(range => range.end).is_sorted()
  expect found.sorted_by(range => (range.end, range.start)) == expected
}

type Letter = u8 where 'a' <= it <= 'c'  // With only three, keys often overlap.

test "every occurrence of a key is found" (words: List<List<Letter>>, text: List<Letter>) {
  keys = words.filter(word => not word.is_empty()).map(word => word.map(letter => u8(letter)))
  expect_every_occurrence(keys, text.map(letter => u8(letter)))
}

// The library searches in other ways as the keys get more numerous and more varied.
test "every occurrence is found in a long text, among few keys or many" {
  var rng = random.new(224)
  alphabet = each(2, 10, 256)
  bytes = List.filled_by(3000, _ => u8(rng.below(alphabet)))
  keys = List.filled_by(each(1, 3, 8, 64, 65, 1000), _ => {
    start = rng.below(bytes.size)
    copy bytes[start..min(start + 1 + rng.below(12), bytes.size)]
  })

  expect_every_occurrence(keys, bytes)
}

table Symbol | text: Str {
  s          | "s"
  sharp_s    | "ß"
  e          | "E"
  accented   | "é"
  space      | " "
  hyphen     | "-"
}

test "the spans are just those that spell a key" (symbols: List<Symbol>) {
  keys = ["s", "ss", "e", "é", "se", "ése"].map(spelling => key_of(characters(spelling)))
  text = characters(symbols.map(symbol => symbol.text).join(""))
  var expected = List<Span>()
  for end in 0..=text.size {
    for start in 0..end {
      if is_gap(text[start]) or is_gap(text[end - 1]) { continue }
      if keys.has(key_of(text[start..end])) { expected.push(Span { start, end }) }
    }
  }

  found = KeySearch(keys[..]).find_all(KeyedText(text))
  expect found.sorted_by(span => (span.end, span.start)) == expected
}

fn padded_finds(spelling: Str, line: Str) -> List<Text> {
  text = characters(line)
  found = PaddedSearch([key_of(characters(spelling))]).find_all(KeyedText(text))
  found.map(span => span.text_in(text))
}

test "a key is found with any padding" {
  expect padded_finds(each("M31", "M031"), "M31, m-0031, M301") == ["M31", "m-0031"]
}

test "a key that begins or ends with a zero is found, whatever is beside it" {
  expect padded_finds("0957+561", "{each("saw", "M3", "0")} 0957+0561").has("0957+0561")
  expect padded_finds("Field 0", "Field 000 7 times").has("Field 000")
}

test "zeros after a key aren't tried, unless its last number is 0" {
  expect padded_finds("Orion", "0 0 Orion 0 0") == ["Orion"]
}

table Part | text: Str {
  zero     | "0"
  one      | "1"
  point    | "."
  letter   | "a"
}

fn spelled(parts: [Part]) -> Text { parts.map(part => part.text).join("") }

fn expect_every_padding(search: PaddedSearch, keys: [Text], line: Str) {
  wanted = Set.of(keys.map(key => plain.unpadded(key)))
  found = search.find_all(KeyedText(line.char_list()))
  for start in 0..line.size {
    ends = found.filter(span => span.start == start).map(span => span.end)
    expect ends == Set.of(ends).keys().sorted()
    for end in start + 1..=line.size {
      if wanted.has(plain.unpadded(line[start..end])) { expect ends.has(end) }
    }
  }
}

type Word = List<Part> where 1 <= it.size <= 5

test "every padding of every key is found once" (words: List<Word>, line: List<Part>) {
  keys = words.map(word => spelled(word))
  expect_every_padding(
    PaddedSearch(Set.of(keys).keys().map(key => copy key.bytes)),
    keys,
    spelled(line),
  )
}

test "every padding of any short key is found in any short text" {
  set_time_limit(120s)
  pieces = Part.all.map(part => part.text)
  texts = all_texts(pieces, 5)
  for key in all_texts(pieces, 3)[1..] {
    search = PaddedSearch([copy key.bytes])
    for text in texts { expect_every_padding(search, [key], text) }
  }
}
