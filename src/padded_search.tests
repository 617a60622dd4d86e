import ./designation { characters, key_of_text }
import ./plain
import ./short_texts { all_texts }

test "the example at the top of padded_search.stet goes as it says" {
  search = PaddedSearch(["m031", "07iris", "field0", "0"].map(key => copy key.bytes))
  key = KeyedText(characters("M0031, 007 Iris, Field 00")).key
  expect key == "m0031,007iris,field00" and Skeleton(key).bytes == "m31,7iris,field"
  found = search.candidates(key).map(range => range.slice_of(key).utf8_lossy()).join(" ")
  expect found == "0 0 00 0 0 00 0 0 00 m0031 7iris 07iris field field0 field00"
}

fn padded_finds(spelling: Str, line: Str) -> List<Text> {
  text = characters(line)
  found = PaddedSearch([key_of_text(spelling)]).find_all(KeyedText(text))
  found.map(span => span.text_in(text))
}

test "a key is found with any padding" {
  expect padded_finds(each("M31", "M031"), "M31, m-0031, M301") == ["M31", "m-0031"]
}

test "a key that begins or ends with a zero is found, whatever is beside it" {
  expect padded_finds("0957+561", "{each("saw", "M3", "0")} 0957+0561").has("0957+0561")
  expect padded_finds("Field 0", "Field 000 7 times").has("Field 000")
}

test "zeros after a key aren't tried, unless its last number is 0" {
  expect padded_finds("Orion", "0 0 Orion 0 0") == ["Orion"]
}

table Part | text: Str {
  zero     | "0"
  one      | "1"
  point    | "."
  letter   | "a"
}

fn spelled(parts: [Part]) -> Text { parts.map(part => part.text).join("") }

fn expect_every_padding(search: PaddedSearch, keys: [Text], line: Str) {
  wanted = Set.of(keys.map(key => plain.unpadded(key)))
  found = search.find_all(KeyedText(line.char_list()))
  for start in 0..line.size {
    ends = found.filter(span => span.start == start).map(span => span.end)
    expect ends == Set.of(ends).keys().sorted()
    for end in start + 1..=line.size {
      if wanted.has(plain.unpadded(line[start..end])) { expect ends.has(end) }
    }
  }
}

type Word = List<Part> where 1 <= it.size <= 5

test "every padding of every key is found once" (words: List<Word>, line: List<Part>) {
  keys = words.map(word => spelled(word))
  expect_every_padding(
    PaddedSearch(Set.of(keys).keys().map(key => copy key.bytes)),
    keys,
    spelled(line),
  )
}

test "every padding of any short key is found in any short text" {
  set_time_limit(120s)
  pieces = Part.all.map(part => part.text)
  texts = all_texts(pieces, 5)
  for key in all_texts(pieces, 3)[1..] {
    search = PaddedSearch([copy key.bytes])
    for text in texts { expect_every_padding(search, [key], text) }
  }
}
