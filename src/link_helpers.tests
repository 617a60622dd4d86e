// What the tests of links, padded links, other scripts and links to check share.
import ./catalog { parse }
import ./designation { characters }
import ./links { Linker }
import ./plain

pub const sky = """
  M3
  M31 | Messier 31 | NGC 224 | Andromeda Galaxy
  NGC 22
  Orion
  M42 | Orion Nebula
  31 And
  ω Cen
  Mas
  """

pub fn linked(text: Str, catalog_text: Str = sky) -> Text {
  linker = Linker(parse(catalog_text))
  objects = linker.link(characters(text)).objects
  objects.map(object => linker.catalog.objects[object].name).join(", ")
}

pub fn unknown(line: Str, catalog_text: Str = sky) -> List<Text> {
  text = characters(line)
  Linker(parse(catalog_text)).link(text).unknown.map(span => span.text_in(text))
}

pub fn doubted(line: Str, catalog_text: Str) -> List<Text> {
  text = characters(line)
  Linker(parse(catalog_text)).link(text).doubts.map(doubt => { doubt.mention.span.text_in(text) })
}

pub fn expect_plain_links(linker: Linker, rules: plain.Rules, line: Str) {
  text = line.char_list()
  links = linker.link(text)
  expected = rules.link(text)
  expect links.mentions.map(mention => (mention.span, Int(mention.object))) == expected.mentions
  expect links.objects.map(object => Int(object)) == expected.objects
  expect links.unknown == expected.unknown
  expect links.doubts.map(doubt => {
    (doubt.mention.span, Int(doubt.mention.object), doubt.passed_over.map(other => Int(other)))
  }) == expected.doubts
}

// In a text that's made of these pieces, the designations of `crowded` often touch and overlap.
pub table Piece | text: Str {
  m             | "M"
  small_m       | "m"
  ngc           | "NGC"
  a             | "a"
  accented      | "É"
  one           | "1"
  three         | "3"
  m3            | "M3"
  space         | " "
  hyphen        | "-"
  comma         | ","
}

pub const crowded: plain.Names = [
  ["M3", "NGC 1"],
  ["M31", "NGC 13", "é"],
  ["M3a"],
  ["M1", "3 M 1"],
  ["31 a"],
  ["a 1", "M3,1"],
  ["a 13"],
  ["NGC 3-1"],
  ["NGC 3 1-1", "NGC 31 1"],
]

pub fn crowded_catalog() -> Text { plain.catalog_text(crowded) }

pub table Gap | text: Str {
  nothing     | ""
  space       | " "
  hyphen      | "-"
  both        | " - "
}

// A catalog's lines for the first stars of each zone.
pub fn stars(zones: [Int], count: Size, gap: Str = " ") -> List<Text> {
  zones.flat_map(zone => List.filled_by(count, at => "BD+{zone.zero_pad(2)}{gap}{at + 1}"))
}
