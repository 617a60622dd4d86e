import ./catalog { parse }
import ./designation { characters, text_of }
import ./links { Linker }

const sky = "M6\nM13\nM20\nM31\nM81\nM95\nM108\nNGC 7331\nSh2-155\n47 Tuc\nOrion"

// Each list's members, as they're spelled.
fn read(line: Str, catalog_text: Str = sky) -> List<Text> {
  linker = Linker(parse(catalog_text))
  text = characters(line)
  lists_in(text, linker.link(text), linker.catalog).map(list => {
    list.members.map(member => text_of(member.spelling)).join(" | ")
  })
}

test "each joiner joins, with any spaces around it" {
  joiner = each("/", "+", "&", ",", " and ", ", and ", ",and ")
  expect read("M81{each("", " ", " \u{a0}")}{joiner}{each("", "  ")}82.") == ["M81 | M82"]
}

test "nothing else joins" {
  expect read("M81{each(" ", "; ", " or ", ",, ", " And ", ",\t", " and, ", " andy ", "—")}82")
    == []
}

test "each number stands for the stem and that number" {
  expect read("NGC 7331, 7335 and 7337") == ["NGC 7331 | NGC 7335 | NGC 7337"]
  expect read("Sh2-155 & 157, m-81 & 82") == ["Sh2-155 | Sh2-157", "m-81 | m-82"]
}

test "a list starts only at a link that ends in 0 to 9" {
  expect read(each("M82/81", "Orion, 2", "47 Tuc, 48", "M81, 八", "M81/८२")) == []
  expect read("M८१/82", "M८१") == []
}

test "a list ends before what's only the start of something" {
  rest = each("20x", "20é", "20३", "21:40", "20.5", "20-40", "20--21", "20-21-22")
  expect read("M13/14{each("/", ", ")}{rest}, 21") == ["M13 | M14"]
}

test "punctuation after a number doesn't drop it" {
  expect read("M13, 20{each(".", ": 4", ". 5", "-ish", " - 21", ")")}") == ["M13 | M20"]
}

test "a list ends before a number of another link or unknown token" {
  expect read(each("M31 and 47 Tuc", "M31/47 Tuc", "M31 and32", "M6, 3 C 999")) == []
  expect read("M31 and 32", sky + "\nAnd 1") == []
}

test "a link that's only the joiner doesn't end a list" {
  expect read("M31 and 32", sky + "\nAnd") == ["M31 | M32"]
}

test "a number has as many digits as the one before, or one more, unless it's after a slash" {
  expect read("M6, 7, 20, 108, 97") == ["M6 | M7 | M20 | M108"]
  expect read("M6, 108") == []
  expect read("M6/108") == ["M6 | M108"]
}

test "a unit ends a list, unless it's after a slash" {
  words = "x mm inch s sec seconds min mins minutes h hours mag deg degrees stars subs frames UT"
  for word in words.words() {
    for unit in [word.lower_ascii(), word.upper_ascii()] {
      expect read("M13, 20  {unit}.") == []
      expect read("M13, 20 {unit}y") == ["M13 | M20"]
      expect read("M13/20 {unit}") == ["M13 | M20"]
    }
  }
}

test "so does a unit's sign, if it touches the number" {
  sign = each("\"", "'", "’", "°", "%")
  expect read("M13, 20{sign}") == []
  expect read("M13, 20 {sign}") == ["M13 | M20"]
  expect read("M13/20{sign}") == ["M13 | M20"]
}

test "a short number after a slash replaces the last digits of the one before, as that was read" {
  expect read("NGC 7331/5/40") == ["NGC 7331 | NGC 7335 | NGC 7340"]
  expect read("NGC 7331/5, 7337") == ["NGC 7331 | NGC 7335 | NGC 7337"]
  expect read("M108/95/6", "M108\nM95") == ["M108 | M95 | M96"]
}

test "it's taken as written if the catalog has only that reading" {
  expect read("M108/97", "M108\nM97") == ["M108 | M97"]
  expect read("M108/97", each("M108", "M108\nM197", "M108\nM97\nM197")) == ["M108 | M197"]
}
