import random
import ./catalog { parse }
import ./designation { characters }
import ./links { Linker }
import ./plain
import ./spans { text_of }

const sky = "M6\nM13\nM20\nM31\nM81\nM95\nM108\nNGC 7331\nSh2-155\n47 Tuc\nOrion"

// Each list's members, as they're spelled.
fn read(line: Str, catalog_text: Str = sky) -> List<Text> {
  linker = Linker(parse(catalog_text))
  text = characters(line)
  lists_in(text, linker.link(text), linker.catalog).map(list => {
    list.members.map(member => text_of(member.spelling)).join(" | ")
  })
}

test "each joiner joins, with any spaces around it" {
  joiner = each("/", "+", "&", ",", " and ", ", and ", ",and ")
  expect read("M81{each("", " ", " \u{a0}")}{joiner}{each("", "  ")}82.") == ["M81 | M82"]
}

test "a space, a semicolon or a near miss of a joiner doesn't join" {
  expect read("M81{each(" ", "; ", " or ", ",, ", " And ", ",\t", " and, ", " andy ", "—")}82")
    == []
}

test "each number stands for the stem and that number" {
  expect read("NGC 7331, 7335 and 7337") == ["NGC 7331 | NGC 7335 | NGC 7337"]
  expect read("Sh2-155 & 157, m-81 & 82") == ["Sh2-155 | Sh2-157", "m-81 | m-82"]
}

test "a list starts only at a link that ends in 0 to 9" {
  expect read(each("M82/81", "Orion, 2", "47 Tuc, 48", "M81, 八", "M81/८२")) == []
  expect read("M८१/82", "M८१") == []
}

test "a list ends before what's only the start of something" {
  rest = each("20x", "20é", "20३", "21:40", "20.5", "20-40", "20--21", "20-21-22")
  expect read("M13/14{each("/", ", ")}{rest}, 21") == ["M13 | M14"]
}

test "punctuation after a number doesn't drop it" {
  expect read("M13, 20{each(".", ": 4", ". 5", "-ish", " - 21", ")")}") == ["M13 | M20"]
}

test "a list ends before a number of another link or unknown token" {
  expect read(each("M31 and 47 Tuc", "M31/47 Tuc", "M31 and32", "M6, 3 C 999")) == []
  expect read("M31 and 32", sky + "\nAnd 1") == []
}

test "a link that's only the joiner doesn't end a list" {
  expect read("M31 and 32", sky + "\nAnd") == ["M31 | M32"]
}

test "a number has as many digits as the one before, or one more, unless it's after a slash" {
  expect read("M6, 7, 20, 108, 97") == ["M6 | M7 | M20 | M108"]
  expect read("M6, 108") == []
  expect read("M6/108") == ["M6 | M108"]
}

test "a unit ends a list, unless it's after a slash" {
  words = "x mm inch s sec seconds min mins minutes h hours mag deg degrees stars subs frames UT"
  for word in words.words() {
    for unit in [word.lower_ascii(), word.upper_ascii()] {
      expect read("M13, 20  {unit}.") == []
      expect read("M13, 20 {unit}y") == ["M13 | M20"]
      expect read("M13/20 {unit}") == ["M13 | M20"]
    }
  }
}

test "a unit's sign ends a list if it touches the number, unless that's after a slash" {
  sign = each("\"", "'", "’", "°", "%")
  expect read("M13, 20{sign}") == []
  expect read("M13, 20 {sign}") == ["M13 | M20"]
  expect read("M13/20{sign}") == ["M13 | M20"]
}

test "a short number after a slash replaces the last digits of the one before, as that was read" {
  expect read("NGC 7331/5/40") == ["NGC 7331 | NGC 7335 | NGC 7340"]
  expect read("NGC 7331/5, 7337") == ["NGC 7331 | NGC 7335 | NGC 7337"]
  expect read("M108/95/6", "M108\nM95") == ["M108 | M95 | M96"]
}

test "a short number after a slash is taken as written if the catalog has only that reading" {
  expect read("M108/97", "M108\nM97") == ["M108 | M97"]
  expect read("M108/97", each("M108", "M108\nM197", "M108\nM97\nM197")) == ["M108 | M197"]
}

test "both readings of a short number are looked up with any padding" {
  expect read("M108/97", "M0108\nM097") == ["M108 | M97"]
  expect read("M108/97", "M108\nM97\nM0197") == ["M108 | M197"]
}

test "a range stands for each number from its first to its last" {
  expect read(each("M6-8", "M6–8")) == ["M6 | M7 | M8"]
  expect read("M95, 99-101 and 102") == ["M95 | M99 | M100 | M101 | M102"]
  expect read("Sh2-155-157") == ["Sh2-155 | Sh2-156 | Sh2-157"]
}

test "a range's last number is one to nine higher" (first: u16) {
  for last in max(Int(first) - 2, 0)..Int(first) + 12 {
    if "{last}".size < "{first}".size { continue }
    members = List.filled_by(max(last - Int(first) + 1, 0), step => "Q{Int(first) + step}")
    expected: List<Text> = if 2 <= members.size <= 10 { [members.join(" | ")] } else { [] }
    expect read("Q{first}-{last}", "Q{first}") == expected
  }
}

test "a range's numbers touch one hyphen" {
  expect read(each("M6 - 8", "M6 -8", "M6- 8", "M6--8", "M6—8", "M6-7-8")) == []
}

test "a range is dropped whole if its last number is something else" {
  expect read(each("M13, 20-21x", "M13, 20-21:30", "M13, 20-21 min", "M13, 20-21°")) == []
  expect read(each("M31, 46-47 Tuc", "M46-47 Tuc"), sky + "\nM46") == []
}

test "a range that begins the list has no joiner, so a unit doesn't end it" {
  expect read("M6-7 stars") == ["M6 | M7"]
}

test "a short number in a range is completed, whatever the catalog has" {
  expect read("M108-10") == ["M108 | M109 | M110"]
  expect read("M108/95-6") == ["M108 | M195 | M196"]
  expect read("M95-4") == []
}

test "a number can have leading zeros, or be longer than any Int" {
  expect read("NGC 0098-0100/2", "NGC 0098") == ["NGC 0098 | NGC 0099 | NGC 0100 | NGC 0102"]
  (nines, zeros) = ("9".repeat(40), "0".repeat(40))
  expect read("Q{nines}-1{zeros}", "Q{nines}") == ["Q{nines} | Q1{zeros}"]
}

// The tests below compare with the plain version. In this catalog, links often overlap each other,
// a list's numbers or its joiners.
const crowded: plain.Names = [
  ["M8", "NGC 09"],
  ["M9"],
  ["M10", "M12"],
  ["M98"],
  ["M0110"],
  ["M108"],
  ["M89"],
  ["9 a"],
  ["12 and"],
  ["Leo A"],
  ["A 8", "A 98"],
  ["8/10"],
]

const starts: [Str] = [
  "M8", "m 9", "M10", "M108", "NGC 09", "M008", "M7", "Leo A 8", "Leo A 9 8", "Q 8",
]

const joiners: [Str] = [
  "/",
  " / ",
  "+",
  "&",
  ", ",
  " and ",
  ", and\u{a0}",
  "-",
  "–",
  "--",
  " ",
  ";",
]

const numbers: [Str] = ["8", "9", "09", "10", "12", "98", "110", "12345", "M9", "3C9"]
const endings: [Str] = ["x", " a", " Min", " mint", "°", ".", ".5", ":", " and"]

fn expect_plain_reading(linker: Linker, rules: plain.Rules, line: Str) {
  text = line.char_list()
  links = linker.link(text)
  lists = lists_in(text, links, linker.catalog)
  found = plain.Reading {
    objects: all_objects(links, lists).map(object => Int(object)),
    unknown: all_unknown(text, links, lists),
    lists: lists.map(list => {
      members = list.members.map(each => (text_of(each.spelling), each.object.map(id => Int(id))))
      (list.span, members)
    }),
  }

  expect (line, found) == (line, rules.read(text))
}

test "agrees with the plain version on any start, joiner, number and ending" {
  set_time_limit(120s)
  linker = Linker(parse(plain.catalog_text(crowded)))
  rules = plain.Rules(crowded)
  for start in starts {
    for joiner in joiners {
      for number in numbers {
        for ending in endings {
          expect_plain_reading(linker, rules, "{start}{joiner}{number}{ending}")
        }
      }
    }
  }
}

fn pick(edit rng: random.Rng, pieces: [Str]) -> Text { pieces[rng.below(pieces.size)] }

test "agrees with the plain version on longer lists" (seed: u32) {
  set_time_limit(120s)
  linker = Linker(parse(plain.catalog_text(crowded)))
  rules = plain.Rules(crowded)
  var rng = random.new(seed)
  for _ in 0..20 {
    var line = pick(edit rng, starts)
    for _ in 0..rng.below(7) {
      line.add(pick(edit rng, joiners))
      line.add(pick(edit rng, if rng.below(8) == 0 { starts } else { numbers }))
      if rng.below(8) == 0 { line.add(pick(edit rng, endings)) }
    }

    expect_plain_reading(linker, rules, line)
  }
}

test "any text can follow a link" (pieces: List<(u8, Text)>) {
  line = pieces.map(((at, rest)) => "{joiners[Int(at) % joiners.size]}{at}{rest}").join("")
  text = characters("M6{line}")
  linker = Linker(parse(sky))
  links = linker.link(text)
  lists = lists_in(text, links, linker.catalog)
  expect links.objects.all(object => all_objects(links, lists).has(object))
  expect all_unknown(text, links, lists)
    .all(spelling => { linker.catalog.object_named(characters(spelling)) is none })
}
