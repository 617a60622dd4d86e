import random
import unicode
import ./catalog { InvalidCatalog, parse }
import ./designation { characters, text_of }
import ./plain
import ./short_texts { all_texts }

const sky = """
  M3
  M31 | Messier 31 | NGC 224 | Andromeda Galaxy
  NGC 22
  Orion
  M42 | Orion Nebula
  31 And
  ω Cen
  Mas
  """

fn linked(text: Str, catalog_text: Str = sky) -> Text {
  linker = Linker(parse(catalog_text))
  objects = linker.link(characters(text)).objects
  objects.map(object => linker.catalog.objects[object].name).join(", ")
}

fn unknown(line: Str, catalog_text: Str = sky) -> List<Text> {
  text = characters(line)
  Linker(parse(catalog_text)).link(text).unknown.map(span => text_of(text[span.start..span.end]))
}

test "each of the spec's spellings is linked" {
  spelling = each("M31", "M 31", "Messier 31", "NGC 224", "Andromeda Galaxy")
  expect linked("Saw {spelling}, faintly.") == "M31"
}

test "a match counts only at boundaries" {
  expect linked(each("M32", "M310", "AM3", "2M3", "M3a", "éM3", "M3é", "NGC 2244", "Maß")) == ""
  expect linked(each("M3", "(M3)", "M3's", "x-M3-x", "M3/M5", "M3\t1", "M3, 1 hour")) == "M3"
  expect linked("NGC 22, NGC 224") == "NGC 22, M31"
}

test "a designation isn't found inside a word that goes on with an accent or a vowel sign" {
  expect linked(each("Orion\u{308}", "x\u{301}M3", "रामायण"), sky + "\nराम") == ""
}

test "a longer match that fails its boundary doesn't hide a shorter one" {
  expect linked("M3 10x50") == "M3"
  expect linked("Orion nebulae") == "Orion"
}

test "spaces, hyphens and case never change the object" {
  expect linked(each("m31", "M-31", "M3 1", "M - 3-1", "ngc 22 4", "ANDROMEDAGALAXY")) == "M31"
  expect linked("Ω-cen") == "ω Cen"
}

test "nor do they change whether a zero is padding" {
  expect linked(each("M0 31", "M 0-0-31", "NGC 02 24")) == "M31"
  expect linked(each("NGC 2024", "NGC 2 024", "NGC 2-024"), each("NGC 224", "NGC 2-24")) == ""
  expect unknown("Sh2-0155", "Sh2-155") == ["Sh2-0155"]
}

test "a hyphen from another script's keyboard is still a hyphen" {
  expect linked(each("M\u{ff0d}31", "M\u{5be}31", "M3\u{ff0d}1")) == "M31"
}

test "a designation doesn't run across a word processor's line break" {
  expect linked("M3\u{2028}1 hour later") == "M3"
}

test "of matches that overlap, the leftmost and then the longest wins" {
  expect linked("the Orion Nebula") == "M42"
  expect linked("the Orion Nebula, in Orion") == "M42, Orion"
  expect linked("M 31 and M 3") == "M31, M3"
}

test "an object is listed once, in order of first mention" {
  expect linked("NGC 224 (M31), M3, then the Andromeda Galaxy and m 3") == "M31, M3"
}

test "an empty text or catalog links nothing" {
  expect linked("") == ""
  expect linked("M31", "") == ""
}

test "a token that isn't linked is unknown" {
  expect unknown("M31, M311, NGC 2 and ngc 224, M3a") == ["M311", "NGC 2", "M3a"]
  expect unknown("M31", "") == ["M31"]
}

test "a token inside a longer designation isn't unknown" {
  expect unknown("NGC 2 24 and Gaia DR3 42", "NGC 224\nGaia DR3 42") == []
}

test "a token that's only partly linked is unknown" {
  expect linked("M31-33") == "M31" and unknown("M31-33") == ["M31-33"]
}

test "a token in the catalog is linked even if another match overlaps it" {
  expect linked("Leo A 1367", "A 1367\nLeo A") == "Leo A, A 1367"
  expect unknown("Leo A 1367", "A 1367\nLeo A") == []
}

test "a space doesn't change the object of a token that another match overlaps" {
  catalog = "Leo A\nA 13\nA 1367"
  expect linked("Leo A 13 67", catalog) == "Leo A, A 1367"
  expect Linker(parse(catalog)).link(characters("Leo A 13 67")).doubts.size == 1
  expect unknown("Leo A 13 67", "Leo A\nA 1367") == []
}

test "a link is doubtful if it runs on past another object's number" {
  linker = Linker(parse(sky + "\nM51\nM51a\nM1 | M1 Crab"))
  expect linker.link(characters(each("M3 1 hour", "M51 a fine sight"))).doubts.size == 1
  expect linker.link(characters(each("M31", "M 31 and", "M3, 1", "Orion Nebula", "M1 Crab"))).doubts
    .is_empty()
}

fn doubted(line: Str, catalog_text: Str) -> List<Text> {
  text = characters(line)
  Linker(parse(catalog_text)).link(text).doubts.map(doubt => {
    text_of(text[doubt.mention.span.start..doubt.mention.span.end])
  })
}

test "a split is only usual between the digits where the catalog has one" {
  expect doubted("Sh2 155, Sh21-55, Sh2-15 5 times", "Sh2-155") == ["Sh21-55", "Sh2-15 5"]
}

test "a split is in the same place with any padding" {
  listed = each("BD+5 1668", "BD+05 1668", "BD+005 1668")
  zeros = each("", "0", "00")
  expect doubted("BD+{zeros}5 1668, BD+{zeros}51 668", listed) == ["BD+{zeros}51 668"]
}

test "a split that a link lacks is in the same place with any padding" {
  zeros = each("", "0", "00")
  expect doubted("BD+{zeros}51668", each("BD+5 1668", "BD+05 1668 | BD+005-1668")).size == 1
  expect doubted("BD+{zeros}51668", each("BD+5 1668 | BD+0051668", "BD+0051668 | BD+5 1668")) == []
  expect doubted("BD+0016, BD+016, BD+0-16", "BD+00 16 | BD+0 16") == ["BD+0016", "BD+016"]
}

test "padding after a split doesn't move it" {
  expect doubted("Q३ 5, Q३ 005, Q३05", each("Q३ 5", "Q३ 05")) == ["Q३05"]
}

test "a space after a padding zero is a split" {
  expect doubted("M031, a type M0 3 times", each("M3\nM31", "M003\nM031")) == ["M0 3"]
}

test "a line's spellings count with any padding, and another line's don't" {
  expect doubted("h 7, h 07, h 007", each("h 7", "h 07", "H 7 | h 07")) == []
  expect doubted("h 7, h 07", "H 7\nh 07") == ["h 7"]
  expect doubted("F1 2, F01 2", "F12\nF01 2") == ["F1 2"]
}

test "a word processor's spaces and hyphens are doubted as plain ones are" {
  expect doubted("m\u{a0}42, m–42, M4–2", "M42") == ["m\u{a0}42", "M4–2"]
}

test "a byte-order mark doesn't hide the catalog's capital" {
  expect doubted("I'm 3 hours in", "\u{feff}M3") == ["m 3"]
}

test "doubts are in the order that their links start, even if those overlap" {
  expect doubted("Q1 A 2-3-4-5", "Q1 A 23\nQ1 A 234\nA 2\nA 2345") == ["Q1 A 2-3-4", "A 2-3-4-5"]
}

test "a number in another script's digits is reported and doubted like any other" {
  catalog = "मेसियर ३\nमेसियर ३१"
  expect unknown("मेसियर ३२", catalog) == ["मेसियर ३२"]
  expect unknown("मेसियर ३१-३३", catalog) == ["मेसियर ३१-३३"]
  expect Linker(parse(catalog)).link(characters("मेसियर ३ १")).doubts.size == 1
}

// The tests below build texts from a few pieces, so that designations often touch and overlap.
table Piece | text: Str {
  m         | "M"
  small_m   | "m"
  ngc       | "NGC"
  a         | "a"
  accented  | "É"
  one       | "1"
  three     | "3"
  m3        | "M3"
  space     | " "
  hyphen    | "-"
  comma     | ","
}

const crowded: [[Str]] = [
  ["M3", "NGC 1"],
  ["M31", "NGC 13", "é"],
  ["M3a"],
  ["M1", "3 M 1"],
  ["31 a"],
  ["a 1", "M3,1"],
  ["a 13"],
  ["NGC 3-1"],
  ["NGC 3 1-1", "NGC 31 1"],
]

fn crowded_catalog() -> Text { plain.catalog_text(crowded) }

fn expect_plain_links(linker: Linker, rules: plain.Rules, line: Str) {
  text = line.char_list()
  links = linker.link(text)
  expected = rules.link(text)
  expect links.mentions.map(mention => (mention.span, Int(mention.object))) == expected.mentions
  expect links.objects.map(object => Int(object)) == expected.objects
  expect links.unknown == expected.unknown
  expect links.doubts.map(doubt => {
    (doubt.mention.span, Int(doubt.mention.object), doubt.passed_over.map(other => Int(other)))
  }) == expected.doubts
}

test "agrees with a plain search" (pieces: List<Piece>) {
  line = pieces.map(piece => piece.text).join("")
  expect_plain_links(Linker(parse(crowded_catalog())), plain.Rules(crowded), line)
}

test "agrees with a plain search on every text of up to four pieces" {
  set_time_limit(120s)
  linker = Linker(parse(crowded_catalog()))
  rules = plain.Rules(crowded)
  for line in all_texts(Piece.all.map(piece => piece.text), 4) {
    expect_plain_links(linker, rules, line)
  }
}

// This catalog has a zero in each place where one can be, and designations that only padding parts.
const zeroed: plain.Names = [
  ["M0"],
  ["M1", "m 001"],
  ["M01"],
  ["M010"],
  ["M01 1"],
  ["M1.1"],
  ["M1.0"],
  ["M01+01"],
  ["M0 M"],
  ["M00 10"],
  ["M1 0 1"],
  ["01 M"],
  ["1 M 0"],
  ["00"],
  [".01"],
]

const zeroed_pieces: [Str] = ["M", "0", "1", " ", ".", "m", "-", "+"]

test "agrees with a plain search on every short text of zeros and their neighbors" {
  set_time_limit(120s)
  linker = Linker(parse(plain.catalog_text(zeroed)))
  rules = plain.Rules(zeroed)
  for line in all_texts(zeroed_pieces[..5], 6) { expect_plain_links(linker, rules, line) }
}

test "agrees with a plain search on longer ones" (seed: u32) {
  set_time_limit(120s)
  linker = Linker(parse(plain.catalog_text(zeroed)))
  rules = plain.Rules(zeroed)
  var rng = random.new(seed)
  for _ in 0..20 {
    line = List.filled_by(rng.below(16), _ => {
      zeroed_pieces[rng.below(if rng.below(2) == 0 { 4 } else { zeroed_pieces.size })]
    })

    expect_plain_links(linker, rules, line.join(""))
  }
}

test "a number is linked to the object of that value, and no other" {
  set_time_limit(120s)
  width = each(1, 4)
  linker = Linker(parse(List.filled_by(300, n => "NGC {n.zero_pad(width)}").join("\n")))
  for n in 0..3100 {
    text = characters("NGC {n.zero_pad(n % 7)}")
    links = linker.link(text)
    if n < 300 {
      expect links.objects.map(object => Int(object)) == [n] and links.unknown.is_empty()
    } else {
      expect links.objects.is_empty() and links.unknown == [Span { start: 0, end: text.size }]
    }

    expect links.doubts.is_empty()
  }
}

// A catalog's lines for the first stars of each zone.
fn stars(zones: [Int], count: Size, gap: Str = " ") -> List<Text> {
  zones.flat_map(zone => List.filled_by(count, at => "BD+{zone.zero_pad(2)}{gap}{at + 1}"))
}

test "the stars of zone 0 change nothing for an entry about another zone" {
  set_time_limit(120s)
  gap = each(" ", "-", " – ")
  others = stars([1, 2, 10, 12], 30, gap)
  without = Linker(parse(others.join("\n")))
  with_zero = Linker(parse((others + stars([0], 400, gap)).join("\n")))
  for zone in 1..=20 {
    for number in 1..=40 {
      for line in ["BD+{zone} {number}", "BD+{zone.zero_pad(2)} {number}"] {
        text = characters(line)
        expect (line, with_zero.link(text)) == (line, without.link(text))
      }
    }
  }
}

test "an entry is linked to the object of its own numbers, or is listed to check" {
  set_time_limit(120s)
  names = List.filled_by(313, at => "Sh2-{at + 1}") + stars([0, 1, 2, 10, 12], 130)
  linker = Linker(parse(names.join("\n")))
  var meant = List<(Text, Text)>()
  for number in 1..=313 {
    for start in ["Sh ", "Sh 0", "Sh2-", "Sh 02 "] {
      meant.push(("{start}{number}", "Sh2-{number}"))
    }

    for zone in 0..=13 {
      for width in 1..=3 {
        meant.push(("BD+{zone.zero_pad(width)} {number}", "BD+{zone.zero_pad(2)} {number}"))
      }
    }
  }

  for (line, name) in meant {
    links = linker.link(characters(line))
    if links.objects.is_empty() or not links.doubts.is_empty() { continue }
    expect (line, links.objects.map(object => names[Int(object)])) == (line, [name])
  }
}

test "stars that are logged as the catalog spells them have nothing to check" {
  set_time_limit(120s)
  names = stars(List.filled_by(30, zone => zone), 40, each(" ", "-"))
  linker = Linker(parse(names.join("\n")))
  for at, name in names {
    links = linker.link(characters(name))
    expect (name, links.objects.map(object => Int(object))) == (name, [at])
    expect (name, links.doubts) == (name, [])
  }
}

// Each way to put spaces between a number's digits.
fn spacings(digits: Str) -> List<Text> {
  if digits.size == 1 { return [digits] }
  spacings(digits[1..]).flat_map(rest => ["{digits[..1]}{rest}", "{digits[..1]} {rest}"])
}

test "a link with the catalog's digits is doubted unless it groups them as the catalog does" {
  set_time_limit(120s)
  ways = spacings(each(0..16).to_radix(2, 4))
  for listed in ways {
    linker = Linker(parse("Q{listed}"))
    for used in ways {
      expect (listed, used, linker.link(characters("Q{used}")).doubts.size)
        == (listed, used, if used == listed { 0 } else { 1 })
    }
  }
}

test "agrees with a plain search on what can follow a token" {
  names: plain.Names = [["M31"], ["Leo A"], ["A 7 12345"], ["12345 Ada"], ["32 123456"], ["6 Hebe"]]
  linker = Linker(parse(plain.catalog_text(names)))
  rules = plain.Rules(names)
  for token in ["M31", "M32", "M 32", "M31-33", "Leo A 7", "Gaia DR3"] {
    for gap in [" ", "  ", "\u{a0}", "-", " - ", "\t", ", "] {
      for number in ["1234", "1234a", "1234-5", "12345", "123456", "12345a", "12345-6"] {
        for rest in ["", ".", " 54321", " Ada", " Hebe"] {
          expect_plain_links(linker, rules, "{token}{gap}{number}{rest}")
        }
      }
    }
  }
}

type SourceId = Int where it >= 10_000

test "an unknown source is listed with all of its id" (ids: List<SourceId>) {
  survey = each("Gaia DR3", "Gaia EDR3", "UCAC4")
  sources = ids.map(id => "{survey} {id}")
  expect unknown(sources.join(" and "), "Gaia EDR3 1") == sources
}

table Digits | zero: Char {
  arabic     | '٠'
  devanagari | '०'
  full_width | '０'
  subscript  | '₀'
}

fn Digits.rewrite(self, text: Str) -> Text {
  text_of(text.chars.map(c => {
    digit = c.to_digit(10) else return c
    Char.of(u32(Int(@zero) + Int(digit))) else panic("a script's digits are consecutive")
  }))
}

test "the script of the digits changes nothing" (pieces: List<Piece>, digits: Digits) {
  line = pieces.map(piece => piece.text).join("")
  expect Linker(parse(digits.rewrite(crowded_catalog()))).link(characters(digits.rewrite(line)))
    == Linker(parse(crowded_catalog())).link(characters(line))
}

test "nor does it change an id, a prefix from the catalog, or a link to check" {
  digits = each(Digits.all)
  listed = "Kemble 1\nSh2-9\nM3\nM31\nM42"
  line = "kemble 2, Gaia DR3 12345, M31-45, Sh 29, M4 2, M3 1, I'm 3, M310, 2M3"
  expect Linker(parse(digits.rewrite(listed))).link(characters(digits.rewrite(line)))
    == Linker(parse(listed)).link(characters(line))
}

test "another script's digits aren't 0 to 9, and its zero isn't padding" {
  digits = each(Digits.all)
  expect linked(digits.rewrite("M31"), "M31") == ""
  expect linked(digits.rewrite("M031"), digits.rewrite("M31")) == ""
}

table Gap | text: Str {
  nothing | ""
  space   | " "
  hyphen  | "-"
  both    | " - "
}

test "any respelling of a designation names its object alone" (changes: [(Gap, Bool); 6]) {
  names = crowded[each(0..crowded.size)]
  for name in names {
    var spelling = ""
    for at, c in plain.key(name.char_list()).char_list() {
      (gap, is_capital) = changes[at]
      spelling.add("{gap.text}{if is_capital { unicode.upper_char(c) } else { c }}")
    }

    expect linked("({spelling})", crowded_catalog()) == names[0]
    expect unknown("({spelling})", crowded_catalog()) == []
  }
}

// A way to write M123, with a gap before each digit.
data Spelling { is_small: Bool, gaps: [Gap; 3] }

fn Spelling.text(self) -> Text {
  "{if @is_small { "m" } else { "M" }}{@gaps[0].text}1{@gaps[1].text}2{@gaps[2].text}3"
}

type Listed = List<Spelling> where 1 <= it.size <= 3

test "a link is doubted once, if the catalog never spells it so" (listed: Listed, used: Spelling) {
  is_split = [1, 2].any(at => {
    used.gaps[at] is not :nothing and listed.all(other => other.gaps[at] is :nothing)
  })

  is_joined = [1, 2].any(at => {
    used.gaps[at] is :nothing and listed.all(other => other.gaps[at] is not :nothing)
  })

  is_stray = used.is_small and used.gaps[0] is :space and listed.all(other => not other.is_small)

  // How the object's other designations are spelled makes no difference.
  linker = Linker(parse("h 1 2 3 | {listed.map(other => other.text()).join(" | ")}"))
  links = linker.link(characters("saw {used.text()} hours in"))
  expect links.objects.size == 1
  expect links.doubts.size == if is_split or is_joined or is_stray { 1 } else { 0 }
}

test "a link runs on past a shorter reading unless that joins digits which its catalog splits" (
  listed: Listed,
  used: Spelling,
) {
  is_joined = [1, 2].any(at => {
    used.gaps[at] is :nothing and listed.all(other => other.gaps[at] is not :nothing)
  })

  linker = Linker(parse("{listed.map(other => other.text()).join(" | ")}\nM123 4"))
  doubts = linker.link(characters("{used.text()} 4")).doubts
  passed_over = doubts.filter_map(doubt => doubt.passed_over).map(object => Int(object))
  expected: List<Int> = if is_joined { [] } else { [0] }
  expect passed_over == expected and doubts.size <= 1
}

test "a warning never changes what's linked" (pieces: List<Piece>) {
  // This catalog is in small letters and has every gap, so no link's spelling is doubted.
  lenient = crowded_catalog().lower_ascii().chars.map(c => "{c} ").join("")
  text = characters(pieces.map(piece => piece.text).join(""))
  expect Links { ..Linker(parse(lenient)).link(text), doubts: [] }
    == Links { ..Linker(parse(crowded_catalog())).link(text), doubts: [] }
}

test "any text can be linked with any designation" (spelling: Text, before: Text, after: Text) {
  catalog = parse(spelling) catch InvalidCatalog(_) { return }
  text = characters("{before}{spelling}{after}")
  links = Linker(catalog).link(text)
  expect links.unknown.all(span => span.start < span.end <= text.size)
}
