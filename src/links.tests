import random
import unicode
import ./catalog { InvalidCatalog, parse }
import ./designation { characters, text_of }
import ./link_helpers {
  Gap, Piece, crowded, crowded_catalog, expect_plain_links, linked, sky, stars, unknown,
}
import ./plain
import ./short_texts { all_texts }

test "each of the spec's spellings is linked" {
  spelling = each("M31", "M 31", "Messier 31", "NGC 224", "Andromeda Galaxy")
  expect linked("Saw {spelling}, faintly.") == "M31"
}

test "a match counts only at boundaries" {
  expect linked(each("M32", "M310", "AM3", "2M3", "M3a", "éM3", "M3é", "NGC 2244", "Maß")) == ""
  expect linked(each("M3", "(M3)", "M3's", "x-M3-x", "M3/M5", "M3\t1", "M3, 1 hour")) == "M3"
  expect linked("NGC 22, NGC 224") == "NGC 22, M31"
}

test "a designation isn't found inside a word that goes on with an accent or a vowel sign" {
  expect linked(each("Orion\u{308}", "x\u{301}M3", "रामायण"), sky + "\nराम") == ""
}

test "a longer match that fails its boundary doesn't hide a shorter one" {
  expect linked("M3 10x50") == "M3"
  expect linked("Orion nebulae") == "Orion"
}

test "spaces, hyphens and case never change the object" {
  expect linked(each("m31", "M-31", "M3 1", "M - 3-1", "ngc 22 4", "ANDROMEDAGALAXY")) == "M31"
  expect linked("Ω-cen") == "ω Cen"
}

test "nor do they change whether a zero is padding" {
  expect linked(each("M0 31", "M 0-0-31", "NGC 02 24")) == "M31"
  expect linked(each("NGC 2024", "NGC 2 024", "NGC 2-024"), each("NGC 224", "NGC 2-24")) == ""
  expect unknown("Sh2-0155", "Sh2-155") == ["Sh2-0155"]
}

test "a hyphen from another script's keyboard is still a hyphen" {
  expect linked(each("M\u{ff0d}31", "M\u{5be}31", "M3\u{ff0d}1")) == "M31"
}

test "a designation doesn't run across a word processor's line break" {
  expect linked("M3\u{2028}1 hour later") == "M3"
}

test "of matches that overlap, the leftmost and then the longest wins" {
  expect linked("the Orion Nebula") == "M42"
  expect linked("the Orion Nebula, in Orion") == "M42, Orion"
  expect linked("M 31 and M 3") == "M31, M3"
}

test "an object is listed once, in order of first mention" {
  expect linked("NGC 224 (M31), M3, then the Andromeda Galaxy and m 3") == "M31, M3"
}

test "an empty text or catalog links nothing" {
  expect linked("") == ""
  expect linked("M31", "") == ""
}

test "a token that isn't linked is unknown" {
  expect unknown("M31, M311, NGC 2 and ngc 224, M3a") == ["M311", "NGC 2", "M3a"]
  expect unknown("M31", "") == ["M31"]
}

test "a token inside a longer designation isn't unknown" {
  expect unknown("NGC 2 24 and Gaia DR3 42", "NGC 224\nGaia DR3 42") == []
}

test "a token that's only partly linked is unknown" {
  expect linked("M31-33") == "M31" and unknown("M31-33") == ["M31-33"]
}

test "a token in the catalog is linked even if another match overlaps it" {
  expect linked("Leo A 1367", "A 1367\nLeo A") == "Leo A, A 1367"
  expect unknown("Leo A 1367", "A 1367\nLeo A") == []
}

test "a space doesn't change the object of a token that another match overlaps" {
  catalog = "Leo A\nA 13\nA 1367"
  expect linked("Leo A 13 67", catalog) == "Leo A, A 1367"
  expect Linker(parse(catalog)).link(characters("Leo A 13 67")).doubts.size == 1
  expect unknown("Leo A 13 67", "Leo A\nA 1367") == []
}

test "a number in another script's digits is reported and doubted like any other" {
  catalog = "मेसियर ३\nमेसियर ३१"
  expect unknown("मेसियर ३२", catalog) == ["मेसियर ३२"]
  expect unknown("मेसियर ३१-३३", catalog) == ["मेसियर ३१-३३"]
  expect Linker(parse(catalog)).link(characters("मेसियर ३ १")).doubts.size == 1
}

test "agrees with a plain search" (pieces: List<Piece>) {
  line = pieces.map(piece => piece.text).join("")
  expect_plain_links(Linker(parse(crowded_catalog())), plain.Rules(crowded), line)
}

test "agrees with a plain search on every text of up to four pieces" {
  set_time_limit(120s)
  linker = Linker(parse(crowded_catalog()))
  rules = plain.Rules(crowded)
  for line in all_texts(Piece.all.map(piece => piece.text), 4) {
    expect_plain_links(linker, rules, line)
  }
}

// This catalog has a zero in each place where one can be, and designations that only padding parts.
const zeroed: plain.Names = [
  ["M0"],
  ["M1", "m 001"],
  ["M01"],
  ["M010"],
  ["M01 1"],
  ["M1.1"],
  ["M1.0"],
  ["M01+01"],
  ["M0 M"],
  ["M00 10"],
  ["M1 0 1"],
  ["01 M"],
  ["1 M 0"],
  ["00"],
  [".01"],
]

const zeroed_pieces: [Str] = ["M", "0", "1", " ", ".", "m", "-", "+"]

test "agrees with a plain search on every short text of zeros and their neighbors" {
  set_time_limit(120s)
  linker = Linker(parse(plain.catalog_text(zeroed)))
  rules = plain.Rules(zeroed)
  for line in all_texts(zeroed_pieces[..5], 6) { expect_plain_links(linker, rules, line) }
}

test "agrees with a plain search on longer ones" (seed: u32) {
  set_time_limit(120s)
  linker = Linker(parse(plain.catalog_text(zeroed)))
  rules = plain.Rules(zeroed)
  var rng = random.new(seed)
  for _ in 0..20 {
    line = List.filled_by(rng.below(16), _ => {
      zeroed_pieces[rng.below(if rng.below(2) == 0 { 4 } else { zeroed_pieces.size })]
    })

    expect_plain_links(linker, rules, line.join(""))
  }
}

test "a number is linked to the object of that value, and no other" {
  set_time_limit(120s)
  width = each(1, 4)
  linker = Linker(parse(List.filled_by(300, n => "NGC {n.zero_pad(width)}").join("\n")))
  for n in 0..3100 {
    text = characters("NGC {n.zero_pad(n % 7)}")
    links = linker.link(text)
    if n < 300 {
      expect links.objects.map(object => Int(object)) == [n] and links.unknown.is_empty()
    } else {
      expect links.objects.is_empty() and links.unknown == [Span { start: 0, end: text.size }]
    }

    expect links.doubts.is_empty()
  }
}

test "the stars of zone 0 change nothing for an entry about another zone" {
  set_time_limit(120s)
  gap = each(" ", "-", " – ")
  others = stars([1, 2, 10, 12], 30, gap)
  without = Linker(parse(others.join("\n")))
  with_zero = Linker(parse((others + stars([0], 400, gap)).join("\n")))
  for zone in 1..=20 {
    for number in 1..=40 {
      for line in ["BD+{zone} {number}", "BD+{zone.zero_pad(2)} {number}"] {
        text = characters(line)
        expect (line, with_zero.link(text)) == (line, without.link(text))
      }
    }
  }
}

test "agrees with a plain search on what can follow a token" {
  names: plain.Names = [["M31"], ["Leo A"], ["A 7 12345"], ["12345 Ada"], ["32 123456"], ["6 Hebe"]]
  linker = Linker(parse(plain.catalog_text(names)))
  rules = plain.Rules(names)
  for token in ["M31", "M32", "M 32", "M31-33", "Leo A 7", "Gaia DR3"] {
    for gap in [" ", "  ", "\u{a0}", "-", " - ", "\t", ", "] {
      for number in ["1234", "1234a", "1234-5", "12345", "123456", "12345a", "12345-6"] {
        for rest in ["", ".", " 54321", " Ada", " Hebe"] {
          expect_plain_links(linker, rules, "{token}{gap}{number}{rest}")
        }
      }
    }
  }
}

type SourceId = Int where it >= 10_000

test "an unknown source is listed with all of its id" (ids: List<SourceId>) {
  survey = each("Gaia DR3", "Gaia EDR3", "UCAC4")
  sources = ids.map(id => "{survey} {id}")
  expect unknown(sources.join(" and "), "Gaia EDR3 1") == sources
}

table Digits | zero: Char {
  arabic     | '٠'
  devanagari | '०'
  full_width | '０'
  subscript  | '₀'
}

fn Digits.rewrite(self, text: Str) -> Text {
  text_of(text.chars.map(c => {
    digit = c.to_digit(10) else return c
    Char.of(u32(Int(@zero) + Int(digit))) else panic("a script's digits are consecutive")
  }))
}

test "the script of the digits changes nothing" (pieces: List<Piece>, digits: Digits) {
  line = pieces.map(piece => piece.text).join("")
  expect Linker(parse(digits.rewrite(crowded_catalog()))).link(characters(digits.rewrite(line)))
    == Linker(parse(crowded_catalog())).link(characters(line))
}

test "nor does it change an id, a prefix from the catalog, or a link to check" {
  digits = each(Digits.all)
  listed = "Kemble 1\nSh2-9\nM3\nM31\nM42"
  line = "kemble 2, Gaia DR3 12345, M31-45, Sh 29, M4 2, M3 1, I'm 3, M310, 2M3"
  expect Linker(parse(digits.rewrite(listed))).link(characters(digits.rewrite(line)))
    == Linker(parse(listed)).link(characters(line))
}

test "another script's digits aren't 0 to 9, and its zero isn't padding" {
  digits = each(Digits.all)
  expect linked(digits.rewrite("M31"), "M31") == ""
  expect linked(digits.rewrite("M031"), digits.rewrite("M31")) == ""
}

test "any respelling of a designation names its object alone" (changes: [(Gap, Bool); 6]) {
  names = crowded[each(0..crowded.size)]
  for name in names {
    var spelling = ""
    for at, c in plain.key(name.char_list()).char_list() {
      (gap, is_capital) = changes[at]
      spelling.add("{gap.text}{if is_capital { unicode.upper_char(c) } else { c }}")
    }

    expect linked("({spelling})", crowded_catalog()) == names[0]
    expect unknown("({spelling})", crowded_catalog()) == []
  }
}

test "any text can be linked with any designation" (spelling: Text, before: Text, after: Text) {
  catalog = parse(spelling) catch InvalidCatalog(_) { return }
  text = characters("{before}{spelling}{after}")
  links = Linker(catalog).link(text)
  expect links.unknown.all(span => span.start < span.end <= text.size)
}
