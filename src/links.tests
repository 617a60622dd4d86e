import unicode
import ./catalog { InvalidCatalog, parse }
import ./designation { characters }
import ./link_helpers { Gap, Piece, crowded, crowded_catalog, expect_plain_links, linked, unknown }
import ./plain
import ./short_texts { all_texts }

test "each of the spec's spellings is linked" {
  spelling = each("M31", "M 31", "Messier 31", "NGC 224", "Andromeda Galaxy")
  expect linked("Saw {spelling}, faintly.") == "M31"
}

test "a match counts only at boundaries" {
  expect linked(each("M32", "M310", "AM3", "2M3", "M3a", "éM3", "M3é", "NGC 2244", "Maß")) == ""
  expect linked(each("M3", "(M3)", "M3's", "x-M3-x", "M3/M5", "M3\t1", "M3, 1 hour")) == "M3"
  expect linked("NGC 22, NGC 224") == "NGC 22, M31"
}

test "a longer match that fails its boundary doesn't hide a shorter one" {
  expect linked("M3 10x50") == "M3"
  expect linked("Orion nebulae") == "Orion"
}

test "spaces, hyphens and case never change the object" {
  expect linked(each("m31", "M-31", "M3 1", "M - 3-1", "ngc 22 4", "ANDROMEDAGALAXY")) == "M31"
  expect linked("Ω-cen") == "ω Cen"
}

test "any respelling of a designation names its object alone" (changes: [(Gap, Bool); 6]) {
  names = crowded[each(0..crowded.size)]
  for name in names {
    var spelling = ""
    for at, c in plain.key(name.char_list()).char_list() {
      (gap, is_capital) = changes[at]
      spelling.add("{gap.text}{if is_capital { unicode.upper_char(c) } else { c }}")
    }

    expect linked("({spelling})", crowded_catalog()) == names[0]
    expect unknown("({spelling})", crowded_catalog()) == []
  }
}

test "a designation doesn't run across a word processor's line break" {
  expect linked("M3\u{2028}1 hour later") == "M3"
}

test "of matches that overlap, the leftmost and then the longest wins" {
  expect linked("the Orion Nebula") == "M42"
  expect linked("the Orion Nebula, in Orion") == "M42, Orion"
  expect linked("M 31 and M 3") == "M31, M3"
}

test "an object is listed once, in order of first mention" {
  expect linked("NGC 224 (M31), M3, then the Andromeda Galaxy and m 3") == "M31, M3"
}

test "an empty text or catalog links nothing" {
  expect linked("") == ""
  expect linked("M31", "") == ""
}

test "a token that isn't linked is unknown" {
  expect unknown("M31, M311, NGC 2 and ngc 224, M3a") == ["M311", "NGC 2", "M3a"]
  expect unknown("M31", "") == ["M31"]
}

test "a token inside a longer designation isn't unknown" {
  expect unknown("NGC 2 24 and Gaia DR3 42", "NGC 224\nGaia DR3 42") == []
}

test "a token that's only partly linked is unknown" {
  expect linked("M31-33") == "M31" and unknown("M31-33") == ["M31-33"]
}

test "a token in the catalog is linked even if another match overlaps it" {
  expect linked("Leo A 1367", "A 1367\nLeo A") == "Leo A, A 1367"
  expect unknown("Leo A 1367", "A 1367\nLeo A") == []
}

test "a space doesn't change the object of a token that another match overlaps" {
  catalog = "Leo A\nA 13\nA 1367"
  expect linked("Leo A 13 67", catalog) == "Leo A, A 1367"
  expect Linker(parse(catalog)).link(characters("Leo A 13 67")).doubts.size == 1
  expect unknown("Leo A 13 67", "Leo A\nA 1367") == []
}

type SourceId = Int where it >= 10_000

test "an unknown source is listed with all of its id" (ids: List<SourceId>) {
  survey = each("Gaia DR3", "Gaia EDR3", "UCAC4")
  sources = ids.map(id => "{survey} {id}")
  expect unknown(sources.join(" and "), "Gaia EDR3 1") == sources
}

test "agrees with a plain search" (pieces: List<Piece>) {
  line = pieces.map(piece => piece.text).join("")
  expect_plain_links(Linker(parse(crowded_catalog())), plain.Rules(crowded), line)
}

test "agrees with a plain search on every text of up to four pieces" {
  set_time_limit(120s)
  linker = Linker(parse(crowded_catalog()))
  rules = plain.Rules(crowded)
  for line in all_texts(Piece.all.map(piece => piece.text), 4) {
    expect_plain_links(linker, rules, line)
  }
}

test "agrees with a plain search on what can follow a token" {
  names: plain.Names = [["M31"], ["Leo A"], ["A 7 12345"], ["12345 Ada"], ["32 123456"], ["6 Hebe"]]
  linker = Linker(parse(plain.catalog_text(names)))
  rules = plain.Rules(names)
  for token in ["M31", "M32", "M 32", "M31-33", "Leo A 7", "Gaia DR3"] {
    for gap in [" ", "  ", "\u{a0}", "-", " - ", "\t", ", "] {
      for number in ["1234", "1234a", "1234-5", "12345", "123456", "12345a", "12345-6"] {
        for rest in ["", ".", " 54321", " Ada", " Hebe"] {
          expect_plain_links(linker, rules, "{token}{gap}{number}{rest}")
        }
      }
    }
  }
}

test "any text can be linked with any designation" (spelling: Text, before: Text, after: Text) {
  catalog = parse(spelling) catch InvalidCatalog(_) { return }
  text = characters("{before}{spelling}{after}")
  links = Linker(catalog).link(text)
  expect links.unknown.all(span => span.start < span.end <= text.size)
}
