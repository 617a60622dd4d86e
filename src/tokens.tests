import ./designation { characters, key_of_text }
import ./plain
import ./spans { text_of }

fn tokens(line: Str, designations: [Str] = []) -> List<Text> {
  finder = TokenFinder(designations.map(spelling => key_of_text(spelling)))
  text = characters(line)
  finder.find_all(text, KeyedText(text)).map(span => span.text_in(text))
}

test "a common prefix is recognized however it's written" {
  token = each("M311", "m 311", "ngc - 9999", "N G C 9", "Abell 426", "3C 273", "BD+16", "C/2023")
  expect tokens("saw {token}.") == [token]
}

test "a prefix from the catalog is recognized, and the longest is taken" {
  expect tokens("King 7 and Pismis Moreno 2") == []
  expect tokens("King 7 and Pismis Moreno 2", ["king 1", "Moreno 1", "Pismis-Moreno 1", "47 Tuc"])
    == ["King 7", "Pismis Moreno 2"]
}

test "an unknown word is a prefix if it's in capitals or touches the number" {
  expect tokens("NCG 224, xm31 and Kemble1") == ["NCG 224", "xm31", "Kemble1"]
}

test "near misses that can't be linked are still tokens" {
  token = each("M.31", "Mel. 111", "NGC #224", "ngc_224", "C 14", "Ｍ３１")
  expect tokens("saw {token}.") == [token]
}

test "a known prefix can have a sign after it" {
  expect tokens("saw MCG+07-02-016.") == ["MCG+07-02-016"]
}

test "a prefix that the catalog abbreviates is known without its dot" {
  expect tokens("saw Pal 5.", ["Pal. 5"]) == ["Pal 5"]
}

test "a mistyped prefix can be punctuated" { expect tokens("saw NCG #224.") == ["NCG #224"] }

test "a known prefix with one typo is still a prefix" {
  token = each("Mesier 31", "messiar 31", "Messierr 31", "Messeir 31", "Abel 426", "ncg 224")
  expect tokens("saw {token}.") == [token]
  expect tokens("Kembel 1", ["Kemble 2"]) == ["Kembel 1"]
}

test "a typo is one character, however many bytes that takes" {
  token = each("Мессе 31", "Месьсе 31", "Мессяе 31", "Bootes 2")
  expect tokens("saw {token}.", ["Мессье 1", "Boötes 1"]) == [token]
}

test "a prefix is recognized without its accents, or with a slip in an accented letter" {
  token = each("Pismis 24", "Lynge 7", "Botes 1")
  expect tokens("saw {token}.", ["Pişmiş 24", "Lyngå 7", "Boötes 1"]) == [token]
}

test "a word that's more than a typo away from a prefix isn't one" {
  expect tokens(each("Mesiar 31", "saw 3", "are 3", "his 8", "stack 30")) == []
}

test "a token has all of its number" {
  token = each("NGC 5194A", "Sh2-155", "Sh2–155", "M3l", "M31-32", "2MASS J00424433+4116074.5")
  expect tokens("({token}), 3 times") == [token]
}

test "neighbors are separate tokens" {
  expect tokens("M81-M82/NGC 3077 - 2 hours. M1. 3C 48")
    == ["M81", "M82", "NGC 3077", "M1", "3C 48"]
}

test "ordinary numbers aren't tokens" {
  expect tokens(each("Seeing 3, saw 2 from 21:30", "10x50 at 120x, f/10", "ISO 800 x200", "A 10"))
    == []
}

test "a colon doesn't make a prefix of a label" {
  expect tokens(each("Seeing: 3", "ISO: 800", "RA:12", "XYZ: 12")) == []
}

test "a token takes in its accents" {
  token = each("x\u{301}m31", "M31\u{301}")
  expect tokens("saw {token}.") == [token]
}

test "part of a character isn't a prefix" {
  expect tokens(each("à 22h", "Maß 3"), ["A 1367", "Mas 1"]) == []
}

test "the catalog can make an ordinary word a prefix" {
  expect tokens("ISO 800", ["ISO 1"]) == ["ISO 800"]
}

test "each common prefix makes a token, and no ordinary word does" {
  expect plain.Rules([]).prefixes == common_prefixes.map(prefix => "{prefix}")
  for word in plain.ordinary_words.words() { expect tokens("{word}8 {word.upper_ascii()} 8") == [] }
  for prefix in plain.Rules([]).prefixes { expect tokens("saw {prefix} 8.") == ["{prefix} 8"] }
}

test "a designation from a common catalog is noticed in the form that it's published in" {
  designation = each(
    "M 31",
    "NGC 224",
    "IC 1396",
    "UGC 454",
    "PGC 2557",
    "ESO 350-40",
    "MCG-01-24-001",
    "MCG+07-02-016",
    "MCG +07-02-016",
    "HCG 92",
    "Arp 168",
    "Abell 2151",
    "LDN 1622",
    "vdB 152",
    "Sh 2-155",
    "PK 064+05.1",
    "Cr 399",
    "Mel. 111",
    "Tr 37",
    "Mrk 421",
    "HD 209458",
    "HR 7001",
    "HIP 91262",
    "SAO 67174",
    "TYC 3105-2070-1",
    "BD+38 3238",
    "BD-08 2823",
    "GJ 581",
    "STF 2382",
    "SN 2023ixf",
    "C/2023 A3",
    "3C 273",
    "4C +21.35",
    "4C 37.11",
    "PSR B1919+21",
    "PSR J0437-4715",
    "2MASS J00424433+4116074",
    "SDSS J1148+5251",
    "Gaia DR3 4472832130942575872",
  )

  expect tokens("saw {designation}.").first() is some(token) and designation.starts_with(token)
}

const separators: [Str] = ["", " ", "-", ".", ". ", ":", ": ", " : ", "#", " #", "_", "+", " +"]

test "a near miss is a token, however the catalog and the log punctuate its prefix" {
  listed = "Kemble{separators[each(0..separators.size)]}1"
  token = "{each("Kemble", "kemble", "Kembel", "Kemle")}{separators[each(0..separators.size)]}2"
  expect tokens("saw {token}.", [listed]) == [token]
}

test "any one slip in a long prefix is a token, with its accents or without" {
  (accented, bare) = each(("Pişmiş", "Pismis"), ("Lyngå", "Lynga"), ("Nguyễn", "Nguyen"))
  letters = characters(each(accented, bare))
  at = each(0..letters.size)
  (before, after) = (text_of(letters[..at]), text_of(letters[at + 1..]))
  other = each("q", "é")
  swapped = if at == 0 {
    text_of(letters)
  } else {
    "{text_of(letters[..at - 1])}{letters[at]}{letters[at - 1]}{after}"
  }

  word =
    each(before + after, before + other + after, "{before}{other}{letters[at]}{after}", swapped)
  expect tokens("saw {word} 2.", ["{accented} 1"]) == ["{word} 2"]
}

// The tests below compare with the plain version. There's a piece for each way that a word can be a
// prefix or fail to be one, and for each kind of character that can come next to a number.
table Piece    | text: Str {
  common       | "m"
  common_start | "ng"
  common_end   | "c"
  common_digit | "3C"
  common_mark  | "bd+"
  from_catalog | "King"
  accented     | "É"
  swapped      | "ncg"
  mistyped     | "Abel"
  capital      | "Q"
  article      | "A"
  ordinary     | "ISO"
  word         | "saw"
  digit        | "1"
  space        | " "
  no_break     | "\u{a0}"
  hyphen       | "-"
  en_dash      | "–"
  dot          | "."
  colon        | ":"
  hash         | "#"
  underscore   | "_"
  plus         | "+"
  comma        | ","
}

const own_names: plain.Names = [["King 1"], ["saw King 2"], ["1 é 3"], ["Q.7"], ["1 saw"]]

fn own_finder() -> TokenFinder { TokenFinder(own_names.map(names => key_of_text(names[0]))) }

fn expect_plain_tokens(finder: TokenFinder, rules: plain.Rules, line: Str) {
  text = line.char_list()
  expect (line, finder.find_all(text, KeyedText(text))) == (line, rules.tokens(text))
}

// The plain version is slow on long lines.
type Run = List<Piece> where it.size <= 6
type Runs = List<(Run, Bool)> where it.size <= 6

test "agrees with the plain version" (runs: Runs) {
  line = runs.map(((pieces, is_spaced)) => {
    pieces.map(piece => piece.text).join("") + if is_spaced { " 1" } else { "1" }
  })

  expect_plain_tokens(own_finder(), plain.Rules(own_names), line.join(""))
}

test "agrees with the plain version on any three pieces before a number, or around it" {
  set_time_limit(120s)
  finder = own_finder()
  rules = plain.Rules(own_names)
  for a in Piece.all {
    for b in Piece.all {
      for c in Piece.all {
        expect_plain_tokens(finder, rules, "{a.text}{b.text}{c.text}1")
        expect_plain_tokens(finder, rules, "{a.text}1{b.text}{c.text}")
      }
    }
  }
}
