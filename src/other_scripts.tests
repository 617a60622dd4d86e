// Links where the log or the catalog has the letters, digits or hyphens of another script.
import ./catalog { parse }
import ./designation { characters }
import ./link_helpers { Piece, crowded_catalog, linked, sky, unknown }
import ./links { Linker }
import ./spans { text_of }

test "a designation isn't found inside a word that goes on with an accent or a vowel sign" {
  expect linked(each("Orion\u{308}", "x\u{301}M3", "रामायण"), sky + "\nराम") == ""
}

test "a hyphen from another script's keyboard is still a hyphen" {
  expect linked(each("M\u{ff0d}31", "M\u{5be}31", "M3\u{ff0d}1")) == "M31"
}

test "a number in another script's digits is reported and doubted like any other" {
  catalog = "मेसियर ३\nमेसियर ३१"
  expect unknown("मेसियर ३२", catalog) == ["मेसियर ३२"]
  expect unknown("मेसियर ३१-३३", catalog) == ["मेसियर ३१-३३"]
  expect Linker(parse(catalog)).link(characters("मेसियर ३ १")).doubts.size == 1
}

table Digits | zero: Char {
  arabic     | '٠'
  devanagari | '०'
  full_width | '０'
  subscript  | '₀'
}

fn Digits.rewrite(self, text: Str) -> Text {
  text_of(text.chars.map(c => {
    digit = c.to_digit(10) else return c
    Char.of(u32(Int(@zero) + Int(digit))) else panic("a script's digits are consecutive")
  }))
}

test "the script of the digits changes nothing" (pieces: List<Piece>, digits: Digits) {
  line = pieces.map(piece => piece.text).join("")
  expect Linker(parse(digits.rewrite(crowded_catalog()))).link(characters(digits.rewrite(line)))
    == Linker(parse(crowded_catalog())).link(characters(line))
}

test "the script of the digits changes no id, catalog prefix or link to check" {
  digits = each(Digits.all)
  listed = "Kemble 1\nSh2-9\nM3\nM31\nM42"
  line = "kemble 2, Gaia DR3 12345, M31-45, Sh 29, M4 2, M3 1, I'm 3, M310, 2M3"
  expect Linker(parse(digits.rewrite(listed))).link(characters(digits.rewrite(line)))
    == Linker(parse(listed)).link(characters(line))
}

test "another script's digits aren't 0 to 9, and its zero isn't padding" {
  digits = each(Digits.all)
  expect linked(digits.rewrite("M31"), "M31") == ""
  expect linked(digits.rewrite("M031"), digits.rewrite("M31")) == ""
}
