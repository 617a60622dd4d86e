// Which links are listed to check.
import ./catalog { parse }
import ./designation { characters }
import ./link_helpers { Gap, Piece, crowded_catalog, doubted, sky, stars }
import ./links { Linker, Links }

test "a link is doubtful if it runs on past another object's number" {
  linker = Linker(parse(sky + "\nM51\nM51a\nM1 | M1 Crab"))
  expect linker.link(characters(each("M3 1 hour", "M51 a fine sight"))).doubts.size == 1
  expect linker.link(characters(each("M31", "M 31 and", "M3, 1", "Orion Nebula", "M1 Crab"))).doubts
    .is_empty()
}

test "a split is only usual between the digits where the catalog has one" {
  expect doubted("Sh2 155, Sh21-55, Sh2-15 5 times", "Sh2-155") == ["Sh21-55", "Sh2-15 5"]
}

test "a split is in the same place with any padding" {
  listed = each("BD+5 1668", "BD+05 1668", "BD+005 1668")
  zeros = each("", "0", "00")
  expect doubted("BD+{zeros}5 1668, BD+{zeros}51 668", listed) == ["BD+{zeros}51 668"]
}

test "a split that a link lacks is in the same place with any padding" {
  zeros = each("", "0", "00")
  expect doubted("BD+{zeros}51668", each("BD+5 1668", "BD+05 1668 | BD+005-1668")).size == 1
  expect doubted("BD+{zeros}51668", each("BD+5 1668 | BD+0051668", "BD+0051668 | BD+5 1668")) == []
  expect doubted("BD+0016, BD+016, BD+0-16", "BD+00 16 | BD+0 16") == ["BD+0016", "BD+016"]
}

test "padding after a split doesn't move it" {
  expect doubted("Q३ 5, Q३ 005, Q३05", each("Q३ 5", "Q३ 05")) == ["Q३05"]
}

test "a space after a padding zero is a split" {
  expect doubted("M031, a type M0 3 times", each("M3\nM31", "M003\nM031")) == ["M0 3"]
}

test "a line's spellings count with any padding, and another line's don't" {
  expect doubted("h 7, h 07, h 007", each("h 7", "h 07", "H 7 | h 07")) == []
  expect doubted("h 7, h 07", "H 7\nh 07") == ["h 7"]
  expect doubted("F1 2, F01 2", "F12\nF01 2") == ["F1 2"]
}

test "a word processor's spaces and hyphens are doubted as plain ones are" {
  expect doubted("m\u{a0}42, m–42, M4–2", "M42") == ["m\u{a0}42", "M4–2"]
}

test "a byte-order mark doesn't hide the catalog's capital" {
  expect doubted("I'm 3 hours in", "\u{feff}M3") == ["m 3"]
}

test "doubts are in the order that their links start, even if those overlap" {
  expect doubted("Q1 A 2-3-4-5", "Q1 A 23\nQ1 A 234\nA 2\nA 2345") == ["Q1 A 2-3-4", "A 2-3-4-5"]
}

test "an entry is linked to the object of its own numbers, or is listed to check" {
  set_time_limit(120s)
  names = List.filled_by(313, at => "Sh2-{at + 1}") + stars([0, 1, 2, 10, 12], 130)
  linker = Linker(parse(names.join("\n")))
  var meant = List<(Text, Text)>()
  for number in 1..=313 {
    for start in ["Sh ", "Sh 0", "Sh2-", "Sh 02 "] {
      meant.push(("{start}{number}", "Sh2-{number}"))
    }

    for zone in 0..=13 {
      for width in 1..=3 {
        meant.push(("BD+{zone.zero_pad(width)} {number}", "BD+{zone.zero_pad(2)} {number}"))
      }
    }
  }

  for (line, name) in meant {
    links = linker.link(characters(line))
    if links.objects.is_empty() or not links.doubts.is_empty() { continue }
    expect (line, links.objects.map(object => names[Int(object)])) == (line, [name])
  }
}

test "stars that are logged as the catalog spells them have nothing to check" {
  set_time_limit(120s)
  names = stars(List.filled_by(30, zone => zone), 40, each(" ", "-"))
  linker = Linker(parse(names.join("\n")))
  for at, name in names {
    links = linker.link(characters(name))
    expect (name, links.objects.map(object => Int(object))) == (name, [at])
    expect (name, links.doubts) == (name, [])
  }
}

// Each way to put spaces between a number's digits.
fn spacings(digits: Str) -> List<Text> {
  if digits.size == 1 { return [digits] }
  spacings(digits[1..]).flat_map(rest => ["{digits[..1]}{rest}", "{digits[..1]} {rest}"])
}

test "a link with the catalog's digits is doubted unless it groups them as the catalog does" {
  set_time_limit(120s)
  ways = spacings(each(0..16).to_radix(2, 4))
  for listed in ways {
    linker = Linker(parse("Q{listed}"))
    for used in ways {
      expect (listed, used, linker.link(characters("Q{used}")).doubts.size)
        == (listed, used, if used == listed { 0 } else { 1 })
    }
  }
}

// A way to write M123, with a gap before each digit.
data Spelling { is_small: Bool, gaps: [Gap; 3] }

fn Spelling.text(self) -> Text {
  "{if @is_small { "m" } else { "M" }}{@gaps[0].text}1{@gaps[1].text}2{@gaps[2].text}3"
}

type Listed = List<Spelling> where 1 <= it.size <= 3

// Whether it has two digits together that every listed spelling keeps apart.
fn is_joined(used: Spelling, listed: [Spelling]) -> Bool {
  [1, 2].any(at => {
    used.gaps[at] is :nothing and listed.all(other => other.gaps[at] is not :nothing)
  })
}

test "a link is doubted once, if the catalog never spells it so" (listed: Listed, used: Spelling) {
  is_split = [1, 2].any(at => {
    used.gaps[at] is not :nothing and listed.all(other => other.gaps[at] is :nothing)
  })

  is_stray = used.is_small and used.gaps[0] is :space and listed.all(other => not other.is_small)

  // How the object's other designations are spelled makes no difference.
  linker = Linker(parse("h 1 2 3 | {listed.map(other => other.text()).join(" | ")}"))
  links = linker.link(characters("saw {used.text()} hours in"))
  expect links.objects.size == 1
  expect links.doubts.size == if is_split or is_joined(used, listed) or is_stray { 1 } else { 0 }
}

test "a link runs on past a shorter reading unless that joins digits which its catalog splits" (
  listed: Listed,
  used: Spelling,
) {
  linker = Linker(parse("{listed.map(other => other.text()).join(" | ")}\nM123 4"))
  doubts = linker.link(characters("{used.text()} 4")).doubts
  passed_over = doubts.filter_map(doubt => doubt.passed_over).map(object => Int(object))
  expected: List<Int> = if is_joined(used, listed) { [] } else { [0] }
  expect passed_over == expected and doubts.size <= 1
}

test "a warning never changes what's linked" (pieces: List<Piece>) {
  // This catalog is in small letters and has every gap, so no link's spelling is doubted.
  lenient = crowded_catalog().lower_ascii().chars.map(c => "{c} ").join("")
  text = characters(pieces.map(piece => piece.text).join(""))
  expect Links { ..Linker(parse(lenient)).link(text), doubts: [] }
    == Links { ..Linker(parse(crowded_catalog())).link(text), doubts: [] }
}
