// Links where the log or the catalog pads its numbers with zeros.
import random
import ./catalog { parse }
import ./designation { characters }
import ./link_helpers { expect_plain_links, linked, stars, unknown }
import ./links { Linker }
import ./plain
import ./short_texts { all_texts }
import ./spans { Span }

test "spaces and hyphens never change whether a zero is padding" {
  expect linked(each("M0 31", "M 0-0-31", "NGC 02 24")) == "M31"
  expect linked(each("NGC 2024", "NGC 2 024", "NGC 2-024"), each("NGC 224", "NGC 2-24")) == ""
  expect unknown("Sh2-0155", "Sh2-155") == ["Sh2-0155"]
}

test "a number is linked to the object of that value, and no other" {
  set_time_limit(120s)
  width = each(1, 4)
  linker = Linker(parse(List.filled_by(300, n => "NGC {n.zero_pad(width)}").join("\n")))
  for n in 0..3100 {
    text = characters("NGC {n.zero_pad(n % 7)}")
    links = linker.link(text)
    if n < 300 {
      expect links.objects.map(object => Int(object)) == [n] and links.unknown.is_empty()
    } else {
      expect links.objects.is_empty() and links.unknown == [Span { start: 0, end: text.size }]
    }

    expect links.doubts.is_empty()
  }
}

test "the stars of zone 0 change nothing for an entry about another zone" {
  set_time_limit(120s)
  gap = each(" ", "-", " – ")
  others = stars([1, 2, 10, 12], 30, gap)
  without = Linker(parse(others.join("\n")))
  with_zero = Linker(parse((others + stars([0], 400, gap)).join("\n")))
  for zone in 1..=20 {
    for number in 1..=40 {
      for line in ["BD+{zone} {number}", "BD+{zone.zero_pad(2)} {number}"] {
        text = characters(line)
        expect (line, with_zero.link(text)) == (line, without.link(text))
      }
    }
  }
}

// This catalog has a zero in each place where one can be, and designations that only padding parts.
const zeroed: plain.Names = [
  ["M0"],
  ["M1", "m 001"],
  ["M01"],
  ["M010"],
  ["M01 1"],
  ["M1.1"],
  ["M1.0"],
  ["M01+01"],
  ["M0 M"],
  ["M00 10"],
  ["M1 0 1"],
  ["01 M"],
  ["1 M 0"],
  ["00"],
  [".01"],
]

const zeroed_pieces: [Str] = ["M", "0", "1", " ", ".", "m", "-", "+"]

test "agrees with a plain search on every short text of zeros and their neighbors" {
  set_time_limit(120s)
  linker = Linker(parse(plain.catalog_text(zeroed)))
  rules = plain.Rules(zeroed)
  for line in all_texts(zeroed_pieces[..5], 6) { expect_plain_links(linker, rules, line) }
}

test "agrees with a plain search on longer texts of zeros and their neighbors" (seed: u32) {
  set_time_limit(120s)
  linker = Linker(parse(plain.catalog_text(zeroed)))
  rules = plain.Rules(zeroed)
  var rng = random.new(seed)
  for _ in 0..20 {
    line = List.filled_by(rng.below(16), _ => {
      zeroed_pieces[rng.below(if rng.below(2) == 0 { 4 } else { zeroed_pieces.size })]
    })

    expect_plain_links(linker, rules, line.join(""))
  }
}
