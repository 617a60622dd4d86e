fn key(spelling: Str) -> Text { key_of_text(spelling).utf8_lossy() }

test "spaces, hyphens and case are left out of a key" {
  expect key(each("NGC224", "ngc 224", "Ngc-224", "N G C - 2 2 4")) == "ngc224"
}

test "a word processor's spaces and hyphens are left out of a key" {
  gap = each("\u{a0}", "\u{202f}", "\u{2011}", "–", "−", "\u{ad}", "\u{200b}")
  expect key("M{gap}31") == "m31"
}

test "of all Unicode's spaces, dashes and breaks, just the spaces and hyphens are left out" {
  set_time_limit(120s)
  var kept = ""
  for code in 0..0x2_0000 {
    c = Char.of(u32(code)) else continue
    match unicode.category(c) {
      :space_separator | :dash_punctuation => if key("M{c}31") != "m31" { kept.push_char(c) }
      :control | :line_separator | :paragraph_separator => expect key("M{c}31") != "m31"
      else => {}
    }
  }

  // These are the em dashes, the horizontal bar and the wave dashes.
  expect kept == "\u{2014}\u{2015}\u{2e3a}\u{2e3b}\u{301c}\u{3030}\u{fe31}\u{fe58}"
}

test "marks that aren't spaces or hyphens are part of a key" {
  expect key("BD+16 1591") == "bd+161591"
  expect key("M3.1") == "m3.1"
  expect key("M3\t1") == "m3\t1"
  expect key("M3—1") == "m3—1"
}

test "case, accents and apostrophes can be typed either way" {
  expect key("Ω CEN") == key("ω Cen")
  expect key("GROSSER WAGEN") == key("Großer Wagen")
  expect key("BOO\u{308}TES") == key("Boötes")
  expect key("Bode’s") == key("Bode's")
}

test "a letter whose capital has a separate accent keeps its key" {
  expect key("Ταΰγετος") == key("ΤΑΥ\u{308}\u{301}ΓΕΤΟΣ")
}

// The capital of the Turkish ı is I, which can't be both that and i.
test "only the Turkish ı has a key that changes with its case or its encoding" {
  set_time_limit(120s)
  var changed = ""
  for code in 0..0x2_0000 {
    c = Char.of(u32(code)) else continue
    spelling = "{c}"
    forms = [
      unicode.upper(spelling),
      unicode.lower(spelling),
      "{unicode.title_char(c)}",
      unicode.nfd(spelling),
    ]

    if forms.any(form => form != spelling and key(form) != key(spelling)) { changed.push_char(c) }
  }

  expect changed == "ı"
}

test "every character but a gap adds to a key" {
  set_time_limit(120s)
  for code in 0..0x2_0000 {
    if Char.of(u32(code)) is some(c) { expect key_of([c]).is_empty() == is_gap(c) }
  }
}

test "letters and digits of any script leave no boundary" {
  text = characters(each("aMa", "1M1", "éMé", "星M星", "٣M٣"))
  expect not can_start_at(text, 1) and not can_end_at(text, 2)
  expect can_start_at(text, 0) and can_end_at(text, 3)
}

test "an accent or a vowel sign that can't be composed with its letter leaves no boundary" {
  text = characters(each("\u{308}M\u{308}", "ाMा"))
  expect not can_start_at(text, 1) and not can_end_at(text, 2)
}

test "a space, a mark or a superscript is a boundary" {
  text = characters(each("\u{20e3}M\u{fe0f}", " M ", "(M)", "_M_", "-M-", "“M”", "¹M²"))
  expect can_start_at(text, 1) and can_end_at(text, 2)
}
