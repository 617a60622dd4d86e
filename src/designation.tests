fn key(spelling: Str) -> Text { key_of(characters(spelling)).utf8_lossy() }

test "spaces, hyphens and case are left out of a key" {
  expect key(each("NGC224", "ngc 224", "Ngc-224", "N G C - 2 2 4")) == "ngc224"
}

test "so are a word processor's spaces and hyphens" {
  gap = each("\u{a0}", "\u{202f}", "\u{2011}", "–", "−", "\u{ad}", "\u{200b}")
  expect key("M{gap}31") == "m31"
}

test "other marks are part of a key" {
  expect key("BD+16 1591") == "bd+161591"
  expect key("M3.1") == "m3.1"
  expect key("M3\t1") == "m3\t1"
  expect key("M3—1") == "m3—1"
}

test "case, accents and apostrophes can be typed either way" {
  expect key("Ω CEN") == key("ω Cen")
  expect key("GROSSER WAGEN") == key("Großer Wagen")
  expect key("BOO\u{308}TES") == key("Boötes")
  expect key("Bode’s") == key("Bode's")
}

test "letters and digits of any script leave no boundary" {
  text = characters(each("aMa", "1M1", "éMé", "星M星", "٣M٣"))
  expect not can_start_at(text, 1) and not can_end_at(text, 2)
  expect can_start_at(text, 0) and can_end_at(text, 3)
}

test "anything else is a boundary" {
  text = characters(each(" M ", "(M)", "_M_", "-M-", "“M”"))
  expect can_start_at(text, 1) and can_end_at(text, 2)
}
