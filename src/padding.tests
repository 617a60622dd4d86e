import ./designation { key_of_text }
import ./plain
import ./short_texts { all_texts }

fn short(spelling: Str) -> Text { unpadded(key_of_text(spelling)).utf8_lossy() }

test "zeros at the start of a number are padding" {
  expect short(each("NGC 891", "NGC 0891", "ngc-000891")) == "ngc891"
  expect short("PK 064+05.1") == "pk64+5.1"
  expect short("Mel. 025") == "mel.25"
}

test "a number that's all zeros is 0" {
  expect short(each("Field 0", "Field 000")) == "field0"
  expect short("G000.00+00.0") == "g0.00+0.0"
}

test "zeros count later in a number, in decimals, at a key's start and in other scripts" {
  key = each("ngc2240", "ngc2024", "koi701.03", "07iris", "000", "m०३१")
  expect short(key) == key
  expect short("0957+0561") == "0957+561"
}

test "spaces and hyphens neither make padding nor hide it" {
  expect short(each("NGC 2 024", "NGC 2-024")) == "ngc2024"
  expect short(each("M0 31", "M 0-0-31")) == "m31"
  expect short("KOI-701 . 03") == "koi701.03"
  expect short("-07 Iris") == "07iris"
}

test "agrees with the plain version on every short key" {
  for key in all_texts(["0", "1", ".", "a"], 7) {
    expect (key, unpadded(key).utf8_lossy()) == (key, plain.unpadded(key))
  }
}
