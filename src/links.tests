import ./catalog { parse }
import ./designation { characters }

const sky = """
  M3
  M31 | Messier 31 | NGC 224 | Andromeda Galaxy
  NGC 22
  Orion
  M42 | Orion Nebula
  31 And
  ω Cen
  Mas
  """

fn linked(text: Str, catalog_text: Str = sky) -> Text {
  linker = Linker(parse(catalog_text))
  objects = linker.link(characters(text)).objects
  objects.map(object => linker.catalog.objects[object].name).join(", ")
}

test "each of the spec's spellings is linked" {
  spelling = each("M31", "M 31", "Messier 31", "NGC 224", "Andromeda Galaxy")
  expect linked("Saw {spelling}, faintly.") == "M31"
}

test "a match counts only at boundaries" {
  expect linked(each("M32", "M310", "AM3", "2M3", "M3a", "éM3", "M3é", "NGC 2244", "Maß")) == ""
  expect linked(each("M3", "(M3)", "M3's", "x-M3-x", "M3/M5", "M3\t1", "M3, 1 hour")) == "M3"
  expect linked("NGC 22, NGC 224") == "NGC 22, M31"
}

test "a longer match that fails its boundary doesn't hide a shorter one" {
  expect linked("M3 10x50") == "M3"
  expect linked("Orion nebulae") == "Orion"
}

test "spaces, hyphens and case never change the object" {
  expect linked(each("m31", "M-31", "M3 1", "M - 3-1", "ngc 22 4", "ANDROMEDAGALAXY")) == "M31"
  expect linked("Ω-cen") == "ω Cen"
}

test "of matches that overlap, the leftmost and then the longest wins" {
  expect linked("the Orion Nebula") == "M42"
  expect linked("the Orion Nebula, in Orion") == "M42, Orion"
  expect linked("M 31 and M 3") == "M31, M3"
}

test "an object is listed once, in order of first mention" {
  expect linked("NGC 224 (M31), M3, then the Andromeda Galaxy and m 3") == "M31, M3"
}

test "an empty text or catalog links nothing" {
  expect linked("") == ""
  expect linked("M31", "") == ""
}
