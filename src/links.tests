import ./catalog { parse }
import ./designation { characters, text_of }

const sky = """
  M3
  M31 | Messier 31 | NGC 224 | Andromeda Galaxy
  NGC 22
  Orion
  M42 | Orion Nebula
  31 And
  ω Cen
  Mas
  """

fn linked(text: Str, catalog_text: Str = sky) -> Text {
  linker = Linker(parse(catalog_text))
  objects = linker.link(characters(text)).objects
  objects.map(object => linker.catalog.objects[object].name).join(", ")
}

fn unknown(line: Str, catalog_text: Str = sky) -> List<Text> {
  text = characters(line)
  Linker(parse(catalog_text)).link(text).unknown.map(span => text_of(text[span.start..span.end]))
}

test "each of the spec's spellings is linked" {
  spelling = each("M31", "M 31", "Messier 31", "NGC 224", "Andromeda Galaxy")
  expect linked("Saw {spelling}, faintly.") == "M31"
}

test "a match counts only at boundaries" {
  expect linked(each("M32", "M310", "AM3", "2M3", "M3a", "éM3", "M3é", "NGC 2244", "Maß")) == ""
  expect linked(each("M3", "(M3)", "M3's", "x-M3-x", "M3/M5", "M3\t1", "M3, 1 hour")) == "M3"
  expect linked("NGC 22, NGC 224") == "NGC 22, M31"
}

test "a longer match that fails its boundary doesn't hide a shorter one" {
  expect linked("M3 10x50") == "M3"
  expect linked("Orion nebulae") == "Orion"
}

test "spaces, hyphens and case never change the object" {
  expect linked(each("m31", "M-31", "M3 1", "M - 3-1", "ngc 22 4", "ANDROMEDAGALAXY")) == "M31"
  expect linked("Ω-cen") == "ω Cen"
}

test "of matches that overlap, the leftmost and then the longest wins" {
  expect linked("the Orion Nebula") == "M42"
  expect linked("the Orion Nebula, in Orion") == "M42, Orion"
  expect linked("M 31 and M 3") == "M31, M3"
}

test "an object is listed once, in order of first mention" {
  expect linked("NGC 224 (M31), M3, then the Andromeda Galaxy and m 3") == "M31, M3"
}

test "an empty text or catalog links nothing" {
  expect linked("") == ""
  expect linked("M31", "") == ""
}

test "a token that isn't linked is unknown" {
  expect unknown("M31, M311, NGC 2 and ngc 224, M3a") == ["M311", "NGC 2", "M3a"]
  expect unknown("M31", "") == ["M31"]
}

test "a token inside a longer designation isn't unknown" {
  expect unknown("NGC 2 24 and Gaia DR3 42", "NGC 224\nGaia DR3 42") == []
}

test "a token that's only partly linked is unknown" {
  expect linked("M31-33") == "M31" and unknown("M31-33") == ["M31-33"]
}

test "a token in the catalog is linked even if another match overlaps it" {
  expect linked("Leo A 1367", "A 1367\nLeo A") == "Leo A, A 1367"
  expect unknown("Leo A 1367", "A 1367\nLeo A") == []
}

test "a link is doubtful only if it runs on past another object's number" {
  linker = Linker(parse(sky + "\nM51\nM51a\nM1 | M1 Crab"))
  expect linker.link(characters(each("M3 1 hour", "M51 a fine sight"))).doubts.size == 1
  expect linker.link(characters(each("M31", "M 31 and", "M3, 1", "Orion Nebula", "M1 Crab"))).doubts
    .is_empty()
}
