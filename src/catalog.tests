import ./plain
import ./short_texts { all_texts }

fn name_of(catalog: Catalog, spelling: Str) -> Text? {
  catalog.objects[try catalog.object_named(characters(spelling))].name
}

fn problems_in(text: Str) -> List<Text> {
  _ = parse(text) catch e { return e.problems.map(p => "{p.line_number}: {p.message()}") }
  []
}

test "any designation on a line names its object" {
  catalog = parse("M3 | NGC 5272\nM31 | Messier 31\tNGC 224 | Andromeda Galaxy\n")
  expect name_of(catalog, each("M31", "m-31", "Messier31", "NGC 224", "andromeda galaxy")) == "M31"
  expect name_of(catalog, "ngc5272") == "M3"
  expect name_of(catalog, each("NGC 22", "M", "")) is none
}

test "padding is ignored, in a spelling and in the catalog" {
  catalog = parse(each("M31", "M031", "M31 | M031", "M031 | M0031"))
  expect name_of(catalog, each("M31", "M031", "M00031")) == catalog.objects[0].name
  expect name_of(catalog, each("M310", "M301", "0M31")) is none
}

test "spellings that differ only in padding can be on different lines" {
  lines = each("F7 F07", "F07 F7", "F07 F007", "F07 F007 F7").words().list()
  catalog = parse(lines.join("\n"))
  for line in lines { expect name_of(catalog, line) == line }
  expect name_of(catalog, "F0007") is none
}

fn expect_plain_owners(objects: plain.Names, spellings: [Text]) {
  text = plain.catalog_text(objects)
  (catalog, rules) = (parse(text), plain.Rules(objects))
  for spelling in spellings {
    chars = spelling.char_list()
    expect (text, spelling, catalog.object_named(chars).map(object => Int(object)))
      == (text, spelling, rules.owner(chars))
  }
}

test "padding leads to any short spelling just if it does in the plain version" {
  set_time_limit(120s)
  start = each("Q", "0", "Q1.")
  spellings = all_texts(["0", "1", "+"], 4).map(rest => "{start}{rest}")
  for rest in all_texts(["0", "1", " ", "+"], 4) {
    expect_plain_owners([["{start}{rest}"]], spellings)
  }
}

test "whether padding leads to a spelling doesn't depend on the others, or on their order" {
  names = ["Q00 1", "Q0-0 - 1", "Q001", "Q0\u{a0}1", "Q01", "Q1", "Q1 0 1+1", "Q101+1", "Q101+01"]
  spellings = ["Q1", "Q01", "Q001", "Q0001", "Q101+1", "Q101+01", "Q0101+1"].map(name => "{name}")
  for a in names {
    for b in names {
      for c in names {
        expect_plain_owners([[a, b, c]], spellings)
        if problems_in("{a}|{b}\n{c}").is_empty() { expect_plain_owners([[a, b], [c]], spellings) }
      }
    }
  }
}

test "comments, blank lines, empty cells and a byte-order mark are skipped" {
  catalog = parse("\u{feff}# Messier\r\n\r\n | M1 || Crab |\r\n\t\t\r\n  # M2\r\n")
  expect catalog.objects == [Object { name: "M1", line_number: 3 }]
  expect catalog.keys().size == 2
}

test "a comment is skipped after a byte-order mark, where two catalogs were joined" {
  expect parse("M1\n\u{feff}# NGC\nNGC 1").objects.map(object => object.name) == ["M1", "NGC 1"]
}

test "one object may repeat a designation" { expect problems_in("M31 | M 31 | m-31").is_empty() }

test "every problem is reported with its line" {
  expect problems_in("M17 | Swan\nM 1-7\nM2 | - | ? | SWAN") == [
    `2: "M 1-7" already names M17, on line 1`,
    `3: "-" has no letter or digit`,
    `3: "?" has no letter or digit`,
    `3: "SWAN" already names M17, on line 1`,
  ]
}

test "an invisible letter isn't a designation" { expect problems_in("\u{3164}").size == 1 }
