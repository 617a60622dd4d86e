// README.md warns a keeper of these answers under "Limits". Nobody wants them, so if one gets
// better, change it here and there.
import server/scenarios { run_command, write_file }
import ../main { with_tool }

// The report's entries, and all that comes after its histories.
fn expect_outline(catalog_text: Str, log: [u8], entries: [Str], ending: Str) {
  with_tool(() => {
    write_file("catalog", catalog_text)
    write_file("log", log)
    report = run_command("catalog log").stdout
    lines = entries.map(entry => "  {entry}\n").join("")
    expect report.starts_with("Entries ({entries.size})\n{lines}\n")
    expect report.ends_with("\n\n{ending}")
  })
}

const nothing_listed = "Unknown designations (0)\n"

test "prose can spell an object with no warning" with scenarios {
  (line, objects) = each(
    ("5°C 80% humidity", "C 80"),
    ("21:30 Leo Triplet", "30 Leo"),
    ("Cen A 30 minutes", "Cen A | A 30"),
    ("NGC 3,372", "NGC 3"),
  )

  names = "C 80\n30 Leo\nLeo Triplet\nCen A\nA 30\nNGC 3\nNGC 3372"
  expect_outline(names, line, ["undated     log:1  {objects}"], nothing_listed)
}

test "part of a comet's designation can link another object" with scenarios {
  ending = "Unknown designations (1)\n  C/2020  log:1\n"
  expect_outline("M3", "C/2020 M3", ["undated     log:1  M3"], ending)
}

test "some ways to write a designation are neither linked nor listed" with scenarios {
  line = each("NGC (224)", "NGCs 869 and 884", "NGC no. 224", "NGC/224")
  names = "NGC 224\nNGC 869\nNGC 884"
  expect_outline(names, line, ["undated     log:1  (no object)"], nothing_listed)
}

test "a designation that wraps over a line is neither linked nor listed" with scenarios {
  entries: [Str] = ["undated     log:1  (no object)", "undated     log:2  (no object)"]
  expect_outline("NGC 224", "saw NGC\n224 well", entries, nothing_listed)
}

test "a range that repeats its prefix has only its ends" with scenarios {
  expect_outline("M36\nM37\nM38", "M36–M38", ["undated     log:1  M36 | M38"], nothing_listed)
}

test "plain English in UTF-16 with no byte-order mark isn't refused or linked" with scenarios {
  log = "saw M31".bytes.flat_map(byte => [byte, 0])
  expect_outline("M31", log, ["undated     log:1  (no object)"], nothing_listed)
}

test "a form feed doesn't end an entry" with scenarios {
  log = "2026-09-12 M13\u{c}2026-09-13 M31"
  expect_outline("M13\nM31", log, ["2026-09-12  log:1  M13 | M31"], nothing_listed)
}

test "shorthand can misread a date, or a whole number after a slash" with scenarios {
  (line, list, objects) = each(
    ("M13, 05 Oct", "M13, 05", "M13 | M5"),
    ("NGC 5128/253", "NGC 5128/253", "NGC 5128 | NGC 5253"),
  )

  names = "M13\nM5\nNGC 5128\nNGC 253\nNGC 5253"
  ending = "{nothing_listed}\nShorthand (1)\n  log:1  \"{list}\" was read as {objects}\n"
  expect_outline(names, line, ["undated     log:1  {objects}"], ending)
}

test "any mention is an observation, and equipment can be listed as unknown" with scenarios {
  ending = "Unknown designations (1)\n  EQ6  log:1\n"
  expect_outline("M31", "M31 not seen, EQ6 mount", ["undated     log:1  M31"], ending)
}
