// The zeros that pad a number, as in NGC 0891.
import server/scenarios { run_command }
import ../main { expect_report, with_tool }

test "a number in the log can be padded" with scenarios {
  log = """
    2026-10-03 NGC 0891, edge-on
    M031 (ngc-00224) by eye
    IC0434 with a filter
    M001 at dawn
    """
  expected = """
    Entries (4)
      2026-10-03  log:1  NGC 891
      2026-10-03  log:2  M31
      2026-10-03  log:3  IC 434
      2026-10-03  log:4  M1

    Objects observed (4 of 4)
      M31 (1 entry)
        2026-10-03  log:2  M031 (ngc-00224) by eye
      NGC 891 (1 entry)
        2026-10-03  log:1  NGC 0891, edge-on
      IC 434 (1 entry)
        2026-10-03  log:3  IC0434 with a filter
      M1 (1 entry)
        2026-10-03  log:4  M001 at dawn

    Unknown designations (0)

    """
  expect_report("M31 | NGC 224\nNGC 891\nIC 434\nM1", log, expected)
}

test "a number in the catalog can be padded" with scenarios {
  log = """
    2026-10-04 M31 and NGC 891
    NGC 00891 again
    PK 64+5.1 is stellar
    BD+5 1668 is red
    """
  expected = """
    Entries (4)
      2026-10-04  log:1  M031 | NGC0891
      2026-10-04  log:2  NGC0891
      2026-10-04  log:3  PK 064+05.1
      2026-10-04  log:4  BD+05 1668

    Objects observed (4 of 4)
      M031 (1 entry)
        2026-10-04  log:1  M31 and NGC 891
      NGC0891 (2 entries)
        2026-10-04  log:1  M31 and NGC 891
        2026-10-04  log:2  NGC 00891 again
      PK 064+05.1 (1 entry)
        2026-10-04  log:3  PK 64+5.1 is stellar
      BD+05 1668 (1 entry)
        2026-10-04  log:4  BD+5 1668 is red

    Unknown designations (0)

    """
  expect_report("M031 | NGC0224\nNGC0891\nPK 064+05.1\nBD+05 1668", log, expected)
}

test "only padding is ignored" with scenarios {
  log = """
    NGC 2240 then NGC 2024
    KOI-701.03 transit
    KOI-0701.3 transit
    22:07 Iris Nebula
    saw 0957+561 at last
    saw 957+561 again
    Field 000 for flats
    """
  expected = """
    Entries (7)
      undated     log:1  (no object)
      undated     log:2  (no object)
      undated     log:3  KOI-701.3
      undated     log:4  Iris Nebula
      undated     log:5  0957+561
      undated     log:6  (no object)
      undated     log:7  Field 0

    Objects observed (4 of 6)
      KOI-701.3 (1 entry)
        undated     log:3  KOI-0701.3 transit
      Iris Nebula (1 entry)
        undated     log:4  22:07 Iris Nebula
      0957+561 (1 entry)
        undated     log:5  saw 0957+561 at last
      Field 0 (1 entry)
        undated     log:7  Field 000 for flats

    Unknown designations (3)
      NGC 2240  log:1
      NGC 2024  log:1
      KOI-701.03  log:2

    """
  expect_report("NGC 224\nKOI-701.3\n7 Iris\nIris Nebula\n0957+561\nField 0", log, expected)
}

test "zeros after a hyphen between digits aren't padding" with scenarios {
  log = """
    Sh2-0155
    PK 001-06.1
    PK 001-6.1
    """
  expected = """
    Entries (3)
      undated     log:1  (no object)
      undated     log:2  PK 10-6.1
      undated     log:3  PK 1-6.1

    Objects observed (2 of 3)
      PK 1-6.1 (1 entry)
        undated     log:3  PK 001-6.1
      PK 10-6.1 (1 entry)
        undated     log:2  PK 001-06.1

    Unknown designations (1)
      Sh2-0155  log:1

    Links to check (1)
      log:2  "PK 001-06.1" was read as PK 10-6.1

    """
  expect_report("Sh2-155\nPK 1-6.1\nPK 10-6.1", log, expected)
}

test "a listed spelling names its own line, and an unlisted one needs just one object"
    with scenarios {
  log = """
    Field 7 first
    Field 07 next
    Field 007 last
    NGC 00891 to finish
    """
  expected = """
    Entries (4)
      undated     log:1  Field 7
      undated     log:2  Field 07
      undated     log:3  (no object)
      undated     log:4  NGC 891

    Objects observed (3 of 3)
      Field 7 (1 entry)
        undated     log:1  Field 7 first
      Field 07 (1 entry)
        undated     log:2  Field 07 next
      NGC 891 (1 entry)
        undated     log:4  NGC 00891 to finish

    Unknown designations (1)
      Field 007  log:3

    """
  expect_report("Field 7\nField 07\nNGC 891 | NGC 0891", log, expected)
}

test "padding never leads to a zone of zeros" with scenarios {
  log = """
    BD+16 1592
    BD+1 234
    bd+00-16
    BD+0 16
    BD+00 1234
    MCG+1-10-11
    MCG+1-10-011
    """
  expected = """
    Entries (7)
      undated     log:1  (no object)
      undated     log:2  BD+01 234
      undated     log:3  BD+00 16
      undated     log:4  (no object)
      undated     log:5  BD+00 1234
      undated     log:6  (no object)
      undated     log:7  MCG+01-10-011

    Objects observed (4 of 6)
      BD+00 16 (1 entry)
        undated     log:3  bd+00-16
      BD+01 234 (1 entry)
        undated     log:2  BD+1 234
      BD+00 1234 (1 entry)
        undated     log:5  BD+00 1234
      MCG+01-10-011 (1 entry)
        undated     log:7  MCG+1-10-011

    Unknown designations (3)
      BD+16  log:1
      BD+0  log:4
      MCG+1-10-11  log:6

    """
  expect_report(
    "BD+00 16\nBD+01 234\nBD+00 1234\nBD+00 1\nMCG+01-10-011\nMCG+00-11-011",
    log,
    expected,
  )
}

test "unknown tokens that differ only in padding are one, under the first spelling" with scenarios {
  with_tool(() => {
    report = run_command("sky -", input: "NGC 0999 or NGC 00999\nNGC 999, NGC 9990").stdout
    expect report.ends_with("(2)\n  NGC 0999  stdin:1, stdin:2\n  NGC 9990  stdin:2\n")
  })
}

test "a padded link can start a list, whose digits are counted as they're written" with scenarios {
  log = """
    M081/82 in one field
    NGC 0098-0100
    NGC 869 & 884
    M081, 82 meteors
    """
  expected = """
    Entries (4)
      undated     log:1  M81 | M82
      undated     log:2  NGC 98 | NGC 99
      undated     log:3  NGC 0869 | NGC 0884
      undated     log:4  M81

    Objects observed (6 of 6)
      M81 (2 entries)
        undated     log:1  M081/82 in one field
        undated     log:4  M081, 82 meteors
      M82 (1 entry)
        undated     log:1  M081/82 in one field
      NGC 98 (1 entry)
        undated     log:2  NGC 0098-0100
      NGC 99 (1 entry)
        undated     log:2  NGC 0098-0100
      NGC 0869 (1 entry)
        undated     log:3  NGC 869 & 884
      NGC 0884 (1 entry)
        undated     log:3  NGC 869 & 884

    Unknown designations (1)
      NGC 0100  log:2

    Shorthand (3)
      log:1  "M081/82" was read as M81 | M82
      log:2  "NGC 0098-0100" was read as NGC 98 | NGC 99 | NGC 0100 (unknown)
      log:3  "NGC 869 & 884" was read as NGC 0869 | NGC 0884

    """
  expect_report("M81\nM82\nNGC 98\nNGC 99\nNGC 0869\nNGC 0884", log, expected)
}

test "--no-shorthand still ignores padding" with scenarios {
  log = """
    M081/82 in one field
    NGC 0891, edge-on
    """
  expected = """
    Entries (2)
      undated     log:1  M81
      undated     log:2  NGC 891

    Objects observed (2 of 3)
      M81 (1 entry)
        undated     log:1  M081/82 in one field
      NGC 891 (1 entry)
        undated     log:2  NGC 0891, edge-on

    Unknown designations (0)

    """
  expect_report("M81\nM82\nNGC 891", log, expected, "--no-shorthand ")
}
