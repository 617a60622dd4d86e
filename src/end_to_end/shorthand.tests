// Lists and ranges, such as M81/82 and M36-38.
import server/scenarios { run_command }
import ../main { expect_report, with_tool }

test "a list links each of its numbers, and is shown" with scenarios {
  log = """
    2026-03-14 M82/81 in one field
    M95, 96, and 105; ngc 869 & 884
    2026-03-13 NGC 3031 + 3034, so M82 again
    Sh2-155 / 157 and M95 and 96
    """
  expected = """
    Entries (4)
      2026-03-13  log:3  M81 | M82
      2026-03-13  log:4  Sh2-155 | Sh2-157 | M95 | M96
      2026-03-14  log:1  M82 | M81
      2026-03-14  log:2  M95 | M96 | M105 | NGC 869 | NGC 884

    Objects observed (9 of 9)
      M81 (2 entries)
        2026-03-13  log:3  NGC 3031 + 3034, so M82 again
        2026-03-14  log:1  M82/81 in one field
      M82 (2 entries)
        2026-03-13  log:3  NGC 3031 + 3034, so M82 again
        2026-03-14  log:1  M82/81 in one field
      M95 (2 entries)
        2026-03-13  log:4  Sh2-155 / 157 and M95 and 96
        2026-03-14  log:2  M95, 96, and 105; ngc 869 & 884
      M96 (2 entries)
        2026-03-13  log:4  Sh2-155 / 157 and M95 and 96
        2026-03-14  log:2  M95, 96, and 105; ngc 869 & 884
      M105 (1 entry)
        2026-03-14  log:2  M95, 96, and 105; ngc 869 & 884
      NGC 869 (1 entry)
        2026-03-14  log:2  M95, 96, and 105; ngc 869 & 884
      NGC 884 (1 entry)
        2026-03-14  log:2  M95, 96, and 105; ngc 869 & 884
      Sh2-155 (1 entry)
        2026-03-13  log:4  Sh2-155 / 157 and M95 and 96
      Sh2-157 (1 entry)
        2026-03-13  log:4  Sh2-155 / 157 and M95 and 96

    Unknown designations (0)

    Shorthand (6)
      log:3  "NGC 3031 + 3034" was read as M81 | M82
      log:4  "Sh2-155 / 157" was read as Sh2-155 | Sh2-157
      log:4  "M95 and 96" was read as M95 | M96
      log:1  "M82/81" was read as M82 | M81
      log:2  "M95, 96, and 105" was read as M95 | M96 | M105
      log:2  "ngc 869 & 884" was read as NGC 869 | NGC 884

    """
  names = "M81 | NGC 3031\nM82 | NGC 3034\nM95\nM96\nM105\nNGC 869\nNGC 884\nSh2-155\nSh2-157"
  expect_report(names, log, expected)
}

test "a short number after a slash is completed" with scenarios {
  log = """
    NGC 4038/9
    NGC 6992/5/60
    M108/97
    M81/2
    M82/81
    """
  expected = """
    Entries (5)
      undated     log:1  Antennae
      undated     log:2  NGC 6992 | NGC 6960
      undated     log:3  M108 | M97
      undated     log:4  M81
      undated     log:5  (no object)

    Objects observed (6 of 7)
      Antennae (1 entry)
        undated     log:1  NGC 4038/9
      NGC 6960 (1 entry)
        undated     log:2  NGC 6992/5/60
      NGC 6992 (1 entry)
        undated     log:2  NGC 6992/5/60
      M108 (1 entry)
        undated     log:3  M108/97
      M97 (1 entry)
        undated     log:3  M108/97
      M81 (1 entry)
        undated     log:4  M81/2

    Unknown designations (2)
      NGC 6995  log:2
      M82  log:4, log:5

    Shorthand (4)
      log:1  "NGC 4038/9" was read as Antennae | Antennae
      log:2  "NGC 6992/5/60" was read as NGC 6992 | NGC 6995 (unknown) | NGC 6960
      log:3  "M108/97" was read as M108 | M97
      log:4  "M81/2" was read as M81 | M82 (unknown)

    """
  names = "Antennae | NGC 4038 | NGC 4039\nNGC 9\nNGC 6960\nNGC 6992\nM108\nM97\nM81"
  expect_report(names, log, expected)
}

test "a range links each of its numbers, and its token isn't unknown" with scenarios {
  log = """
    M36-38, 42+43
    M65–66 and m 37
    M36-8
    M4-5
    M95-96-105, M66-65, M36-46
    M42+43
    """
  expected = """
    Entries (6)
      undated     log:1  M36 | M38 | M42 | M43
      undated     log:2  M65 | M66
      undated     log:3  M36 | M38
      undated     log:4  M45
      undated     log:5  M95 | M66 | M36
      undated     log:6  M42 | M43

    Objects observed (8 of 10)
      M36 (3 entries)
        undated     log:1  M36-38, 42+43
        undated     log:3  M36-8
        undated     log:5  M95-96-105, M66-65, M36-46
      M38 (2 entries)
        undated     log:1  M36-38, 42+43
        undated     log:3  M36-8
      M42 (2 entries)
        undated     log:1  M36-38, 42+43
        undated     log:6  M42+43
      M43 (2 entries)
        undated     log:1  M36-38, 42+43
        undated     log:6  M42+43
      M45 (1 entry)
        undated     log:4  M4-5
      M65 (1 entry)
        undated     log:2  M65–66 and m 37
      M66 (2 entries)
        undated     log:2  M65–66 and m 37
        undated     log:5  M95-96-105, M66-65, M36-46
      M95 (1 entry)
        undated     log:5  M95-96-105, M66-65, M36-46

    Unknown designations (4)
      M37  log:1, log:2, log:3
      M95-96-105  log:5
      M66-65  log:5
      M36-46  log:5

    Links to check (1)
      log:4  "M4-5" was read as M45, not M4

    Shorthand (4)
      log:1  "M36-38, 42+43" was read as M36 | M37 (unknown) | M38 | M42 | M43
      log:2  "M65–66" was read as M65 | M66
      log:3  "M36-8" was read as M36 | M37 (unknown) | M38
      log:6  "M42+43" was read as M42 | M43

    """
  expect_report("M36\nM38\nM42\nM43\nM45\nM4\nM5\nM65\nM66\nM95", log, expected)
}

test "a list's numbers can be unknown, but are never links to check" with scenarios {
  log = """
    M33, then M31/32/33 and NCG 22
    M3 1 hour, m 31, 32 and 110
    """
  expected = """
    Entries (2)
      undated     log:1  M31 | M32
      undated     log:2  M31 | M32 | M110

    Objects observed (3 of 4)
      M31 (2 entries)
        undated     log:1  M33, then M31/32/33 and NCG 22
        undated     log:2  M3 1 hour, m 31, 32 and 110
      M32 (2 entries)
        undated     log:1  M33, then M31/32/33 and NCG 22
        undated     log:2  M3 1 hour, m 31, 32 and 110
      M110 (1 entry)
        undated     log:2  M3 1 hour, m 31, 32 and 110

    Unknown designations (2)
      M33  log:1
      NCG 22  log:1

    Links to check (2)
      log:2  "M3 1" was read as M31, not M3
      log:2  "m 31" was read as M31

    Shorthand (2)
      log:1  "M31/32/33" was read as M31 | M32 | M33 (unknown)
      log:2  "m 31, 32 and 110" was read as M31 | M32 | M110

    """
  expect_report("M3\nM31\nM32\nM110", log, expected)
}

test "a list ends before a time, a count, a measure or another link" with scenarios {
  log = """
    M13, 20x
    M57, 21:40
    M13, 20.5
    M13, 20-40
    M31 and 47 Tuc
    M27 and 2 meteors
    M31, 2130
    M13, 20" dob
    M13, 20-25 Minutes
    M13; 20
    """
  expected = """
    Entries (10)
      undated     log:1  M13
      undated     log:2  M57
      undated     log:3  M13
      undated     log:4  M13
      undated     log:5  M31 | 47 Tuc
      undated     log:6  M27
      undated     log:7  M31
      undated     log:8  M13
      undated     log:9  M13
      undated     log:10  M13

    Objects observed (5 of 10)
      M13 (6 entries)
        undated     log:1  M13, 20x
        undated     log:3  M13, 20.5
        undated     log:4  M13, 20-40
        undated     log:8  M13, 20" dob
        undated     log:9  M13, 20-25 Minutes
        undated     log:10  M13; 20
      M27 (1 entry)
        undated     log:6  M27 and 2 meteors
      M31 (2 entries)
        undated     log:5  M31 and 47 Tuc
        undated     log:7  M31, 2130
      M57 (1 entry)
        undated     log:2  M57, 21:40
      47 Tuc (1 entry)
        undated     log:5  M31 and 47 Tuc

    Unknown designations (0)

    """
  expect_report("M13\nM20\nM21\nM25\nM27\nM2\nM31\nM47\nM57\n47 Tuc", log, expected)
}

test "a list keeps the numbers that come before its end" with scenarios {
  log = """
    M6 and 7, 20 min
    M8, 20 and 21 simply superb
    M81/82 mag 7 and 8
    M13, 20-21, 120x
    """
  expected = """
    Entries (4)
      undated     log:1  M6 | M7
      undated     log:2  M8 | M20 | M21
      undated     log:3  M81 | M82
      undated     log:4  M13 | M20 | M21

    Objects observed (8 of 8)
      M6 (1 entry)
        undated     log:1  M6 and 7, 20 min
      M7 (1 entry)
        undated     log:1  M6 and 7, 20 min
      M8 (1 entry)
        undated     log:2  M8, 20 and 21 simply superb
      M13 (1 entry)
        undated     log:4  M13, 20-21, 120x
      M20 (2 entries)
        undated     log:2  M8, 20 and 21 simply superb
        undated     log:4  M13, 20-21, 120x
      M21 (2 entries)
        undated     log:2  M8, 20 and 21 simply superb
        undated     log:4  M13, 20-21, 120x
      M81 (1 entry)
        undated     log:3  M81/82 mag 7 and 8
      M82 (1 entry)
        undated     log:3  M81/82 mag 7 and 8

    Unknown designations (0)

    Shorthand (4)
      log:1  "M6 and 7" was read as M6 | M7
      log:2  "M8, 20 and 21" was read as M8 | M20 | M21
      log:3  "M81/82" was read as M81 | M82
      log:4  "M13, 20-21" was read as M13 | M20 | M21

    """
  expect_report("M6\nM7\nM8\nM13\nM20\nM21\nM81\nM82", log, expected)
}

test "a token that lies within a list isn't unknown, and takes in no id" with scenarios {
  with_tool(() => {
    report = run_command("sky -", input: "M3+31\nM3+31 213045\nM3+31+20x\nM3+4 and M5").stdout
    expect report.contains("designations (3)\n  M3+31+20x  stdin:3\n  M4  stdin:4\n  M5  stdin:4\n")
  })
}

test "a token inside the long number after a list is unknown" with scenarios {
  with_tool(() => {
    expect run_command("sky -", input: "M3+31 12345+3C9").stdout.contains("(1)\n  3C9  stdin:1\n")
  })
}

test "--no-shorthand reads no lists or ranges" with scenarios {
  log = """
    M81/82
    M65-66
    """
  expected = """
    Entries (2)
      undated     log:1  M81
      undated     log:2  M65

    Objects observed (2 of 4)
      M65 (1 entry)
        undated     log:2  M65-66
      M81 (1 entry)
        undated     log:1  M81/82

    Unknown designations (1)
      M65-66  log:2

    """
  expect_report("M65\nM66\nM81\nM82", log, expected, "--no-shorthand ")
}
