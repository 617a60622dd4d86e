// Which date each entry is filed under.
import server/scenarios { run_command }
import ../main { expect_report, refusal, with_tool }

test "a date can have slashes or dots, and a month or a day of one digit" with scenarios {
  log = """
    2026-09-12
    M13 superb
    2026/09/13
    M27 fine
    2026-9-14 M57
    2026.10.2: M92
    2026/9/1T21:10 M11
    """
  expected = """
    Entries (5)
      2026-09-01  log:7  M11
      2026-09-12  log:2  M13
      2026-09-13  log:4  M27
      2026-09-14  log:5  M57
      2026-10-02  log:6  M92

    Objects observed (5 of 5)
      M13 (1 entry)
        2026-09-12  log:2  M13 superb
      M27 (1 entry)
        2026-09-13  log:4  M27 fine
      M57 (1 entry)
        2026-09-14  log:5  M57
      M92 (1 entry)
        2026-10-02  log:6  M92
      M11 (1 entry)
        2026-09-01  log:7  21:10 M11

    Unknown designations (0)

    """
  expect_report("M13\nM27\nM57\nM92\nM11", log, expected)
}

test "a date can be a heading or a bullet" with scenarios {
  log = """
    2026-09-12 M13
    # 2026-09-13
    M27
    **2026-09-14**
    - M57
    [2026/09/15] M92
    - 2026-09-16 (M11)
    # Notes
    """
  expected = """
    Entries (6)
      2026-09-12  log:1  M13
      2026-09-13  log:3  M27
      2026-09-14  log:5  M57
      2026-09-15  log:6  M92
      2026-09-16  log:7  M11
      2026-09-16  log:8  (no object)

    Objects observed (5 of 5)
      M13 (1 entry)
        2026-09-12  log:1  M13
      M27 (1 entry)
        2026-09-13  log:3  M27
      M57 (1 entry)
        2026-09-14  log:5  - M57
      M92 (1 entry)
        2026-09-15  log:6  M92
      M11 (1 entry)
        2026-09-16  log:7  (M11)

    Unknown designations (0)

    """
  expect_report("M13\nM27\nM57\nM92\nM11", log, expected)
}

test "a date can be in quotes, a table's row or any bullet" with scenarios {
  log = """
    2026-09-13 M31 first
    "2026-09-14",M31
    | 2026-09-15 | M31 |
    • 2026-09-20 M31
    > “2026/9/21”
    M3 low
    since 2026-09-01 M3 has sunk
    "22/09/2026",M3
    M31 again
    """
  expected = """
    Entries (8)
      undated     log:8  M3
      undated     log:9  M31
      2026-09-13  log:1  M31
      2026-09-14  log:2  M31
      2026-09-15  log:3  M31
      2026-09-20  log:4  M31
      2026-09-21  log:6  M3
      2026-09-21  log:7  M3

    Objects observed (2 of 2)
      M31 (5 entries)
        undated     log:9  M31 again
        2026-09-13  log:1  M31 first
        2026-09-14  log:2  M31
        2026-09-15  log:3  | M31 |
        2026-09-20  log:4  M31
      M3 (3 entries)
        undated     log:8  "22/09/2026",M3
        2026-09-21  log:6  M3 low
        2026-09-21  log:7  since 2026-09-01 M3 has sunk

    Unknown designations (0)

    """
  expect_report("M31\nM3", log, expected)
}

test "a date with its year last ends the date above" with scenarios {
  log = """
    2026-09-12 M13
    03/04/2026 M27
    M57
    2026-09-15
    13 Sep 2026 M92
    3/5 seeing, M13
    31.02.2026
    """
  expected = """
    Entries (6)
      undated     log:2  M27
      undated     log:3  M57
      undated     log:7  (no object)
      2026-09-12  log:1  M13
      2026-09-15  log:5  M92
      2026-09-15  log:6  M13

    Objects observed (4 of 4)
      M13 (2 entries)
        2026-09-12  log:1  M13
        2026-09-15  log:6  3/5 seeing, M13
      M27 (1 entry)
        undated     log:2  03/04/2026 M27
      M57 (1 entry)
        undated     log:3  M57
      M92 (1 entry)
        2026-09-15  log:5  13 Sep 2026 M92

    Unknown designations (0)

    """
  expect_report("M13\nM27\nM57\nM92", log, expected)
}

test "a heading's date is refused if it doesn't exist" with scenarios {
  with_tool(() => {
    expect run_command("sky -", input: "2026-09-12 M3\n## 2026/2/30\nM3")
      == refusal("stdin:2: 2026-02-30 isn't a date")
  })
}

test "a quoted date is refused if it doesn't exist" with scenarios {
  with_tool(() => {
    expect run_command("sky -", input: "2026-09-13 M31\n\"2026-09-31\",M31")
      == refusal("stdin:2: 2026-09-31 isn't a date")
  })
}
