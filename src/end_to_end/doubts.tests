// The report's "Links to check".
import server/scenarios { run_command }
import ../main { expect_report, with_tool }

test "a doubtful link is made, and pointed out" with scenarios {
  with_tool(() => {
    report = run_command("sky -", input: "M3 1 hour").stdout
    expect report.contains("stdin:1  M31\n")
    expect report.ends_with("Links to check (1)\n  stdin:1  \"M3 1\" was read as M31, not M3\n")
  })
}

test "a shorter reading that lacks a space or a hyphen isn't one to run on past" with scenarios {
  log = """
    BD+05 1668
    BD+5 1668
    BD+16 1592
    Sh2-1 5 subs
    Sh21 5 subs
    M3 1 hour before it set
    """
  expected = """
    Entries (6)
      undated     log:1  BD+05 1668
      undated     log:2  BD+05 1668
      undated     log:3  BD+16 1592
      undated     log:4  Sh2-15
      undated     log:5  Sh2-15
      undated     log:6  M31

    Objects observed (4 of 8)
      BD+05 1668 (2 entries)
        undated     log:1  BD+05 1668
        undated     log:2  BD+5 1668
      BD+16 1592 (1 entry)
        undated     log:3  BD+16 1592
      Sh2-15 (2 entries)
        undated     log:4  Sh2-1 5 subs
        undated     log:5  Sh21 5 subs
      M31 (1 entry)
        undated     log:6  M3 1 hour before it set

    Unknown designations (0)

    Links to check (3)
      log:4  "Sh2-1 5" was read as Sh2-15, not Sh2-1
      log:5  "Sh21 5" was read as Sh2-15
      log:6  "M3 1" was read as M31, not M3

    """
  expect_report("BD+05 1668\nBD+00 5\nBD+16 1592\nBD+01 6\nSh2-1\nSh2-15\nM3\nM31", log, expected)
}

test "a link is listed to check if the catalog doesn't space or capitalize it that way"
    with scenarios {
  log = """
    M4 2 hours
    I'm 3 hours in, then M4-2
    at 00h 42 m 31 s
    m 3 1 hour
    Sh2 155, Sh 2-155, h 3945, m-3, m31, M 42
    m 4 2
    """
  expected = """
    Entries (6)
      undated     log:1  M42
      undated     log:2  M3 | M42
      undated     log:3  M31
      undated     log:4  M31
      undated     log:5  Sh2-155 | h 3945 | M3 | M31 | M42
      undated     log:6  M42

    Objects observed (5 of 5)
      M42 (4 entries)
        undated     log:1  M4 2 hours
        undated     log:2  I'm 3 hours in, then M4-2
        undated     log:5  Sh2 155, Sh 2-155, h 3945, m-3, m31, M 42
        undated     log:6  m 4 2
      M3 (2 entries)
        undated     log:2  I'm 3 hours in, then M4-2
        undated     log:5  Sh2 155, Sh 2-155, h 3945, m-3, m31, M 42
      M31 (3 entries)
        undated     log:3  at 00h 42 m 31 s
        undated     log:4  m 3 1 hour
        undated     log:5  Sh2 155, Sh 2-155, h 3945, m-3, m31, M 42
      Sh2-155 (1 entry)
        undated     log:5  Sh2 155, Sh 2-155, h 3945, m-3, m31, M 42
      h 3945 (1 entry)
        undated     log:5  Sh2 155, Sh 2-155, h 3945, m-3, m31, M 42

    Unknown designations (0)

    Links to check (6)
      log:1  "M4 2" was read as M42
      log:2  "m 3" was read as M3
      log:2  "M4-2" was read as M42
      log:3  "m 31" was read as M31
      log:4  "m 3 1" was read as M31, not M3
      log:6  "m 4 2" was read as M42

    """
  expect_report("M42\nM3\nM31\nSh2-155\nh 3945", log, expected)
}

test "a link that lacks the catalog's hyphen or space is listed to check" with scenarios {
  log = """
    Sh 29
    Sh2 9
    Sh2-29
    Sh 264
    Sh 02155
    BD+16 99
    sh2-9 5 subs
    """
  expected = """
    Entries (7)
      undated     log:1  Sh2-9
      undated     log:2  Sh2-9
      undated     log:3  Sh2-29
      undated     log:4  Sh2-64
      undated     log:5  Sh2-155
      undated     log:6  BD+01 6
      undated     log:7  Sh2-9

    Objects observed (5 of 5)
      Sh2-9 (3 entries)
        undated     log:1  Sh 29
        undated     log:2  Sh2 9
        undated     log:7  sh2-9 5 subs
      Sh2-29 (1 entry)
        undated     log:3  Sh2-29
      Sh2-64 (1 entry)
        undated     log:4  Sh 264
      Sh2-155 (1 entry)
        undated     log:5  Sh 02155
      BD+01 6 (1 entry)
        undated     log:6  BD+16 99

    Unknown designations (0)

    Links to check (3)
      log:1  "Sh 29" was read as Sh2-9
      log:5  "Sh 02155" was read as Sh2-155
      log:6  "BD+16" was read as BD+01 6

    """
  expect_report("Sh2-9\nSh2-29\nSh2-64 | Sh264\nSh2-155\nBD+01 6", log, expected)
}

test "padding neither adds a link to check nor takes one off" with scenarios {
  log = """
    2026-10-05 NGC 0999 not found
    NGC 999 again, and NGC 9990
    M003 1 hour before it set
    I'm 003 on the list
    """
  expected = """
    Entries (4)
      2026-10-05  log:1  (no object)
      2026-10-05  log:2  (no object)
      2026-10-05  log:3  M31
      2026-10-05  log:4  M3

    Objects observed (2 of 2)
      M31 (1 entry)
        2026-10-05  log:3  M003 1 hour before it set
      M3 (1 entry)
        2026-10-05  log:4  I'm 003 on the list

    Unknown designations (2)
      NGC 0999  log:1, log:2
      NGC 9990  log:2

    Links to check (2)
      log:3  "M003 1" was read as M31, not M3
      log:4  "m 003" was read as M3

    """
  expect_report("M31\nM3", log, expected)
}

test "a link's spaces are compared with the catalog's place by place, even among zeros"
    with scenarios {
  log = """
    BD+00 16
    BD+0 016
    BD+0016
    BD+0 27 is red
    PN G1.0-02.6
    Sh2-15 5 times
    """
  expected = """
    Entries (6)
      undated     log:1  BD+00 16
      undated     log:2  BD+00 16
      undated     log:3  BD+00 16
      undated     log:4  BD+00 27
      undated     log:5  (no object)
      undated     log:6  Sh2-155

    Objects observed (3 of 4)
      BD+00 16 (3 entries)
        undated     log:1  BD+00 16
        undated     log:2  BD+0 016
        undated     log:3  BD+0016
      BD+00 27 (1 entry)
        undated     log:4  BD+0 27 is red
      Sh2-155 (1 entry)
        undated     log:6  Sh2-15 5 times

    Unknown designations (1)
      PN G1.0-02.6  log:5

    Links to check (3)
      log:2  "BD+0 016" was read as BD+00 16
      log:3  "BD+0016" was read as BD+00 16
      log:6  "Sh2-15 5" was read as Sh2-155

    """
  names = "BD+00 16\nBD+00 27 | BD+0 27\nPN G001.0-02.6\nSh2-155"
  expect_report(names, log, expected)
}
