// The report's "Unknown designations".
import server/scenarios { run_command }
import ../main { expect_report, with_tool }

test "an unknown token is listed once, with each entry that has it" with scenarios {
  with_tool(() => {
    result = run_command("sky -", input: "NGC 2244 or ngc2244, by M3\nM311\nNgc-2244")
    expect result.exit_code == 0
    expect result.stdout.contains(
      "Unknown designations (2)\n  NGC 2244  stdin:1, stdin:3\n  M311  stdin:2\n"
    )
  })
}

test "a prefix can be common, mistyped or in capitals, but not an ordinary word" with scenarios {
  log = """
    Mesier 31, ncg 224 and Kembel 1
    Pismis 24 and kemble 2
    Mel. 111, Abell 426, XYZ 12 and xyz13
    saw 3, Mesiar 31, ISO 800, SQM 21 and x200
    """
  expected = """
    Entries (4)
      undated     log:1  (no object)
      undated     log:2  (no object)
      undated     log:3  (no object)
      undated     log:4  (no object)

    Objects observed (0 of 3)

    Unknown designations (9)
      Mesier 31  log:1
      ncg 224  log:1
      Kembel 1  log:1
      Pismis 24  log:2
      kemble 2  log:2
      Mel. 111  log:3
      Abell 426  log:3
      XYZ 12  log:3
      xyz13  log:3

    """
  names = "M31 | Messier 31\nKemble 1\nPişmiş 24"
  expect_report(names, log, expected)
}

test "a colon between a prefix and its number doesn't hide a token" with scenarios {
  log = """
    NGC: 224, Seeing: 3, ISO: 800
    ngc:224 and Mesier: 31
    NGC 224: 3 arms
    """
  expected = """
    Entries (3)
      undated     log:1  (no object)
      undated     log:2  (no object)
      undated     log:3  NGC 224

    Objects observed (1 of 2)
      NGC 224 (1 entry)
        undated     log:3  NGC 224: 3 arms

    Unknown designations (2)
      NGC: 224  log:1, log:2
      Mesier: 31  log:2

    """
  expect_report("NGC 224\nMessier 31", log, expected)
}

test "an unknown token takes in a long number that no link has" with scenarios {
  log = """
    Gaia DR3 123456789 and Gaia DR3 987654321 55555
    gaia dr3  123456789, Gaia DR3 2097892993556529664
    M31 213045
    M32 2130 UT
    M32 99942 Apophis
    """
  expected = """
    Entries (5)
      undated     log:1  (no object)
      undated     log:2  Star A
      undated     log:3  M31
      undated     log:4  (no object)
      undated     log:5  99942 Apophis

    Objects observed (3 of 3)
      M31 (1 entry)
        undated     log:3  M31 213045
      Star A (1 entry)
        undated     log:2  gaia dr3  123456789, Gaia DR3 2097892993556529664
      99942 Apophis (1 entry)
        undated     log:5  M32 99942 Apophis

    Unknown designations (3)
      Gaia DR3 123456789  log:1, log:2
      Gaia DR3 987654321  log:1
      M32  log:4, log:5

    """
  expect_report("M31\nStar A | Gaia DR3 2097892993556529664\n99942 Apophis", log, expected)
}
