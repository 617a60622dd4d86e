// Which objects an entry's text is linked to.
import server/scenarios
import ../main { expect_report }

test "of designations that overlap, the leftmost and then the longest wins" with scenarios {
  log = """
    the Orion Nebula
    Orion nebulae
    M 31 and M 3
    Leo A 1367
    AM3, M3a, NGC 224 and M3 10x50
    """
  expected = """
    Entries (5)
      undated     log:1  M42
      undated     log:2  Orion
      undated     log:3  M31 | M3
      undated     log:4  Leo A | A 1367
      undated     log:5  M3

    Objects observed (6 of 8)
      Orion (1 entry)
        undated     log:2  Orion nebulae
      M42 (1 entry)
        undated     log:1  the Orion Nebula
      M31 (1 entry)
        undated     log:3  M 31 and M 3
      Leo A (1 entry)
        undated     log:4  Leo A 1367
      A 1367 (1 entry)
        undated     log:4  Leo A 1367
      M3 (2 entries)
        undated     log:3  M 31 and M 3
        undated     log:5  AM3, M3a, NGC 224 and M3 10x50

    Unknown designations (3)
      AM3  log:5
      M3a  log:5
      NGC 224  log:5

    """
  names = "Orion\nM42 | Orion Nebula\nM31\n31 And\nLeo A\nA 1367\nM3\nNGC 22"
  expect_report(names, log, expected)
}

test "case, encoding and a word processor's marks don't matter, but accents do" with scenarios {
  log = """
    Ω-CEN low
    Boo\u{308}tes I and Bode’s galaxy
    M\u{a0}31 and M\u{2011}3
    M3—1 hour
    Bootes I, éM3
    """
  expected = """
    Entries (5)
      undated     log:1  ω Cen
      undated     log:2  Boötes I | Bode's Galaxy
      undated     log:3  M31 | M3
      undated     log:4  M3
      undated     log:5  (no object)

    Objects observed (5 of 5)
      ω Cen (1 entry)
        undated     log:1  Ω-CEN low
      Boötes I (1 entry)
        undated     log:2  Boo\u{308}tes I and Bode’s galaxy
      Bode's Galaxy (1 entry)
        undated     log:2  Boo\u{308}tes I and Bode’s galaxy
      M31 (1 entry)
        undated     log:3  M\u{a0}31 and M\u{2011}3
      M3 (2 entries)
        undated     log:3  M\u{a0}31 and M\u{2011}3
        undated     log:4  M3—1 hour

    Unknown designations (1)
      éM3  log:5

    """
  names = "ω Cen\nBoötes I\nBode's Galaxy\nM31\nM3"
  expect_report(names, log, expected)
}

test "a subscript is a digit, and a superscript isn't" with scenarios {
  log = """
    2004 MN₄
    2012 DA₁₅
    2012 da₁₄ and 2004 MN4
    M3¹
    M3₁
    """
  expected = """
    Entries (5)
      undated     log:1  (no object)
      undated     log:2  (no object)
      undated     log:3  2012 DA₁₄ | 2004 MN4
      undated     log:4  M3
      undated     log:5  (no object)

    Objects observed (3 of 5)
      2004 MN4 (1 entry)
        undated     log:3  2012 da₁₄ and 2004 MN4
      2012 DA₁₄ (1 entry)
        undated     log:3  2012 da₁₄ and 2004 MN4
      M3 (1 entry)
        undated     log:4  M3¹

    Unknown designations (3)
      2004 MN₄  log:1
      2012 DA₁₅  log:2
      M3₁  log:5

    """
  expect_report("2004 MN\n2004 MN4\n2012 DA₁\n2012 DA₁₄\nM3", log, expected)
}
