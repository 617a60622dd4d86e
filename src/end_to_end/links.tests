// Which objects an entry's text is linked to.
import server/scenarios
import ../main { expect_report }

test "a subscript is a digit, and a superscript isn't" with scenarios {
  log = """
    2004 MN₄
    2012 DA₁₅
    2012 da₁₄ and 2004 MN4
    M3¹
    M3₁
    """
  expected = """
    Entries (5)
      undated     log:1  (no object)
      undated     log:2  (no object)
      undated     log:3  2012 DA₁₄ | 2004 MN4
      undated     log:4  M3
      undated     log:5  (no object)

    Objects observed (3 of 5)
      2004 MN4 (1 entry)
        undated     log:3  2012 da₁₄ and 2004 MN4
      2012 DA₁₄ (1 entry)
        undated     log:3  2012 da₁₄ and 2004 MN4
      M3 (1 entry)
        undated     log:4  M3¹

    Unknown designations (3)
      2004 MN₄  log:1
      2012 DA₁₅  log:2
      M3₁  log:5

    """
  expect_report("2004 MN\n2004 MN4\n2012 DA₁\n2012 DA₁₄\nM3", log, expected)
}
