// These tests run the real main on a simulated machine. They cover its arguments, its files and the
// report's layout. Those in src/end_to_end/ use the same helpers, and have a file for each subject.
import server/scenarios { CommandResult, run_command, write_file }

const sky = "M3 | NGC 5272\nM31 | Messier 31 | NGC 224 | Andromeda Galaxy\nNGC 22\n"
const october = "2026-10-03 M 31 (NGC 224), then m-3\nclouds\n"
const september = "Andromeda Galaxy, from memory\n2026-09-12\n23:50 Messier 31\n00:10 ngc224\n"

// The machine starts with the catalog "sky", and the logs "oct" and "sep".
pub fn with_tool(scene: fn()) {
  files = [("sky", sky), ("oct", october), ("sep", september)]
  scenarios.run(main, autostart: false, files: files.map(x => (x.0, x.1.bytes)), scene)
}

pub fn refusal(message: Str) -> CommandResult {
  CommandResult { exit_code: 2, stderr: "crossid: {message}\n" }
}

pub fn expect_report(catalog_text: Str, log: Str, expected: Str, options: Str = "") {
  with_tool(() => {
    write_file("catalog", catalog_text)
    write_file("log", log)
    expect run_command("{options}catalog log") == CommandResult { stdout: expected }
  })
}

test "a season's report" with scenarios {
  expected = """
    Entries (5)
      undated     sep:1  M31
      2026-09-12  sep:3  M31
      2026-09-12  sep:4  M31
      2026-10-03  oct:1  M31 | M3
      2026-10-03  oct:2  (no object)

    Objects observed (2 of 3)
      M3 (1 entry)
        2026-10-03  oct:1  M 31 (NGC 224), then m-3
      M31 (4 entries)
        undated     sep:1  Andromeda Galaxy, from memory
        2026-09-12  sep:3  23:50 Messier 31
        2026-09-12  sep:4  00:10 ngc224
        2026-10-03  oct:1  M 31 (NGC 224), then m-3

    Unknown designations (0)

    """
  with_tool(() => {
    expect run_command("sky oct sep") == CommandResult { stdout: expected }
  })
}

test "logs are merged by date, and otherwise stay in the order given" with scenarios {
  expected = """
    Entries (7)
      undated     stdin:1  (no object)
      undated     sep:1  M31
      2026-09-12  stdin:2  M3
      2026-09-12  sep:3  (no object)
      2026-10-03  oct:1  M31
      2026-10-03  oct:2  M3
      2026-10-03  sep:2  M3

    Objects observed (2 of 3)
      M3 (3 entries)
        2026-09-12  stdin:2  NGC 5272
        2026-10-03  oct:2  00:10 m-3
        2026-10-03  sep:2  19:00 M3
      M31 (2 entries)
        undated     sep:1  Andromeda Galaxy, from memory
        2026-10-03  oct:1  23:50 M31 (NGC 224), M32 too

    Unknown designations (1)
      m 32  stdin:1, oct:1

    """
  with_tool(() => {
    write_file("catalog", "M3 | NGC 5272\nM31 | NGC 224 | Andromeda Galaxy\nM57\n")
    write_file("oct", "2026-10-03 23:50 M31 (NGC 224), M32 too\n00:10 m-3\n")
    write_file("sep", "Andromeda Galaxy, from memory\n2026-10-03 19:00 M3\n2026-09-12 clouds\n")
    result = run_command("catalog oct - sep", input: "m 32 again\n2026-09-12 NGC 5272\n")
    expect result == CommandResult { stdout: expected }
  })
}

test "a log that has no entry gives an empty report" with scenarios {
  expected = "Entries (0)\n\nObjects observed (0 of 1)\n\nUnknown designations (0)\n"
  expect_report("M31\n", "\n2026-09-12\n\n", expected)
}

test "files can come from a spreadsheet, and a log that's named twice counts twice" with scenarios {
  expected = """
    Entries (4)
      2026-11-02  log:2  M1
      2026-11-02  log:3  M31
      2026-11-02  log:2  M1
      2026-11-02  log:3  M31

    Objects observed (2 of 2)
      M1 (2 entries)
        2026-11-02  log:2  crab-nebula faint
        2026-11-02  log:2  crab-nebula faint
      M31 (2 entries)
        2026-11-02  log:3  M2 and M31
        2026-11-02  log:3  M2 and M31

    Unknown designations (1)
      M2  log:3, log:3

    """
  with_tool(() => {
    write_file(
      "catalog",
      "\u{feff}# Messier\r\n\r\nM1\tNGC 1952 || Crab Nebula |\r\n  # M2\r\nM31 | M 31 | m-31\r\n",
    )
    write_file("log", "\u{feff}2026-11-02\r\ncrab-nebula\tfaint\rM2 and M31\r\n")
    result = run_command("catalog log log")
    expect result == CommandResult { stdout: expected }
  })
}

test "- is standard input, and any line ending will do" with scenarios {
  with_tool(() => {
    report = run_command("sky -", input: "\u{feff}M3\rNGC 22\r\nM31").stdout
    expect report.contains("stdin:1  M3\n") and report.contains("stdin:2  NGC 22\n")
    expect report.contains("stdin:3  M31\n")
  })
}

test "input that can't be used is refused, with no report" with scenarios {
  with_tool(() => {
    write_file("latin1", concat(["M3\n45", [0xb0]]))
    write_file("clash", "M17\nM 1-7 | ?")
    expect run_command("sky sep nov") == refusal("nov: no such file or folder")
    expect run_command("sky latin1") == refusal("latin1:2: the line isn't UTF-8")
    expect run_command("sky -", input: "2026-13-01") == refusal("stdin:1: 2026-13-01 isn't a date")
    expect run_command("clash sep") == refusal(
      "clash:2: \"M 1-7\" already names M17, on line 1\n"
        + "crossid: clash:2: \"?\" has no letter or digit"
    )

    expect run_command("sky").exit_code == 2
  })
}

test "a catalog is refused if two lines differ only in spaces and hyphens" with scenarios {
  with_tool(() => {
    write_file("catalog", "M17 | Swan Nebula\nM 1-7\n")
    write_file("log", "M17\n")
    expect run_command("catalog log")
      == refusal("catalog:2: \"M 1-7\" already names M17, on line 1")
  })
}

test "control characters don't reach the terminal" with scenarios {
  with_tool(() => {
    write_file("odd", "\u{1b}[2J | M3")
    report = run_command("odd -", input: "M3 \u{1b}[2J").stdout
    expect report.contains("\u{fffd}[2J") and not report.contains("\u{1b}")
  })
}
