// These tests run the real main on a simulated machine. They cover its arguments, its files and the
// report's layout. Those in src/end_to_end/ use the same helpers, and have a file for each subject.
import random
import server/scenarios { CommandResult, run_command, write_file }
import ./plain

const sky = "M3 | NGC 5272\nM31 | Messier 31 | NGC 224 | Andromeda Galaxy\nNGC 22\n"
const october = "2026-10-03 M 31 (NGC 224), then m-3\nclouds\n"
const september = "Andromeda Galaxy, from memory\n2026-09-12\n23:50 Messier 31\n00:10 ngc224\n"

// The machine starts with the catalog "sky", and the logs "oct" and "sep".
pub fn with_tool(scene: fn()) {
  files = [("sky", sky), ("oct", october), ("sep", september)]
  scenarios.run(main, autostart: false, files: files.map(x => (x.0, x.1.bytes)), scene)
}

pub fn refusal(message: Str) -> CommandResult {
  CommandResult { exit_code: 2, stderr: "crossid: {message}\n" }
}

pub fn expect_report(catalog_text: Str, log: Str, expected: Str, options: Str = "") {
  with_tool(() => {
    write_file("catalog", catalog_text)
    write_file("log", log)
    expect run_command("{options}catalog log") == CommandResult { stdout: expected }
  })
}

test "a season's report" with scenarios {
  expected = """
    Entries (5)
      undated     sep:1  M31
      2026-09-12  sep:3  M31
      2026-09-12  sep:4  M31
      2026-10-03  oct:1  M31 | M3
      2026-10-03  oct:2  (no object)

    Objects observed (2 of 3)
      M3 (1 entry)
        2026-10-03  oct:1  M 31 (NGC 224), then m-3
      M31 (4 entries)
        undated     sep:1  Andromeda Galaxy, from memory
        2026-09-12  sep:3  23:50 Messier 31
        2026-09-12  sep:4  00:10 ngc224
        2026-10-03  oct:1  M 31 (NGC 224), then m-3

    Unknown designations (0)

    """
  with_tool(() => {
    expect run_command("sky oct sep") == CommandResult { stdout: expected }
  })
}

test "an unknown token is listed once, with each entry that has it" with scenarios {
  with_tool(() => {
    result = run_command("sky -", input: "NGC 2244 or ngc2244, by M3\nM311\nNgc-2244")
    expect result.exit_code == 0
    expect result.stdout.contains(
      "Unknown designations (2)\n  NGC 2244  stdin:1, stdin:3\n  M311  stdin:2\n"
    )
  })
}

test "- is standard input, and any line ending will do" with scenarios {
  with_tool(() => {
    report = run_command("sky -", input: "\u{feff}M3\rNGC 22\r\nM31").stdout
    expect report.contains("stdin:1  M3\n") and report.contains("stdin:2  NGC 22\n")
    expect report.contains("stdin:3  M31\n")
  })
}

test "input that can't be used is refused, with no report" with scenarios {
  with_tool(() => {
    write_file("latin1", concat(["M3\n45", [0xb0]]))
    write_file("clash", "M17\nM 1-7 | ?")
    expect run_command("sky sep nov") == refusal("nov: no such file or folder")
    expect run_command("sky latin1") == refusal("latin1:2: the line isn't UTF-8")
    expect run_command("sky -", input: "2026-13-01") == refusal("stdin:1: 2026-13-01 isn't a date")
    expect run_command("clash sep") == refusal(
      "clash:2: \"M 1-7\" already names M17, on line 1\n"
        + "crossid: clash:2: \"?\" has no letter or digit"
    )

    expect run_command("sky").exit_code == 2
  })
}

test "control characters don't reach the terminal" with scenarios {
  with_tool(() => {
    write_file("odd", "\u{1b}[2J | M3")
    report = run_command("odd -", input: "M3 \u{1b}[2J").stdout
    expect report.contains("\u{fffd}[2J") and not report.contains("\u{1b}")
  })
}

test "a colon between a prefix and its number doesn't hide a token" with scenarios {
  log = """
    NGC: 224, Seeing: 3, ISO: 800
    ngc:224 and Mesier: 31
    NGC 224: 3 arms
    """
  expected = """
    Entries (3)
      undated     log:1  (no object)
      undated     log:2  (no object)
      undated     log:3  NGC 224

    Objects observed (1 of 2)
      NGC 224 (1 entry)
        undated     log:3  NGC 224: 3 arms

    Unknown designations (2)
      NGC: 224  log:1, log:2
      Mesier: 31  log:2

    """
  expect_report("NGC 224\nMessier 31", log, expected)
}

test "an unknown token takes in a long number that no link has" with scenarios {
  log = """
    Gaia DR3 123456789 and Gaia DR3 987654321 55555
    gaia dr3  123456789, Gaia DR3 2097892993556529664
    M31 213045
    M32 2130 UT
    M32 99942 Apophis
    """
  expected = """
    Entries (5)
      undated     log:1  (no object)
      undated     log:2  Star A
      undated     log:3  M31
      undated     log:4  (no object)
      undated     log:5  99942 Apophis

    Objects observed (3 of 3)
      M31 (1 entry)
        undated     log:3  M31 213045
      Star A (1 entry)
        undated     log:2  gaia dr3  123456789, Gaia DR3 2097892993556529664
      99942 Apophis (1 entry)
        undated     log:5  M32 99942 Apophis

    Unknown designations (3)
      Gaia DR3 123456789  log:1, log:2
      Gaia DR3 987654321  log:1
      M32  log:4, log:5

    """
  expect_report("M31\nStar A | Gaia DR3 2097892993556529664\n99942 Apophis", log, expected)
}

test "a subscript is a digit, and a superscript isn't" with scenarios {
  log = """
    2004 MN₄
    2012 DA₁₅
    2012 da₁₄ and 2004 MN4
    M3¹
    M3₁
    """
  expected = """
    Entries (5)
      undated     log:1  (no object)
      undated     log:2  (no object)
      undated     log:3  2012 DA₁₄ | 2004 MN4
      undated     log:4  M3
      undated     log:5  (no object)

    Objects observed (3 of 5)
      2004 MN4 (1 entry)
        undated     log:3  2012 da₁₄ and 2004 MN4
      2012 DA₁₄ (1 entry)
        undated     log:3  2012 da₁₄ and 2004 MN4
      M3 (1 entry)
        undated     log:4  M3¹

    Unknown designations (3)
      2004 MN₄  log:1
      2012 DA₁₅  log:2
      M3₁  log:5

    """
  expect_report("2004 MN\n2004 MN4\n2012 DA₁\n2012 DA₁₄\nM3", log, expected)
}

// The tests below compare the whole report with the plain version's.
const objects: plain.Names = [
  ["M3", "NGC 5272"],
  ["M31", "NGC 224", "Andromeda Galaxy"],
  ["Never Seen"],
  ["NGC 22"],
  ["Leo A"],
  ["A 1367"],
]

table Phrase  | text: Str {
  m3          | "m-3"
  m31         | "M 31"
  m31_again   | "andromeda galaxy"
  ngc22       | "NGC22"
  padded      | "NGC 0022"
  doubtful    | "M3 1 hour"
  split       | "NGC 52 72"
  contraction | "I'm 3 hours in"
  overlapping | "Leo A 1367"
  partly      | "M31-45"
  range       | "M31-33"
  short       | "NGC 224/2"
  number      | "22"
  unknown     | "NGC 2244"
  respelled   | "ngc-2244"
  zeros       | "NGC 02244"
  source      | "Gaia DR3 12345"
  next_source | "Gaia DR3 12346"
  mistyped    | "Mesier 3"
  nothing     | "clouds"
}

table Day  | date: Str {
  same     | ""
  far_off  | "9999-12-31"
  new_year | "2027-01-01"
  december | "2026-12-31"
  autumn   | "2026-09-30"
}

// The plain version is slow on long lines.
type Phrases = List<Phrase> where it.size <= 5
data Line { day: Day, phrases: Phrases }
type ShortLog = List<Line> where it.size <= 8

fn expect_plain_report(files: [List<Line>]) {
  var entries = List<plain.Entry>(), operands = "catalog"
  write_file("catalog", plain.catalog_text(objects))
  for number, lines in files {
    var content = "", date = ""
    for at, line in lines {
      text = line.phrases.map(phrase => phrase.text).join(", ")
      content.add("{line.day.date} {text}\n")
      if line.day is not :same { date = line.day.date }
      if text.is_empty() { continue }
      entries.push(plain.Entry { date, place: "log{number}:{at + 1}", text })
    }

    write_file("log{number}", content)
    operands.add(" log{number}")
  }

  expect run_command(operands) == CommandResult { stdout: plain.report(objects, entries, true) }
  expect run_command("--no-shorthand {operands}")
    == CommandResult { stdout: plain.report(objects, entries, false) }
}

test "the report is the plain version's" (first: ShortLog, second: ShortLog) with scenarios {
  with_tool(() => expect_plain_report([first, second]))
}

// Generated logs are short, and wouldn't show a list that's cut off or a sort that's only stable
// while it's small.
test "so is the report of a long season" with scenarios {
  var rng = random.new(2027)
  files = List.filled_by(3, _ => {
    List.filled_by(300, _ => Line {
      day: if rng.below(10) == 0 { Day.all[rng.below(Day.all.size)] } else { :same },
      phrases: List.filled_by(rng.below(5), _ => Phrase.all[rng.below(Phrase.all.size)]),
    })
  })

  with_tool(() => expect_plain_report(files))
}
