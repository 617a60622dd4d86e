// Compares the whole report with the plain version's, on generated logs.
import random
import server/scenarios { CommandResult, run_command, write_file }
import ../main { with_tool }
import ../plain

const objects: plain.Names = [
  ["M3", "NGC 5272"],
  ["M31", "NGC 224", "Andromeda Galaxy"],
  ["Never Seen"],
  ["NGC 22"],
  ["Leo A"],
  ["A 1367"],
]

table Phrase  | text: Str {
  m3          | "m-3"
  m31         | "M 31"
  m31_again   | "andromeda galaxy"
  ngc22       | "NGC22"
  padded      | "NGC 0022"
  doubtful    | "M3 1 hour"
  split       | "NGC 52 72"
  contraction | "I'm 3 hours in"
  overlapping | "Leo A 1367"
  partly      | "M31-45"
  range       | "M31-33"
  short       | "NGC 224/2"
  number      | "22"
  unknown     | "NGC 2244"
  respelled   | "ngc-2244"
  zeros       | "NGC 02244"
  source      | "Gaia DR3 12345"
  next_source | "Gaia DR3 12346"
  mistyped    | "Mesier 3"
  nothing     | "clouds"
}

table Day  | date: Str {
  same     | ""
  far_off  | "9999-12-31"
  new_year | "2027-01-01"
  december | "2026-12-31"
  autumn   | "2026-09-30"
}

// The plain version is slow on long lines.
type Phrases = List<Phrase> where it.size <= 5
data Line { day: Day, phrases: Phrases }
type ShortLog = List<Line> where it.size <= 8

fn expect_plain_report(files: [List<Line>]) {
  var entries = List<plain.Entry>(), operands = "catalog"
  write_file("catalog", plain.catalog_text(objects))
  for number, lines in files {
    var content = "", date = ""
    for at, line in lines {
      text = line.phrases.map(phrase => phrase.text).join(", ")
      content.add("{line.day.date} {text}\n")
      if line.day is not :same { date = line.day.date }
      if text.is_empty() { continue }
      entries.push(plain.Entry { date, place: "log{number}:{at + 1}", text })
    }

    write_file("log{number}", content)
    operands.add(" log{number}")
  }

  expect run_command(operands) == CommandResult { stdout: plain.report(objects, entries, true) }
  expect run_command("--no-shorthand {operands}")
    == CommandResult { stdout: plain.report(objects, entries, false) }
}

test "the report is the plain version's" (first: ShortLog, second: ShortLog) with scenarios {
  with_tool(() => expect_plain_report([first, second]))
}

// Generated logs are short, and wouldn't show a list that's cut off or a sort that's only stable
// while it's small.
test "the report of a long season is the plain version's" with scenarios {
  var rng = random.new(2027)
  files = List.filled_by(3, _ => {
    List.filled_by(300, _ => Line {
      day: if rng.below(10) == 0 { Day.all[rng.below(Day.all.size)] } else { :same },
      phrases: List.filled_by(rng.below(5), _ => Phrase.all[rng.below(Phrase.all.size)]),
    })
  })

  with_tool(() => expect_plain_report(files))
}
