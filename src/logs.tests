fn summary(text: Str) -> List<Text> {
  parse("log", text).map(entry => {
    date = if entry.date is some(known) { "{known}" } else { "undated" }
    "{entry.line_number}|{date}|{entry.text}"
  })
}

test "a date holds until the next one, and a line with nothing else isn't an entry" {
  expect summary("M1\n\n2026-09-12\n  M2 \r\n2026-09-13: M3\n# M4") == [
    "1|undated|M1",
    "4|2026-09-12|M2",
    "5|2026-09-13|M3",
    "6|2026-09-13|# M4",
  ]
}

test "a time stays in the text" {
  expect summary(each("2026-09-12T21:30 M1", "2026-09-12 21:30 M1")) == ["1|2026-09-12|21:30 M1"]
}

test "what isn't shaped like a date is text" {
  line = each(
    "2026-09-123 M1",
    "2026-09-1٣",
    "2026-09-1₃",
    "2026-09-12₃",
    "2026-009-12",
    "12026-09-12",
    "26-09-12",
    "2026-09",
    "2026-09/12",
    "2026.09-12",
    "2026 09 12",
    "03/04/20261",
    "03/04.2026",
    "13 Sep 2026",
    "> on 2026-09-12",
    "M1 2026-09-12",
  )

  expect summary(line) == ["1|undated|{line}"]
  expect summary("2026-09-11\n{line}") == ["2|2026-09-11|{line}"]
}

test "a date that runs into a word counts, and stays in the text so that the word gains no boundary" {
  line = each("2026-09-12M31", "2026-09-12T3C 273", "2026-09-12ω Cen", "2026-09-12T2130 M1")
  expect summary("2026-09-11\n{line}") == ["2|2026-09-12|{line}"]
}

test "a date with a one-digit day counts if it runs into a word, and its line stays whole" {
  line = each("2026-09-1é", "# 2026/9/1M31")
  expect summary("2026-08-31\n{line}") == ["2|2026-09-01|{line}"]
}

test "only the closing marks that touch a date are cut off with it" {
  expect summary(each("2026-9-12 M1", "(2026-9-12)M1", "**[2026-9-12]**: M1"))
    == ["1|2026-09-12|M1"]
  expect summary("2026-09-12 * alf Cen") == ["1|2026-09-12|* alf Cen"]
  expect summary("'2026-09-12' 'Oumuamua") == ["1|2026-09-12|'Oumuamua"]
}

test "logs that each begin with a byte-order mark keep their dates when they're joined" {
  expect summary("\u{feff}2026-09-12\nM1\n\u{feff}2026-10-03\nM2")
    == ["2|2026-09-12|M1", "4|2026-10-03|M2"]
}

test "a date can have a word processor's hyphens" {
  expect summary("2026-09-12\n2026\u{2011}10\u{2011}03 M2") == ["2|2026-10-03|M2"]
}

test "a date that doesn't exist is refused" {
  expect parse("log", "M1\n2026-02-30 M2") fails NoSuchDate {
    line_number: 2,
    written: "2026-02-30",
  }
}

table Blank  | text: Str {
  nothing    | ""
  space      | " "
  tab        | "\t"
  no_break   | "\u{a0}"
  byte_order | "\u{feff}"
  direction  | "\u{200e}"
  zero_width | "\u{200b}"
}

table Opening | text: Str {
  hyphen      | "-"
  en_dash     | "–"
  hash        | "#"
  star        | "*"
  bracket     | "["
  parenthesis | "("
  quote       | "\""
  curly_quote | "“"
  bar         | "|"
  bullet      | "•"
  dot         | "."
  slash       | "/"
  emoji       | "🔭"
}

table Closing | text: Str {
  star        | "*"
  bracket     | "]"
  parenthesis | ")"
  quote       | "\""
  apostrophe  | "'"
  curly_quote | "”"
  curly_mark  | "’"
}

table Hyphen | text: Str {
  ascii      | "-"
  no_break   | "\u{2011}"
  en_dash    | "–"
  minus      | "−"
}

type Joiners = hyphens(Hyphen, Hyphen) | slashes | dots

data WrittenDate {
  day: time.Date,
  is_padded: [Bool; 2],
  joiners: Joiners,
  before: List<(Opening?, Blank)>,
  closing: List<Closing>,
  after: List<Blank>,
}

fn WrittenDate.text(self, is_year_last: Bool = false) -> Text {
  year = @day.year.zero_pad(4)
  month = @day.month.zero_pad(if @is_padded[0] { 2 } else { 1 })
  day = @day.day.zero_pad(if @is_padded[1] { 2 } else { 1 })
  (first, second) = match @joiners {
    :hyphens(a, b) => (a.text, b.text)
    :slashes => ("/", "/")
    :dots => (".", ".")
  }

  numbers = if is_year_last { [day, month, year] } else { [year, month, day] }
  before = @before.map(((mark, blank)) => "{mark?.text else ""}{blank.text}").join("")
  closing = @closing.map(mark => mark.text).join("")
  after = @after.map(blank => blank.text).join("")
  "{before}{numbers[0]}{first}{numbers[1]}{second}{numbers[2]}{closing}{after}"
}

// README.md's digits, written out so that a slip in the program's own test of them would show.
fn counts_as_digit(c: Char) -> Bool { unicode.is_digit(c) or c is '₀'..='₉' }

test "nothing below a date is filed under an earlier one" (
  date: WrittenDate,
  is_year_last: Bool,
  rest: Text,
) {
  // A digit would make the date's last number a longer one, so there's a comma before one.
  comma = if rest.chars.first() is some(c) and counts_as_digit(c) { "," } else { "" }
  line = "{date.text(is_year_last)}{comma}{rest.replace("\n", " ")}"
  entries = parse("log", "2026-09-12\n{line}\nM1")
  expected: time.Date? = if is_year_last { none } else { date.day }
  expect entries.size > 0 and entries.all(entry => entry.date == expected)
}

test "a date counts after any character but a letter or a digit" {
  set_time_limit(120s)
  for code in 0..0x2_0000 {
    c = Char.of(u32(code)) else continue
    if c == '\n' { continue }
    is_mark = unicode.is_default_ignorable(c) or not (unicode.is_letter(c) or counts_as_digit(c))
    expected = if is_mark { "2|2026-09-13|M1" } else { "2|2026-09-12|{c} 2026-09-13 M1" }
    expect (c, summary("2026-09-12\n{c} 2026-09-13 M1")) == (c, [expected])
  }
}

test "a line that shows only a date, or nothing, isn't an entry" (date: WrittenDate) {
  blanks = date.before.map(((_, blank)) => blank.text).join("")
  expect summary("{date.text()}\n{blanks}\nM1") == ["3|{date.day}|M1"]
}

test "a line whose date has its year last stays whole" (date: WrittenDate) {
  line = "# {date.text(is_year_last: true)} M1"
  expect summary("{line}\n2026-09-12 M2") == ["1|undated|{line}", "2|2026-09-12|M2"]
}
