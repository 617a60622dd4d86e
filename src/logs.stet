// An observing log: an entry on each line. A date at the start of a line holds until the next one.
import time
import unicode
import ./designation { is_in_word }

// The text doesn't include the date, whose digits could be taken for part of a designation.
pub data Entry { log_name: Text, line_number: Int, date: time.Date?, text: Text }

pub data NoSuchDate { line_number: Int, written: Text }

const date_shape = "0000-00-00"
const after_date = ascii_set(" \t,;:")

pub fn parse(log_name: Str, text: Str) -> List<Entry> {
  var entries = List<Entry>(), date: time.Date? = none
  for index, line in text.lines() {
    line_number = index + 1
    var rest = unicode.trim(line)
    if cut_date(rest) is some((written, after)) {
      date = time.Date.parse(written) else fail NoSuchDate { line_number, written }
      rest = after[after.skip(0, after_date)..]
    }

    if not rest.is_empty() {
      entries.push(Entry { log_name, line_number, date, text: rest })
    }
  }

  entries
}

// If the line starts with what's shaped like a date, returns that and the rest. The T that joins a
// date to a time is in neither.
fn cut_date(line: Str) -> (Str, Str)? {
  if line.size < date_shape.size { return none }
  for at, expected in date_shape.bytes {
    fits = if expected == '0' { line[at].is_digit() } else { line[at] == expected }
    if not fits { return none }
  }

  date = line[..date_shape.size]
  rest = line[date_shape.size..]
  if rest.bytes is ['T', '0'..='9', '0'..='9', ':', ..] { return (date, rest[1..]) }

  // Cutting between two letters or digits would make a boundary that the line doesn't have.
  if rest.chars.first() is some(next) and is_in_word(next) { none } else { (date, rest) }
}
