// An observing log: an entry on each line. A date at the start of a line holds until the next one.
import time
import unicode
import ./designation { is_in_word }

// The text doesn't include the date, whose digits could be taken for part of a designation.
pub data Entry { log_name: Text, line_number: Int, date: time.Date?, text: Text }

pub data NoSuchDate { line_number: Int, written: Text }

const date_shape = "0000-00-00"
const after_date = ascii_set(" \t,;:")

pub fn parse(log_name: Str, text: Str) -> List<Entry> {
  spec lines = text.lines()

  // Each line that has more than a date is an entry, with the rest of that line as its text.
  claim if succeeds {
    every index, line in lines {
      split_line(line).1.is_empty() or any entry in result {
        entry.line_number == index + 1 and entry.text == split_line(line).1
      }
    }
  }

  // There's no other entry, and they're in the order of their lines.
  claim if succeeds {
    every entry in result {
      entry.log_name == log_name
        and not entry.text.is_empty()
        and lines.get(entry.line_number - 1) is some(line)
        and entry.text == split_line(line).1
    }
  }

  claim if succeeds {
    every i in 1..result.size { result[i - 1].line_number < result[i].line_number }
  }

  // An entry has the date of the nearest line, at or above its own, that has one.
  claim if succeeds {
    every entry in result { entry.date == date_after(lines, entry.line_number) }
  }

  // A log is refused just for a date that doesn't exist.
  claim fails == any line in lines {
    split_line(line).0 is some(written) and time.Date.parse(written) is none
  }

  var entries = List<Entry>(), date: time.Date? = none
  for index, line in text.lines() {
    invariant date == date_after(lines, index)

    line_number = index + 1
    (start, rest) = split_line(line)
    if start is some(written) {
      date = time.Date.parse(written) else fail NoSuchDate { line_number, written }
    }

    if not rest.is_empty() {
      entries.push(Entry { log_name, line_number, date, text: rest })
    }
  }

  entries
}

// The date that holds after this many lines.
spec fn date_after(lines: [Str], count: Int) -> time.Date? {
  if count <= 0 or count > lines.size { return none }
  written = split_line(lines[count - 1]).0 else return date_after(lines, count - 1)
  time.Date.parse(written)
}

// Returns the line's date as it's written, and its text.
fn split_line(line: Str) -> (Str?, Str) {
  // Only a date and the marks after it are cut off.
  spec whole = unicode.trim(line)
  claim whole.ends_with(result.1)
  claim if result.0 is none { result.1 == whole }
  claim every at in 0..whole.size - result.1.size {
    if at < 10 {
      whole[at] is '0'..='9' | '-'
    } else {
      whole[at] is ' ' | '\t' | ',' | ';' | ':' or (at == 10 and whole[at] == 'T')
    }
  }

  trimmed = unicode.trim(line)
  (date, after) = cut_date(trimmed) else return (none, trimmed)
  (date, after[after.skip(0, after_date)..])
}

// If the line starts with what's shaped like a date, returns that and the rest. The T that joins a
// date to a time is in neither.
fn cut_date(line: Str) -> (Str, Str)? {
  if line.size < date_shape.size { return none }
  for at, expected in date_shape.bytes {
    fits = if expected == '0' { line[at].is_digit() } else { line[at] == expected }
    if not fits { return none }
  }

  date = line[..date_shape.size]
  rest = line[date_shape.size..]
  if rest.bytes is ['T', '0'..='9', '0'..='9', ':', ..] { return (date, rest[1..]) }

  // Cutting between two letters or digits would make a boundary that the line doesn't have.
  if rest.chars.first() is some(next) and is_in_word(next) { none } else { (date, rest) }
}
