// An observing log: an entry on each line. A date at the start of a line holds until the next one.
import time
import unicode
import ./designation { is_blank, is_hyphen, is_in_word, text_of }

// The text leaves out the date, whose digits could be taken for part of a designation, unless the
// date runs into a word.
pub data Entry { log_name: Text, line_number: Int, date: time.Date?, text: Text }

pub data NoSuchDate { line_number: Int, written: Text }

const date_shape = "0000-00-00"

pub fn parse(log_name: Str, text: Str) -> List<Entry> {
  spec lines = text.lines()

  // Each line that has more than a date is an entry, with the rest of that line as its text.
  claim if succeeds {
    every index, line in lines {
      split_line(line).1.is_empty() or any entry in result {
        entry.line_number == index + 1 and entry.text == split_line(line).1
      }
    }
  }

  // There's no other entry, and they're in the order of their lines.
  claim if succeeds {
    every entry in result {
      entry.log_name == log_name
        and not entry.text.is_empty()
        and lines.get(entry.line_number - 1) is some(line)
        and entry.text == split_line(line).1
    }
  }

  claim if succeeds {
    every i in 1..result.size { result[i - 1].line_number < result[i].line_number }
  }

  // An entry has the date of the nearest line, at or above its own, that has one.
  claim if succeeds {
    every entry in result { entry.date == date_after(lines, entry.line_number) }
  }

  // A log is refused just for a date that doesn't exist.
  claim fails == any line in lines {
    split_line(line).0 is some(written) and time.Date.parse(written) is none
  }

  var entries = List<Entry>(), date: time.Date? = none
  for index, line in text.lines() {
    invariant date == date_after(lines, index)

    line_number = index + 1
    (start, rest) = split_line(line)
    if start is some(written) {
      date = time.Date.parse(written) else fail NoSuchDate { line_number, written }
    }

    if not rest.is_empty() {
      entries.push(Entry { log_name, line_number, date, text: rest })
    }
  }

  entries
}

// The date that holds after this many lines.
spec fn date_after(lines: [Str], count: Int) -> time.Date? {
  if count <= 0 or count > lines.size { return none }
  written = split_line(lines[count - 1]).0 else return date_after(lines, count - 1)
  time.Date.parse(written)
}

// The line has a date from `start` to `end`, whose numbers are joined at `first` and `second`.
spec fn has_date(line: [Char], start: Size, first: Size, second: Size, end: Size) -> Bool {
  start < first < second < end <= line.size
    and (every at in 0..start {
      is_blank(line[at]) or is_hyphen(line[at]) or line[at] is '#' | '*' | '[' | '('
    })
    and (every at in start..end { at == first or at == second or line[at] is '0'..='9' })
    and ((is_hyphen(line[first]) and is_hyphen(line[second]))
      or (line[first] is '/' | '.' and line[second] == line[first]))
    and second - first - 1 is 1 | 2
    and (first - start, end - second - 1) is (4, 1 | 2) | (1 | 2, 4)
    and (end == line.size or not unicode.is_digit(line[end]))
}

// Returns the line's date, as YYYY-MM-DD, and its text.
fn split_line(line: Str) -> (Text?, Text) {
  // Only blanks, a date and the marks after it are cut off.
  spec whole = skip_while(unicode.trim(line).char_list(), c => is_blank(c))
  spec cut = whole.size - result.1.char_list().size
  claim cut >= 0 and result.1.char_list() == whole[cut..]
  claim if result.0 is none { cut == 0 }
  claim every at in 0..cut {
    if at < 10 {
      whole[at] is '0'..='9' or is_hyphen(whole[at])
    } else {
      is_blank(whole[at]) or whole[at] is ',' | ';' | ':' or (at == 10 and whole[at] == 'T')
    }
  }

  // No date is passed over, whichever end its year is at.
  claim every start: Size, first: Size, second: Size, end: Size {
    if has_date(whole, start, first, second, end) { result.0 is not none }
  }

  chars = unicode.trim(line).char_list()
  shown = skip_while(chars, c => is_blank(c))
  date = date_at_start(shown) else return (none, text_of(shown))
  (date, text_of(after_date(shown)))
}

// If the line starts with what's shaped like a date, returns that, with plain hyphens.
fn date_at_start(line: [Char]) -> Text? {
  claim if result is not none {
    line.size >= 10 and every at in 0..10 { line[at] is '0'..='9' or is_hyphen(line[at]) }
  }

  if line.size < date_shape.size { return none }
  if line.get(date_shape.size) is some(next) and unicode.is_digit(next) { return none }
  var date = ""
  for at, expected in date_shape.bytes {
    c = line[at]
    if not (if expected == '0' { c.is_digit() } else { is_hyphen(c) }) { return none }
    date.push_char(if expected == '0' { c } else { '-' })
  }

  date
}

// The text of a line that starts with a date. The T that joins a date to a time isn't part of it.
fn after_date(line: [Char]) -> [Char] {
  rest = line[date_shape.size..]
  if rest is ['T', '0'..='9', '0'..='9', ':', ..] { return rest[1..] }

  // Cutting between two letters or digits would make a boundary that the line doesn't have.
  if rest.first() is some(next) and is_in_word(next) { return line }
  skip_while(rest, c => is_blank(c) or c is ',' | ';' | ':')
}

fn skip_while(chars: [Char], is_skipped: fn(Char) -> Bool) -> [Char] {
  claim result.size <= chars.size and result == chars[chars.size - result.size..]
  claim every at in 0..chars.size - result.size { is_skipped(chars[at]) }

  start = chars.find_where(c => not is_skipped(c)) else chars.size
  chars[start..]
}
