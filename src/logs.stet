// An observing log: an entry on each line. A date at the start of a line holds until the next one.
import time
import unicode
import ./designation { is_alphanumeric, is_any_digit, is_blank, is_hyphen, is_in_word }
import ./spans { digits_end, run_end, text_of }

// The text leaves out the date, whose digits could be taken for part of a designation, unless the
// date runs into a word or has its year last.
pub data Entry { log_name: Text, line_number: Int, date: time.Date?, text: Text }

pub data NoSuchDate { line_number: Int, written: Text }

type LineDate =
  | year_first(Text)  // as YYYY-MM-DD, however it was written
  | year_last         // nobody can tell its day from its month, so it only ends the date above

pub fn parse(log_name: Str, text: Str) -> List<Entry> {
  spec lines = text.lines()

  // Each line that has more than a date is an entry, with the rest of that line as its text.
  claim if succeeds {
    every index, line in lines {
      split_line(line).1.is_empty() or any entry in result {
        entry.line_number == index + 1 and entry.text == split_line(line).1
      }
    }
  }

  // There's no other entry, and they're in the order of their lines.
  claim if succeeds {
    every entry in result {
      entry.log_name == log_name
        and not entry.text.is_empty()
        and lines.get(entry.line_number - 1) is some(line)
        and entry.text == split_line(line).1
    }
  }

  claim if succeeds {
    every i in 1..result.size { result[i - 1].line_number < result[i].line_number }
  }

  // An entry has the date of the nearest line, at or above its own, that has one, and is undated if
  // that date has its year last.
  claim if succeeds {
    every entry in result { entry.date == date_after(lines, entry.line_number) }
  }

  // A log is refused just for a date that doesn't exist.
  claim fails == any line in lines {
    split_line(line).0 is some(:year_first(written)) and time.Date.parse(written) is none
  }

  var entries = List<Entry>(), date: time.Date? = none
  for index, line in text.lines() {
    invariant date == date_after(lines, index)

    line_number = index + 1
    (start, rest) = split_line(line)
    match start {
      some(:year_first(written)) => date = time.Date.parse(written)
        else fail NoSuchDate { line_number, written }
      some(:year_last) => date = none
      none => {}
    }

    if not rest.is_empty() {
      entries.push(Entry { log_name, line_number, date, text: rest })
    }
  }

  entries
}

// The date that holds after this many lines.
spec fn date_after(lines: [Str], count: Int) -> time.Date? {
  if count <= 0 or count > lines.size { return none }
  match split_line(lines[count - 1]).0 {
    some(:year_first(written)) => time.Date.parse(written)
    some(:year_last) => none
    none => date_after(lines, count - 1)
  }
}

// The line has a date from `start` to `end`, whose numbers are joined at `first` and `second`.
spec fn has_date(line: [Char], start: Size, first: Size, second: Size, end: Size) -> Bool {
  start < first < second < end <= line.size
    and (every at in 0..start { is_blank(line[at]) or not is_alphanumeric(line[at]) })
    and (every at in start..end { at == first or at == second or line[at] is '0'..='9' })
    and ((is_hyphen(line[first]) and is_hyphen(line[second]))
      or (line[first] is '/' | '.' and line[second] == line[first]))
    and second - first - 1 is 1 | 2
    and (first - start, end - second - 1) is (4, 1 | 2) | (1 | 2, 4)
    and (end == line.size or not is_any_digit(line[end]))
}

// Returns the line's date and its text.
fn split_line(line: Str) -> (LineDate?, Text) {
  // Only blanks, a date that has its year first, and the marks around it are cut off.
  spec trimmed = unicode.trim(line).char_list()
  spec whole = trimmed[run_end(trimmed, 0, c => is_blank(c))..]
  spec opening = run_end(whole, 0, c => can_open_date(c))
  spec date_end = opening + (date_at_start(whole[opening..]).map(found => found.1) else 0)
  spec cut = whole.size - result.1.char_list().size
  claim cut >= 0 and result.1.char_list() == whole[cut..]
  claim if result.0 is not some(:year_first(_)) { cut == 0 }
  claim every at in 0..cut {
    if at < opening {
      is_blank(whole[at]) or not is_alphanumeric(whole[at])
    } else if at < date_end {
      at < opening + 10 and (whole[at] is '0'..='9' | '/' | '.' or is_hyphen(whole[at]))
    } else {
      is_blank(whole[at])
        or whole[at] is ']' | ')' | '*' | '"' | '\'' | '”' | '’' | ',' | ';' | ':'
        or (at == date_end and whole[at] == 'T')
    }
  }

  // No date is passed over, whichever end its year is at.
  claim every start: Size, first: Size, second: Size, end: Size {
    if has_date(whole, start, first, second, end) { result.0 is not none }
  }

  chars = unicode.trim(line).char_list()
  shown = chars[run_end(chars, 0, c => is_blank(c))..]
  dated = shown[run_end(shown, 0, c => can_open_date(c))..]
  prove every start: Size, first: Size, second: Size, end: Size {
    if has_date(shown, start, first, second, end) { start == shown.size - dated.size }
  }

  (date, size) = date_at_start(dated) else return (none, text_of(shown))
  text = if date is :year_last { shown } else { text_after_date(dated[size..]) else shown }
  (date, text_of(text))
}

// A date can be in a heading, a bullet, a table or quotes. A few letters are invisible, and those
// don't hide it.
fn can_open_date(c: Char) -> Bool { is_blank(c) or not is_alphanumeric(c) }

// If the text starts with what's shaped like a date, returns that and its length.
fn date_at_start(text: [Char]) -> (LineDate, Size)? {
  claim if result is some((_, size)) {
    8 <= size <= min(text.size, 10)
      and every at in 0..size { text[at] is '0'..='9' | '/' | '.' or is_hyphen(text[at]) }
  }

  first = digits_end(text, 0)
  joiner = try joiner_at(text, first)
  second = digits_end(text, first + 1)
  if joiner_at(text, second) != joiner { return none }
  end = digits_end(text, second + 1)
  if text.get(end) is some(next) and is_any_digit(next) { return none }
  numbers = [text[..first], text[first + 1..second], text[second + 1..end]]
  match (numbers[0].size, numbers[1].size, numbers[2].size) {
    (4, 1 | 2, 1 | 2) =>
      (:year_first(numbers.map(digits => text_of(digits).pad_start(2, '0')).join("-")), end)
    (1 | 2, 1 | 2, 4) => (:year_last, end)
    else => none
  }
}

// All hyphens count as the same one.
fn joiner_at(text: [Char], at: Size) -> Char? {
  c = try text.get(at)
  if is_hyphen(c) { '-' } else if c is '/' | '.' { c } else { none }
}

// The entry's text in what follows a date, or none if the date can't be cut off. The T that joins a
// date to a time isn't part of it.
fn text_after_date(rest: [Char]) -> [Char]? {
  if rest is ['T', '0'..='9', '0'..='9', ':', ..] { return rest[1..] }

  // Cutting between two letters or digits would make a boundary that the line doesn't have.
  if rest.first() is some(next) and is_in_word(next) { return none }
  closed = run_end(rest, 0, c => c is ']' | ')' | '*' | '"' | '\'' | '”' | '’')
  rest[run_end(rest, closed, c => is_blank(c) or c is ',' | ';' | ':')..]
}
