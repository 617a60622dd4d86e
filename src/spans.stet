// Parts of a text: where they start and end, and what they hold.

// The characters from `start` up to, but not including, `end`.
pub data Span { start: Size, end: Size } where start <= end

pub fn Span.covers(self, other: Span) -> Bool { @start <= other.start and other.end <= @end }

// Without the `require`, a claim that calls this would say nothing of a span that doesn't fit.
pub fn Span.slice_of<T>(self, items: [T]) -> [T] {
  require @end <= items.size
  claim result == items[@start..@end]

  items[@start..@end]
}

pub fn Span.text_in(self, text: [Char]) -> Text {
  require @end <= text.size
  claim result == text_of(text[@start..@end])

  text_of(@slice_of(text))
}

pub fn text_of(chars: [Char]) -> Text {
  claim result.chars.remaining() == chars

  var text = ""
  for c in chars { text.push_char(c) }
  text
}

// Returns the end of the run of characters that starts at `start` and passes the test.
pub fn run_end(text: [Char], start: Size, belongs: fn(Char) -> Bool) -> Size {
  require start <= text.size
  claim start <= result <= text.size and every i in start..result { belongs(text[i]) }
  claim result == text.size or not belongs(text[result])

  var end = start
  while end < text.size and belongs(text[end]) { end += 1 }
  end
}

// Returns the start of the run of characters that ends at `end` and passes the test.
pub fn run_start(text: [Char], end: Size, belongs: fn(Char) -> Bool) -> Size {
  require end <= text.size
  claim result <= end and every i in result..end { belongs(text[i]) }
  claim result == 0 or not belongs(text[result - 1])

  var start = end
  while start > 0 and belongs(text[start - 1]) { start -= 1 }
  start
}

// Returns the end of the digits 0 to 9 that start at `start`.
pub fn digits_end(text: [Char], start: Size) -> Size { run_end(text, start, c => c.is_digit()) }
