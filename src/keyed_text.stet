// A search looks in the key of a whole text, so that spaces, hyphens and case don't matter. This
// leads back from what it finds there to the text's characters.
import ./designation { Key, add_to_key, is_trimmed, plain_key }
import ./spans { Span }

// The key of a whole text. For each byte of it, `origins` has the character that it came from.
pub type KeyedText {
  pub readonly key: Key,
  origins: List<Size>,
  pub readonly chars: ProofOnly<List<Char>>,
}
  claim @key == plain_key(@chars) and @origins.size == @key.size
  claim every at in 0..=@chars.size {
    every byte, origin in @origins { (origin < at) == (byte < plain_key(@chars[..at]).size) }
  }

pub fn KeyedText.new(text: [Char]) -> KeyedText {
  claim result.chars == text

  var key = List<u8>(), origins = List<Size>()
  for at, c in text {
    add_to_key(edit key, c)
    origins.grow_to(key.size, at)
  }

  KeyedText { key, origins, chars: proof_only(text) }
}

// The key of a part of the text.
pub spec fn KeyedText.key_at(self, span: Span) -> [u8] { plain_key(@chars[span.start..span.end]) }

// One character can add several letters to a key, as ß does, or a letter and an accent.
fn KeyedText.is_between_characters(self, at: Size) -> Bool {
  at == 0 or at == @origins.size or @origins[at - 1] != @origins[at]
}

// The characters that these bytes of the key came from, if they're whole ones.
fn KeyedText.source_of(self, bytes: Span) -> Span? {
  claim if result is some(span) { span.start < span.end <= @chars.size }

  if bytes.start == bytes.end { return none }
  if not @is_between_characters(bytes.start) or not @is_between_characters(bytes.end) {
    return none
  }

  Span { start: @origins[bytes.start], end: @origins[bytes.end - 1] + 1 }
}

// The ranges include every place where the bytes have this key.
spec fn has_every_place(ranges: [Span], bytes: [u8], key: [u8]) -> Bool {
  every range: Span {
    if range.start < range.end <= bytes.size and bytes[range.start..range.end] == key {
      ranges.has(range)
    }
  }
}

// Turns the ranges that a search found in the key into spans of the text.
pub fn KeyedText.sources_of(self, ranges: [Span]) -> List<Span> {
  claim every span in result { span.start < span.end <= @chars.size }
  claim every range in ranges {
    if @source_of(range) is some(span) { result.has(span) }
  }

  // If the search found a key everywhere, each span that spells it is here.
  claim every span: Span {
    if is_trimmed(@chars, span) and has_every_place(ranges, @key, @key_at(span)) {
      result.has(span)
    }
  }

  spans = ranges.filter_map(range => @source_of(range))
  prove every span: Span {
    if is_trimmed(@chars, span) and has_every_place(ranges, @key, @key_at(span)) { spans.has(span) }
  } by {
    @locate(span)
    spec range = Span {
      start: plain_key(@chars[..span.start]).size,
      end: plain_key(@chars[..span.end]).size,
    }

    prove ranges.has(range)
    prove @source_of(range) == span
  }

  spans
}

// Where the key of a span is in the key of the whole text.
proof fn KeyedText.locate(self, span: Span) {
  require is_trimmed(@chars, span)

  spec start = plain_key(@chars[..span.start]).size
  spec end = plain_key(@chars[..span.end]).size
  claim start < end <= @key.size and @key[start..end] == @key_at(span)
  claim @origins[start] == span.start and @origins[end - 1] == span.end - 1
  claim start == 0 or @origins[start - 1] < span.start
  claim end == @origins.size or @origins[end] >= span.end

  prove @chars[..span.end] == @chars[..span.start] + @chars[span.start..span.end]
}
