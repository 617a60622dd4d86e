// Finds keys in a text, however they're spaced, hyphenated or capitalized there, and with any
// padding.
import extra/multi_search
import ./designation { Key, Span, add_to_key, is_trimmed, key_part, plain_key }
import ./padding { Skeleton, has_opening_zero }

// The key of a whole text. For each byte of it, `origins` has the character that it came from.
pub type KeyedText { key: Key, origins: List<Size>, pub readonly chars: ProofOnly<List<Char>> }
  claim @key == plain_key(@chars) and @origins.size == @key.size
  claim every at in 0..=@chars.size {
    every byte, origin in @origins { (origin < at) == (byte < plain_key(@chars[..at]).size) }
  }

pub fn KeyedText.new(text: [Char]) -> KeyedText {
  claim result.chars == text

  var key = List<u8>(), origins = List<Size>()
  for at, c in text {
    add_to_key(edit key, c)
    origins.grow_to(key.size, at)
  }

  KeyedText { key, origins, chars: proof_only(text) }
}

// One character can add several letters to a key, as ß does, or a letter and an accent.
fn KeyedText.is_between_characters(self, at: Size) -> Bool {
  at == 0 or at == @origins.size or @origins[at - 1] != @origins[at]
}

// The characters that these bytes of the key came from, if they're whole ones.
fn KeyedText.source_of(self, bytes: Span) -> Span? {
  claim if result is some(span) { span.start < span.end <= @chars.size }

  if bytes.start == bytes.end { return none }
  if not @is_between_characters(bytes.start) or not @is_between_characters(bytes.end) {
    return none
  }

  Span { start: @origins[bytes.start], end: @origins[bytes.end - 1] + 1 }
}

fn KeyedText.sources_of(self, ranges: [Span]) -> List<Span> {
  claim every span in result { span.start < span.end <= @chars.size }
  claim every range in ranges {
    if @source_of(range) is some(span) { result.has(span) }
  }

  ranges.filter_map(range => @source_of(range))
}

// Where the key of a span is in the key of the whole text.
proof fn KeyedText.locate(self, span: Span) {
  require is_trimmed(@chars, span)

  spec start = plain_key(@chars[..span.start]).size
  spec end = plain_key(@chars[..span.end]).size
  claim start < end <= @key.size and @key[start..end] == plain_key(@chars[span.start..span.end])
  claim @origins[start] == span.start and @origins[end - 1] == span.end - 1
  claim start == 0 or @origins[start - 1] < span.start
  claim end == @origins.size or @origins[end] >= span.end

  prove @chars[..span.end] == @chars[..span.start] + @chars[span.start..span.end]
}

pub type KeySearch { searcher: multi_search.Searcher, pub readonly keys: ProofOnly<List<Key>> }

// The search tables would take more than four gigabytes.
pub data TooManyKeys {}

pub fn KeySearch.new(keys: [Key]) -> KeySearch {
  require keys.all(key => not key.is_empty())
  claim if succeeds { result.keys == keys }

  searcher = multi_search.compile(keys.map(key => key[..]), :overlapping, ignore_case: false)
    else fail TooManyKeys {}
  KeySearch { searcher, keys: proof_only(keys) }
}

// Every range of the bytes that's one of the keys, in order of their ends.
fn KeySearch.occurrences(self, bytes: [u8]) -> List<Span> {
  var found = List<Span>()
  @searcher.each_end(bytes, (end, index) => {
    found.push(Span { start: end - Int(@searcher.needle_size(index)), end })
  })

  found
}

// The library doesn't prove that its overlapping search is complete. So claims that nothing is
// missed have this as their condition, and search.tests tests it.
pub spec fn KeySearch.misses_nothing_in(self, text: KeyedText) -> Bool { @is_complete_in(text.key) }

spec fn KeySearch.is_complete_in(self, bytes: [u8]) -> Bool {
  every range: Span {
    if range.end <= bytes.size and @keys.has(bytes[range.start..range.end]) {
      @occurrences(bytes).has(range)
    }
  }
}

// Returns every place where a key occurs, in order of their ends, even inside a word or inside
// another key. A span starts and ends with a character that isn't a gap.
pub fn KeySearch.find_all(self, text: KeyedText) -> List<Span> {
  claim every span in result { span.start < span.end <= text.chars.size }
  claim if @misses_nothing_in(text) {
    every span: Span {
      if is_trimmed(text.chars, span) and @keys.has(plain_key(text.chars[span.start..span.end])) {
        result.has(span)
      }
    }
  }

  found = @occurrences(text.key)
  spans = text.sources_of(found)
  prove every span: Span {
    if @misses_nothing_in(text)
        and is_trimmed(text.chars, span)
        and @keys.has(plain_key(text.chars[span.start..span.end])) {
      spans.has(span)
    }
  } by {
    text.locate(span)
    spec range = Span {
      start: plain_key(text.chars[..span.start]).size,
      end: plain_key(text.chars[..span.end]).size,
    }

    prove found.has(range)
    prove text.source_of(range) == span
  }

  spans
}

// Finds keys by their skeletons, so its tables are no larger than a KeySearch's for the same keys.
// A skeleton lacks any zeros that begin its key, and its last number if that's 0, so those are
// looked for beside it.
pub type PaddedSearch {
  skeletons: KeySearch,
  most_leading_zeros: Size,
  before_zero: Set<Key>,  // the skeletons of the keys whose last number is 0
  pub readonly keys: ProofOnly<List<Key>>,
}

// No key may be given twice.
pub fn PaddedSearch.new(take keys: List<Key>) -> PaddedSearch {
  claim if succeeds { result.keys == old keys }

  spec given = keys
  var shortened = Set<Key>(), most_leading_zeros: Size = 0, before_zero = Set<Key>()
  for key in keys {
    if not has_opening_zero(key) { continue }
    most_leading_zeros = max(most_leading_zeros, key.skip(0, "0"))
    skeleton = Skeleton(key).bytes
    if skeleton.is_empty() { continue }
    if key.last() != skeleton.last() { before_zero.add(skeleton) }
    shortened.add(skeleton)
  }

  // Most keys are their own skeletons, and needn't be copied.
  keys.retain(key => not has_opening_zero(key) and not shortened.has(key))
  keys.append(shortened.keys())
  PaddedSearch {
    skeletons: KeySearch(keys),
    most_leading_zeros,
    before_zero,
    keys: proof_only(given),
  }
}

// Adds a range of the bytes, and those that also take in zeros that a key could begin with.
fn PaddedSearch.add_range(self, edit ranges: List<Span>, bytes: [u8], range: Span) {
  ranges.push(range)
  for start in reverse max(range.start - @most_leading_zeros, 0)..range.start {
    if bytes[start] != '0' { return }
    ranges.push(Span { start, end: range.end })
  }
}

fn PaddedSearch.candidates(self, bytes: [u8]) -> List<Span> {
  var ranges = List<Span>()
  if @most_leading_zeros > 0 {
    // A key that's all zeros has no skeleton.
    for at, byte in bytes {
      if byte == '0' {
        @add_range(edit ranges, bytes, Span { start: at, end: at + 1 })
      }
    }
  }

  skeleton = Skeleton(bytes)
  for found in @skeletons.occurrences(skeleton.bytes) {
    range = Span { start: skeleton.places[found.start], end: skeleton.places[found.end - 1] + 1 }
    @add_range(edit ranges, bytes, range)
    zeros_end = skeleton.places.get(found.end) else bytes.size
    if range.end < zeros_end and @before_zero.has(skeleton.bytes[found.start..found.end]) {
      for at in range.end..zeros_end {
        @add_range(edit ranges, bytes, Span { start: range.start, end: at + 1 })
      }
    }
  }

  ranges
}

pub spec fn PaddedSearch.misses_nothing_in(self, text: KeyedText) -> Bool {
  @skeletons.is_complete_in(Skeleton(text.key).bytes)
}

// Returns every place where a key occurs with any padding, and some where only other zeros differ.
// Each comes once, and those with one start are in order of their ends.
pub fn PaddedSearch.find_all(self, text: KeyedText) -> List<Span> {
  text.sources_of(@candidates(text.key))
}
