// Finds keys in a text with any padding. It looks for their skeletons (see `skeleton_of`) in the
// text's skeleton, and then puts the zeros back. It may propose too much, since the catalog decides
// what each span names.
//
// Say that the keys are "m031", "07iris", "field0" and "0". Their skeletons are "m31", "7iris",
// "field" and nothing. No key begins with more than one zero, and only "field" comes before a 0.
//
//   the text       M0031, 007 Iris, Field 00
//   its key        m0031,007iris,field00
//   its skeleton   m31,7iris,field
//
// 1. `candidates` finds "m31", "7iris" and "field" in the skeleton.
// 2. `add_around` takes each back to the key, where they're "m0031", "7iris" and "field". Since
//    "field" comes before a 0, it also tries the zeros after that, as "field0" and "field00".
// 3. `add_range` keeps each of those, and tries as many zeros before it as a key can begin with. So
//    it adds "07iris", but not "007iris".
// 4. No skeleton leads to the key "0", so `zeros_in` gives each zero to `add_range` as well.
import ./designation { Key, is_trimmed }
import ./key_search { KeySearch }
import ./keyed_text { KeyedText }
import ./padding {
  has_opening_zero, leading_zeros, only_padding_is_ignored, plain_unpadded, skeleton_of,
}
import ./skeleton { Skeleton, skeleton_skips_zeros }
import ./spans { Span }

// Its tables are no larger than a KeySearch's for the same keys. A skeleton lacks any zeros that
// begin its key, and its last number if that's 0, so the other fields say when to look for those.
pub type PaddedSearch {
  skeletons: KeySearch,
  most_leading_zeros: Size,
  before_zero: Set<Key>,  // the skeletons of the keys whose last number is 0
  pub readonly keys: ProofOnly<List<Key>>,
}
  claim every key in @keys {
    is_admitted(key, @skeletons.keys, @most_leading_zeros, @before_zero)
  }

// No key may be given twice.
pub fn PaddedSearch.new(take keys: List<Key>) -> PaddedSearch {
  claim if succeeds { result.keys == old keys }

  spec given = keys
  var shortened = Set<Key>(), most_leading_zeros: Size = 0, before_zero = Set<Key>()
  for done, key in keys {
    invariant every each in keys[..done] {
      not has_opening_zero(each)
        or is_admitted(each, shortened.keys(), most_leading_zeros, before_zero)
    }

    if not has_opening_zero(key) { continue }
    most_leading_zeros = max(most_leading_zeros, key.skip(0, "0"))
    skeleton = Skeleton(key).bytes
    if skeleton.is_empty() { continue }
    if key.last() != skeleton.last() { before_zero.add(skeleton) }
    shortened.add(skeleton)
  }

  // Most keys are their own skeletons, and needn't be copied.
  keys.retain(key => not has_opening_zero(key) and not shortened.has(key))
  keys.append(shortened.keys())
  PaddedSearch {
    skeletons: KeySearch(keys),
    most_leading_zeros,
    before_zero,
    keys: proof_only(given),
  }
}

// Returns every place where a key occurs with any padding, and some where only other zeros differ.
// Each comes once, and those with one start are in order of their ends.
pub fn PaddedSearch.find_all(self, text: KeyedText) -> List<Span> {
  claim every span in result { span.start < span.end <= text.chars.size }
  claim if @misses_nothing_in(text) {
    every span: Span {
      if is_trimmed(text.chars, span) and @has_with_any_padding(text.key_at(span)) {
        result.has(span)
      }
    }
  }

  prove every key: Key {
    if @has_with_any_padding(key) { @admits(key) }
  } by {
    @admits_any_padding(key)
  }

  text.sources_of(@candidates(text.key))
}

// The ranges of a text's key that could be one of the keys, with some padding.
fn PaddedSearch.candidates(self, bytes: [u8]) -> List<Span> {
  claim if @skeletons.is_complete_in(skeleton_of(bytes)) {
    every span: Span {
      if span.start < span.end <= bytes.size and @admits(span.slice_of(bytes)) { result.has(span) }
    }
  }

  var ranges = @zeros_in(bytes)
  spec zeros = ranges
  skeleton = Skeleton(bytes)
  occurrences = @skeletons.occurrences(skeleton.bytes)
  for done, found in occurrences {
    invariant every span in zeros { ranges.has(span) }
    invariant every each in occurrences[..done] {
      every span: Span {
        if @is_around(span, each, skeleton) { ranges.has(span) }
      }
    }

    @add_around(edit ranges, found, skeleton, bytes)
  }

  prove every span: Span {
    if @skeletons.is_complete_in(skeleton.bytes)
        and span.start < span.end <= bytes.size
        and @admits(span.slice_of(bytes)) {
      ranges.has(span)
    }
  } by {
    @locate(span, skeleton)
  }

  ranges
}

// Adds the range of the bytes that `found` in their skeleton came from, with any zeros beside it
// that a key may have.
fn PaddedSearch.add_around(
  self,
  edit ranges: List<Span>,
  found: Span,
  skeleton: Skeleton,
  bytes: [u8],
) {
  proved require skeleton.key == bytes
  claim every span in old ranges { ranges.has(span) }
  claim every span: Span {
    if @is_around(span, found, skeleton) { ranges.has(span) }
  }

  (start, end) = (skeleton.places[found.start], skeleton.places[found.end - 1] + 1)
  @add_range(edit ranges, bytes, Span { start, end })
  zeros_end = skeleton.places.get(found.end) else bytes.size
  if end == zeros_end or not @before_zero.has(found.slice_of(skeleton.bytes)) { return }
  for at in end..zeros_end {
    invariant every span: Span {
      if end <= span.end <= at and @leads_up_to(span, start, bytes) { ranges.has(span) }
    }

    @add_range(edit ranges, bytes, Span { start, end: at + 1 })
  }
}

// Adds a range of the bytes, and those that also take in zeros that a key could begin with.
fn PaddedSearch.add_range(self, edit ranges: List<Span>, bytes: [u8], range: Span) {
  claim every span in old ranges { ranges.has(span) }
  claim every span: Span {
    if span.end == range.end and @leads_up_to(span, range.start, bytes) { ranges.has(span) }
  }

  ranges.push(range)
  for start in reverse max(range.start - @most_leading_zeros, 0)..range.start {
    invariant every span: Span {
      if span.end == range.end and start <= span.start <= range.start { ranges.has(span) }
    }

    if bytes[start] != '0' { return }
    ranges.push(Span { start, end: range.end })
  }
}

// The ranges that could be a key that's all zeros, and so has no skeleton.
fn PaddedSearch.zeros_in(self, bytes: [u8]) -> List<Span> {
  claim every span: Span {
    if @most_leading_zeros > 0 and span.start < span.end and @leads_up_to(span, span.end, bytes) {
      result.has(span)
    }
  }

  var ranges = List<Span>()
  if @most_leading_zeros == 0 { return ranges }
  for at, byte in bytes {
    if byte == '0' {
      @add_range(edit ranges, bytes, Span { start: at, end: at + 1 })
    }
  }

  ranges
}

pub spec fn PaddedSearch.misses_nothing_in(self, text: KeyedText) -> Bool {
  @skeletons.is_complete_in(skeleton_of(text.key))
}

pub spec fn PaddedSearch.has_with_any_padding(self, key: [u8]) -> Bool {
  any listed in @keys { plain_unpadded(listed) == plain_unpadded(key) }
}

// All that the search asks of a key, none of which depends on its padding.
spec fn PaddedSearch.admits(self, key: [u8]) -> Bool {
  is_admitted(key, @skeletons.keys, @most_leading_zeros, @before_zero)
}

spec fn is_admitted(key: [u8], skeletons: [Key], most_zeros: Size, before_zero: Set<Key>) -> Bool {
  skeleton = skeleton_of(key)
  leading_zeros(key) <= most_zeros
    and (skeleton.is_empty()
      or (skeletons.has(skeleton) and (key.last() == skeleton.last() or before_zero.has(skeleton))))
}

// The span starts at `start`, or with no more zeros before that than a key begins with.
spec fn PaddedSearch.leads_up_to(self, span: Span, start: Size, bytes: [u8]) -> Bool {
  start - @most_leading_zeros <= span.start <= start <= bytes.size
    and every at in span.start..start { bytes[at] == '0' }
}

// The span is what a range of the skeleton came from, with any zeros beside it that a key may have.
spec fn PaddedSearch.is_around(self, span: Span, found: Span, skeleton: Skeleton) -> Bool {
  found.start < found.end <= skeleton.places.size
    and @leads_up_to(span, skeleton.places[found.start], skeleton.key)
    and skeleton.places[found.end - 1]
      < span.end
      <= (skeleton.places.get(found.end) else skeleton.key.size)
    and (span.end == skeleton.places[found.end - 1] + 1
      or @before_zero.has(skeleton.bytes[found.start..found.end]))
}

proof fn PaddedSearch.admits_any_padding(self, key: [u8]) {
  require @has_with_any_padding(key)
  claim @admits(key)

  only_padding_is_ignored(key)
  prove every listed in @keys {
    if plain_unpadded(listed) == plain_unpadded(key) { @admits(key) }
  } by {
    only_padding_is_ignored(listed)
  }
}

// A span that the search admits is all zeros, or is around one of the skeletons that it looks for.
proof fn PaddedSearch.locate(self, span: Span, skeleton: Skeleton) {
  spec key = skeleton.key[span.start..span.end]

  require span.start < span.end <= skeleton.key.size and @admits(key)

  claim (@most_leading_zeros > 0 and @leads_up_to(span, span.end, skeleton.key))
    or any found: Span {
      @is_around(span, found, skeleton)
        and @skeletons.keys.has(skeleton.bytes[found.start..found.end])
    }

  spec from = span.start + leading_zeros(key)
  if from < span.end {
    skeleton_skips_zeros(key)
    prove key[leading_zeros(key)..] == skeleton.key[from..span.end]
    skeleton.locate(from, span.end)
    spec found = Span {
      start: skeleton_of(skeleton.key[..from]).size,
      end: skeleton_of(skeleton.key[..span.end]).size,
    }

    prove @is_around(span, found, skeleton)
  }
}
