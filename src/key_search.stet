// Finds keys in a text, however they're spaced, hyphenated or capitalized there.
import extra/multi_search
import ./designation { Key, is_trimmed }
import ./keyed_text { KeyedText }
import ./spans { Span }

pub type KeySearch { searcher: multi_search.Searcher, pub readonly keys: ProofOnly<List<Key>> }

// The search tables would take more than four gigabytes.
pub data TooManyKeys {}

pub fn KeySearch.new(keys: [Key]) -> KeySearch {
  require keys.all(key => not key.is_empty())
  claim if succeeds { result.keys == keys }

  searcher = multi_search.compile(keys.map(key => key[..]), :overlapping, ignore_case: false)
    else fail TooManyKeys {}
  KeySearch { searcher, keys: proof_only(keys) }
}

// Every range of the bytes that's one of the keys, in order of their ends.
pub fn KeySearch.occurrences(self, bytes: [u8]) -> List<Span> {
  var found = List<Span>()
  @searcher.each_end(bytes, (end, index) => {
    found.push(Span { start: end - Int(@searcher.needle_size(index)), end })
  })

  found
}

// The library doesn't prove that its overlapping search is complete. So claims that nothing is
// missed have this as their condition, and key_search.tests tests it.
pub spec fn KeySearch.misses_nothing_in(self, text: KeyedText) -> Bool { @is_complete_in(text.key) }

pub spec fn KeySearch.is_complete_in(self, bytes: [u8]) -> Bool {
  every range: Span {
    if range.end <= bytes.size and @keys.has(bytes[range.start..range.end]) {
      @occurrences(bytes).has(range)
    }
  }
}

// Returns every place where a key occurs, in order of their ends, even inside a word or inside
// another key. A span starts and ends with a character that isn't a gap.
pub fn KeySearch.find_all(self, text: KeyedText) -> List<Span> {
  claim every span in result { span.start < span.end <= text.chars.size }
  claim if @misses_nothing_in(text) {
    every span: Span {
      if is_trimmed(text.chars, span) and @keys.has(text.key_at(span)) { result.has(span) }
    }
  }

  text.sources_of(@occurrences(text.key))
}
