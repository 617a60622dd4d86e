// Finds keys in a text, however they're spaced, hyphenated or capitalized there.
import extra/multi_search
import ./designation { Key, Span, add_to_key }

// The key of a whole text. For each byte of it, `origins` has the character that it came from.
pub type KeyedText { key: Key, origins: List<Size> }

pub fn KeyedText.new(text: [Char]) -> KeyedText {
  var key = List<u8>(), origins = List<Size>()
  for at, c in text {
    add_to_key(edit key, c)
    origins.grow_to(key.size, at)
  }

  KeyedText { key, origins }
}

// One character can add several letters to a key, as ß does, or a letter and an accent.
fn KeyedText.is_between_characters(self, at: Size) -> Bool {
  at == 0 or at == @origins.size or @origins[at - 1] != @origins[at]
}

pub type KeySearch { searcher: multi_search.Searcher }

// The search tables would take more than four gigabytes.
pub data TooManyKeys {}

pub fn KeySearch.new(keys: [Key]) -> KeySearch {
  require keys.all(key => not key.is_empty())

  searcher = multi_search.compile(keys.map(key => key[..]), :overlapping, ignore_case: false)
    else fail TooManyKeys {}
  KeySearch { searcher }
}

// Returns every place where a key occurs, in order of their ends, even inside a word or inside
// another key. A span starts and ends with a character that isn't a gap.
pub fn KeySearch.find_all(self, text: KeyedText) -> List<Span> {
  var spans = List<Span>()
  @searcher.each_end(text.key, (end, index) => {
    start = end - Int(@searcher.needle_size(index))
    if text.is_between_characters(start) and text.is_between_characters(end) {
      spans.push(Span { start: text.origins[start], end: text.origins[end - 1] + 1 })
    }
  })

  spans
}
