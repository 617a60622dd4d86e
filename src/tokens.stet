// Finds the tokens that look like designations: a prefix and then a number, as in "NGC 9999".
import unicode
import ./designation {
  Key, Span, can_end_at, can_start_at, is_accent, is_gap, is_in_word, key_of, stands_alone,
}
import ./search { KeySearch, KeyedText }

// These are recognized even if the keeper's catalog has nothing from them.
const common_prefixes: [Str] = [
  "m", "messier", "ngc", "ic", "ugc", "pgc", "eso", "mcg", "hcg", "hickson", "arp", "abell",
  "caldwell", "herschel", "barnard", "ldn", "lbn", "vdb", "sh", "sharpless", "pk", "collinder",
  "cr", "melotte", "mel", "trumpler", "tr", "berkeley", "stock", "palomar", "terzan", "markarian",
  "mrk", "hd", "hr", "hip", "sao", "tyc", "bd", "bd+", "gj", "gliese", "struve", "stf", "sn", "c/",
  "3c", "4c", "psrb", "psrj", "2massj", "sdssj", "gaiadr",
]

// Logs often have these before a number that's a setting or a time, as in "ISO 800" and "x200".
const ordinary_words: [Str] = [
  "iso", "sqm", "nelm", "fov", "fwhm", "mag", "alt", "az", "ra", "dec", "pa", "ut", "utc", "gmt",
  "jd", "mjd", "stack", "f", "x",
]

pub type TokenFinder { prefixes: List<List<Char>>, prefix_search: KeySearch }

pub fn TokenFinder.new(catalog_keys: [Key]) -> TokenFinder {
  var prefixes = Set.of(common_prefixes.map(prefix => copy prefix.bytes))
  prefixes.extend(catalog_keys.filter_map(key => prefix_of(key)))
  keys = prefixes.keys()
  TokenFinder {
    prefixes: keys.map(key => text_in(key).char_list()),
    prefix_search: KeySearch(keys),
  }
}

fn text_in(key: Key) -> Str { key.utf8() else panic("a key is UTF-8") }

// A designation's prefix ends at the first digit that follows a letter, so that of "3C 273" is
// "3c".
fn prefix_of(key: Key) -> Key? {
  var has_letter = false
  for (at, c) in unicode.char_indices(text_in(key)) {
    if has_letter and c.is_digit() { return copy key[..at] }
    if unicode.is_letter(c) { has_letter = true }
  }

  none
}

// Returns the tokens from left to right. `keyed` has to be made from `text`.
pub fn TokenFinder.find_all(self, text: [Char], keyed: KeyedText) -> List<Span> {
  claim every token in result { stands_alone(text, token) }

  known_starts = @known_prefix_starts(text, keyed)
  var tokens = List<Span>()
  for at, c in text {
    if not unicode.is_digit(c) { continue }
    if tokens.last() is some(previous) and at < previous.end { continue }
    prefix_end = run_start(text, at, each => is_gap(each))

    // A known prefix may also be punctuated, as in "Mel. 111" and "NGC #224".
    marks_start = run_start(text, prefix_end, each => each is '.' | '#' | '_' or is_gap(each))
    known_start = known_starts.get(prefix_end) else known_starts.get(marks_start)
    start = known_start else @unknown_prefix_start(text, prefix_end, at) else continue
    tokens.push(Span { start, end: number_end(text, at) })
  }

  tokens
}

// Maps each position at which known prefixes end to the start of the longest.
fn TokenFinder.known_prefix_starts(self, text: [Char], keyed: KeyedText) -> Map<Size, Size> {
  claim every end, start in result { start <= end and can_start_at(text, start) }

  var starts = Map<Size, Size>()
  for span in @prefix_search.find_all(keyed) {
    if not can_start_at(text, span.start) { continue }
    if starts.get(span.end) is some(earlier) and earlier < span.start { continue }
    starts[span.end] = span.start
  }

  starts
}

// Returns the start of the word that ends at `end`, if it's written the way that prefixes are, or
// could be a known one that was mistyped.
fn TokenFinder.unknown_prefix_start(self, text: [Char], end: Size, number_start: Size) -> Size? {
  claim if result is some(start) { start <= end and can_start_at(text, start) }

  start = run_start(text, end, c => unicode.is_letter(c) or is_accent(c))
  if start == end or not can_start_at(text, start) { return none }
  word = text[start..end]
  key = key_of(word)
  if ordinary_words.any(ordinary => ordinary.bytes == key) { return none }
  is_joined = end == number_start
  is_acronym = word is not ['A'] | ['I'] and word.all(c => unicode.is_upper(c) or is_accent(c))
  if is_joined or is_acronym { return start }
  typed = text_in(key).char_list()
  if @prefixes.any(prefix => is_typo_of(typed, prefix)) { start } else { none }
}

// A short prefix is one letter away from too many words, as SAO is from "saw", so there only a swap
// counts.
fn is_typo_of(word: [Char], prefix: [Char]) -> Bool {
  if prefix.size < 3 or (word.size - prefix.size).abs() > 1 { return false }
  var same = 0
  while same < min(word.size, prefix.size) and word[same] == prefix[same] { same += 1 }
  typed = word[same..]
  meant = prefix[same..]
  is_swap = typed.size >= 2
    and meant.size >= 2
    and typed[0] == meant[1]
    and typed[1] == meant[0]
    and typed[2..] == meant[2..]
  if prefix.size < 5 { return is_swap }
  is_extra = typed.size > 0 and typed[1..] == meant
  is_missing = meant.size > 0 and typed == meant[1..]
  is_wrong = typed.size > 0 and meant.size > 0 and typed[1..] == meant[1..]
  is_swap or is_extra or is_missing or is_wrong
}

// Returns the start of the run of characters that ends at `end` and passes the test.
fn run_start(text: [Char], end: Size, belongs: fn(Char) -> Bool) -> Size {
  var start = end
  while start > 0 and belongs(text[start - 1]) { start -= 1 }
  start
}

// A number takes in any letters after it, and further parts, as in "5194A" and "1919+21.5".
fn number_end(text: [Char], start: Size) -> Size {
  require start <= text.size
  claim start <= result <= text.size and can_end_at(text, result)

  var end = start
  while end < text.size and (is_in_word(text[end]) or joins_parts(text, end)) { end += 1 }
  end
}

fn joins_parts(text: [Char], at: Size) -> Bool {
  c = text[at]
  is_joiner = c is '+' | '.' or (is_gap(c) and not c.is_space())
  is_joiner and text.get(at + 1) is some(next) and next.is_digit()
}
