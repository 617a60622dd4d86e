// Finds the tokens that look like designations: a prefix and then a number, as in "NGC 9999".
import unicode
import ./designation {
  Key, can_end_at, can_start_at, is_accent, is_any_digit, is_gap, is_hyphen_or_invisible,
  is_in_word, is_space_or_invisible, is_trimmed, key_of, plain_key, stands_alone,
}
import ./key_search { KeySearch }
import ./keyed_text { KeyedText }
import ./spans { Span, run_start }
import ./typos { TypoFinder }

// These are recognized even if the keeper's catalog has nothing from them.
const common_prefixes: [Str] = [
  "m", "messier", "ngc", "ic", "ugc", "pgc", "eso", "mcg", "hcg", "hickson", "arp", "abell",
  "caldwell", "herschel", "barnard", "ldn", "lbn", "vdb", "sh", "sharpless", "pk", "collinder",
  "cr", "melotte", "mel", "trumpler", "tr", "berkeley", "stock", "palomar", "terzan", "markarian",
  "mrk", "hd", "hr", "hip", "sao", "tyc", "bd", "gj", "gliese", "struve", "stf", "sn", "c/",
  "3c", "4c", "psrb", "psrj", "2massj", "sdssj", "gaiadr",
]

// Logs often have these before a number that's a setting or a time, as in "ISO 800" and "x200".
const ordinary_words: [Str] = [
  "iso", "sqm", "nelm", "fov", "fwhm", "mag", "alt", "az", "ra", "dec", "pa", "ut", "utc", "gmt",
  "jd", "mjd", "stack", "f", "x",
]

pub type TokenFinder { typos: TypoFinder, pub readonly prefix_search: KeySearch }

pub fn TokenFinder.new(catalog_keys: [Key]) -> TokenFinder {
  // It knows the common prefixes, and that of each designation in the catalog.
  claim if succeeds {
    every prefix in common_prefixes { result.prefix_search.keys.has(prefix.bytes) }
  }

  claim if succeeds {
    every key in catalog_keys {
      if prefix_of(key) is some(prefix) { result.prefix_search.keys.has(prefix) }
    }
  }

  var prefixes = Set<Key>()
  for done, prefix in common_prefixes {
    invariant every i in 0..done { prefixes.has(common_prefixes[i].bytes) }

    prefixes.add(copy prefix.bytes)
  }

  for done, key in catalog_keys {
    invariant every prefix in common_prefixes { prefixes.has(prefix.bytes) }
    invariant every each in catalog_keys[..done] {
      if prefix_of(each) is some(prefix) { prefixes.has(prefix) }
    }

    if prefix_of(key) is some(prefix) { prefixes.add(prefix) }
  }

  keys = prefixes.keys()
  TokenFinder { typos: TypoFinder(keys.map(key => text_in(key))), prefix_search: KeySearch(keys) }
}

fn text_in(key: Key) -> Str { key.utf8() else panic("a key is UTF-8") }

// Marks can come between a prefix and its number, as in "Mel. 111", "NGC: 224" and "MCG+07-02-016".
fn is_mark(c: Char) -> Bool { c is '.' | ':' | '#' | '_' | '+' }

// A designation's prefix is what comes before the first digit that follows a letter, without any
// marks at its end. So that of "3C 273" is "3c", and that of "Pal. 5" is "pal".
fn prefix_of(key: Key) -> Key? {
  var has_letter = false, end: Size = 0
  for (at, c) in unicode.char_indices(text_in(key)) {
    if has_letter and is_any_digit(c) { return copy key[..end] }
    if unicode.is_letter(c) { has_letter = true }
    if not is_mark(c) { end = at + c.utf8_size() }
  }

  none
}

// A known prefix, however it's spelled, and then gaps or marks up to the digit at `number`.
pub spec fn TokenFinder.is_known_prefix(self, text: [Char], prefix: Span, number: Size) -> Bool {
  prefix.end <= number < text.size
    and is_trimmed(text, prefix)
    and (prefix.start == 0 or not is_in_word(text[prefix.start - 1]))
    and @prefix_search.keys.has(plain_key(prefix.slice_of(text)))
    and text[prefix.end - 1] is not '.' | ':' | '#' | '_' | '+'
    and every i in prefix.end..number { is_gap(text[i]) or text[i] is '.' | ':' | '#' | '_' | '+' }
}

// A whole word that isn't an ordinary one, and either touches the digit at `number`, or is in
// capitals with only gaps between.
pub spec fn is_odd_word(text: [Char], word: Span, number: Size) -> Bool {
  word.start < word.end <= number < text.size
    and (word.start == 0 or not is_in_word(text[word.start - 1]))
    and (every i in word.start..word.end { unicode.is_letter(text[i]) and not is_gap(text[i]) })
    and (every i in word.end..number { is_gap(text[i]) })
    and (every ordinary in ordinary_words { ordinary.bytes != plain_key(word.slice_of(text)) })
    and (word.end == number
      or ((word.end - word.start > 1 or text[word.start] is not 'A' | 'I')
        and every i in word.start..word.end { unicode.is_upper(text[i]) }))
}

// Returns the tokens from left to right. `keyed` has to be made from `text`.
pub fn TokenFinder.find_all(self, text: [Char], keyed: KeyedText) -> List<Span> {
  proved require keyed.chars == text
  claim every token in result { stands_alone(text, token) }

  // Each number that follows a prefix is inside a token.
  claim if @prefix_search.misses_nothing_in(keyed) {
    every number, c in text {
      every prefix: Span {
        if is_any_digit(c)
            and (@is_known_prefix(text, prefix, number) or is_odd_word(text, prefix, number)) {
          any token in result { token.start < number < token.end }
        }
      }
    }
  }

  known_starts = @known_prefix_starts(text, keyed)
  var tokens = List<Span>()
  for at, c in text {
    invariant every token in tokens { stands_alone(text, token) and token.start < at }
    invariant every number in 0..at {
      if is_any_digit(text[number]) and @prefix_start(text, known_starts, number) is not none {
        any token in tokens { token.start < number < token.end }
      }
    }

    if not is_any_digit(c) { continue }
    if tokens.last() is some(previous) and at < previous.end { continue }
    start = @prefix_start(text, known_starts, at) else continue
    tokens.push(Span { start, end: number_end(text, at) })
  }

  tokens
}

// Returns the start of the prefix that comes before the digit at `number`.
fn TokenFinder.prefix_start(
  self,
  text: [Char],
  known_starts: Map<Size, Size>,
  number: Size,
) -> Size? {
  require number < text.size
  proved require every end, start in known_starts {
    start < end and start <= text.size and can_start_at(text, start)
  }

  claim if result is some(start) { start < number and can_start_at(text, start) }
  claim every prefix: Span {
    if @is_known_prefix(text, prefix, number) and known_starts.has(prefix.end) {
      result is not none
    }
  }

  claim every word: Span {
    if is_odd_word(text, word, number) { result is not none }
  }

  end = run_start(text, number, each => is_gap(each) or is_mark(each))
  known_starts.get(end) else @unknown_prefix_start(text, end, number)
}

// Maps each position at which known prefixes end to the start of the longest.
fn TokenFinder.known_prefix_starts(self, text: [Char], keyed: KeyedText) -> Map<Size, Size> {
  proved require keyed.chars == text
  claim every end, start in result {
    start < end and start <= text.size and can_start_at(text, start)
  }

  claim if @prefix_search.misses_nothing_in(keyed) {
    every span: Span {
      if is_trimmed(text, span)
          and can_start_at(text, span.start)
          and @prefix_search.keys.has(plain_key(span.slice_of(text))) {
        result.has(span.end)
      }
    }
  }

  var starts = Map<Size, Size>()
  found = @prefix_search.find_all(keyed)
  for done, span in found {
    invariant every each in found[..done] {
      if each.start == 0 or not is_in_word(text[each.start - 1]) { starts.has(each.end) }
    }

    if not can_start_at(text, span.start) { continue }
    if starts.get(span.end) is some(earlier) and earlier < span.start { continue }
    starts[span.end] = span.start
  }

  starts
}

// Returns the start of the word that ends at `end`, if it's written the way that prefixes are, or
// could be a known one that was mistyped.
fn TokenFinder.unknown_prefix_start(self, text: [Char], end: Size, number_start: Size) -> Size? {
  claim if result is some(start) { start < end and can_start_at(text, start) }
  claim every word: Span {
    if word.end == end and is_odd_word(text, word, number_start) { result is not none }
  }

  start = run_start(text, end, c => unicode.is_letter(c) or is_accent(c))
  if start == end or not can_start_at(text, start) { return none }
  word = text[start..end]
  key = key_of(word)
  if ordinary_words.any(ordinary => ordinary.bytes == key) { return none }
  is_joined = end == number_start
  is_acronym = word is not ['A'] | ['I'] and word.all(c => unicode.is_upper(c) or is_accent(c))
  is_spaced = text[end..number_start].all(c => is_gap(c))
  if is_joined or (is_acronym and is_spaced) { return start }
  if @typos.is_typo(text_in(key)) { start } else { none }
}

// A shorter number after a token is likelier to be a time or a count, as in "M32 2130 UT".
const fewest_id_digits = 5

// The number that comes after a token and spaces, if it's long enough to be an id, as in
// "Gaia DR3 123456789".
pub fn id_after(text: [Char], token: Span) -> Span? {
  claim if result is some(id) { token.end <= id.start < id.end <= text.size }

  start = token.end + try text[token.end..].find_where(c => not is_space_or_invisible(c))
  digits = try text.slice(start, start + fewest_id_digits)
  if not digits.all(c => is_any_digit(c)) { return none }
  Span { start, end: number_end(text, start) }
}

// A number takes in any letters after it, and further parts, as in "5194A" and "1919+21.5".
fn number_end(text: [Char], start: Size) -> Size {
  require start <= text.size
  claim start <= result <= text.size and can_end_at(text, result)
  claim if start < text.size and is_any_digit(text[start]) { start < result }

  var end = start
  while end < text.size and (is_in_word(text[end]) or joins_parts(text, end)) { end += 1 }
  end
}

fn joins_parts(text: [Char], at: Size) -> Bool {
  c = text[at]
  is_joiner = c is '+' | '.' or is_hyphen_or_invisible(c)
  is_joiner and text.get(at + 1) is some(next) and is_any_digit(next)
}
