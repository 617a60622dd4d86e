// What makes two spellings the same designation, and where in a text one may begin and end.
import unicode
import ./spans { Span }

// A designation without its spaces, hyphens and letter case, in UTF-8. Spellings with the same key
// name the same object.
pub type Key = List<u8>

// Composes accents, so that "ö" is one letter however it was typed.
pub fn characters(text: Str) -> List<Char> { unicode.nfc(text).char_list() }

// A digit of any script, or a subscript as in "2004 MN₄". A superscript may mark a footnote, so it
// isn't one. `c.is_digit()` accepts only 0 to 9, which are the digits of dates, lists and padding.
pub fn is_any_digit(c: Char) -> Bool { unicode.is_digit(c) or c is '₀'..='₉' }

pub fn is_alphanumeric(c: Char) -> Bool {
  claim if Int(c) < 128 { result == (c is 'a'..='z' | 'A'..='Z' | '0'..='9') }

  unicode.is_letter(c) or is_any_digit(c)
}

// An accent or a vowel sign belongs to the letter before it, even where the two can't be composed.
pub fn is_accent(c: Char) -> Bool {
  Int(c) >= 128 and unicode.category(c) is :nonspacing_mark | :spacing_mark and not is_gap(c)
}

pub fn is_in_word(c: Char) -> Bool {
  claim if unicode.is_letter(c) or unicode.is_digit(c) or c is '₀'..='₉' { result }
  claim if Int(c) < 128 { result == (c is 'a'..='z' | 'A'..='Z' | '0'..='9') }

  is_alphanumeric(c) or is_accent(c)
}

// A gap is a space or a hyphen, including those that a word processor puts in their place. A tab
// or a line break isn't one, since it separates columns or lines.
pub fn is_gap(c: Char) -> Bool {
  if Int(c) < 128 { return c is ' ' | '-' }
  (is_blank(c) and c is not '\u{85}' | '\u{2028}' | '\u{2029}') or is_hyphen(c)
}

// Any gap but a hyphen. Unlike `c.is_space()`, it refuses a tab and a line break.
pub fn is_space_or_invisible(c: Char) -> Bool { is_gap(c) and not is_hyphen(c) }

// Any gap that leaves no white space, so that what's on its two sides looks like one word.
pub fn is_hyphen_or_invisible(c: Char) -> Bool { is_gap(c) and not c.is_space() }

// White space, or something invisible such as a byte-order mark.
pub fn is_blank(c: Char) -> Bool { c.is_space() or unicode.is_default_ignorable(c) }

// Em dashes separate clauses, and wave dashes the ends of a range.
const long_dashes: [Char] = ['—', '―', '⸺', '⸻', '︱', '﹘', '〜', '〰']

pub fn is_hyphen(c: Char) -> Bool {
  if Int(c) < 128 { return c == '-' }
  c == '\u{2212}' or (unicode.category(c) is :dash_punctuation and not long_dashes.has(c))
}

// Accents are split off, since a letter such as ΰ is one character and its capital is two.
fn folded(c: Char) -> Key {
  if c == '’' { ['\''] } else { unicode.nfd(unicode.fold_full("{c}")).into_bytes() }
}

pub spec fn key_part(c: Char) -> [u8] {
  if is_gap(c) { [] } else if Int(c) < 128 { [u8(Int(c)).lower_ascii()] } else { folded(c) }
}

pub spec fn plain_key(spelling: [Char]) -> [u8] { spelling.flat_map(c => key_part(c)) }

// The span's first and last characters are part of its key, so neither is a gap.
pub spec fn is_trimmed(text: [Char], span: Span) -> Bool {
  span.start < span.end <= text.size
    and key_part(text[span.start]).size > 0
    and key_part(text[span.end - 1]).size > 0
}

// Adds what this character contributes to a key.
pub fn add_to_key(edit key: Key, c: Char) {
  claim key == old key + key_part(c)

  if is_gap(c) { return }
  if Int(c) < 128 { key.push(u8(Int(c)).lower_ascii()) } else { key.extend(folded(c)) }
}

pub fn key_of(spelling: [Char]) -> Key {
  claim result == plain_key(spelling)

  var key = List<u8>()
  for c in spelling { add_to_key(edit key, c) }

  key
}

pub fn key_of_text(spelling: Str) -> Key { key_of(characters(spelling)) }

// A space or a hyphen can be put anywhere in a spelling, or taken out, without changing its key.
pub proof fn gaps_never_matter(plain: [Char], spaced: [Char], at: Size, gap: Char) {
  require gap is ' ' | '-'
  require at <= plain.size and spaced == plain[..at] + [gap] + plain[at..]
  claim key_of(spaced) == key_of(plain)
}

// Any of the letters A to Z can change case without changing the key.
pub proof fn case_never_matters(a: [Char], b: [Char]) {
  require a.size == b.size
  require every i in 0..a.size { a[i].lower_ascii() == b[i].lower_ascii() }
  claim key_of(a) == key_of(b)
}

pub fn can_start_at(text: [Char], at: Size) -> Bool { at == 0 or not is_in_word(text[at - 1]) }

pub fn can_end_at(text: [Char], at: Size) -> Bool { at == text.size or not is_in_word(text[at]) }

pub spec fn stands_alone(text: [Char], span: Span) -> Bool {
  span.end <= text.size
    and (span.start == 0 or not is_in_word(text[span.start - 1]))
    and (span.end == text.size or not is_in_word(text[span.end]))
}
