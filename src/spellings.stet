// How the catalog spaces and capitalizes its designations. That never decides a link, but it tells
// a usual spelling from text that may spell a designation by chance, as "I'm 3 hours in" does.
import unicode
import ./designation { Key, is_gap, is_space, key_of }

// Most designations start with a capital and have no split, so only the others are kept.
pub type Spellings { splits: Map<Key, Set<Size>>, uncapitalized: Set<Key> }

pub fn Spellings.new() -> Spellings { Spellings { splits: Map(), uncapitalized: Set() } }

pub fn Spellings.add(edit self, spelling: [Char]) {
  splits = splits_in(spelling)
  if not splits.is_empty() {
    @splits.get_or_insert(key_of(spelling), Set()).extend(splits)
  }

  if spelling.first_where(c => not is_gap(c)) is some(first) and not unicode.is_upper(first) {
    @uncapitalized.add(key_of(spelling))
  }
}

// Whether a link has a split, or a lone small letter, that no spelling of its designation has.
pub fn Spellings.is_unusual(self, link: [Char]) -> Bool {
  if starts_with_lone_letter(link) and not @uncapitalized.has(key_of(link)) { return true }
  splits = splits_in(link)
  if splits.is_empty() { return false }
  usual = @splits.get(key_of(link)) else return true
  splits.any(split => not usual.has(split))
}

// A split is a run of gaps between two digits. Its position is the number of digits before it,
// which doesn't depend on how the rest of the designation is spelled.
fn splits_in(spelling: [Char]) -> List<Size> {
  var splits = List<Size>(), digits: Size = 0, follows_digit = false
  for at, c in spelling {
    if is_gap(c) { continue }
    is_digit = unicode.is_digit(c)
    if is_digit and follows_digit and is_gap(spelling[at - 1]) { splits.push(digits) }
    if is_digit { digits += 1 }
    follows_digit = is_digit
  }

  splits
}

// One small letter, then spaces, and then a digit.
fn starts_with_lone_letter(link: [Char]) -> Bool {
  link is ['a'..='z', second, ..]
    and is_space(second)
    and link[1..].first_where(c => not is_space(c)) is some(next)
    and unicode.is_digit(next)
}
