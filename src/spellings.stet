// How the catalog spaces and capitalizes its designations. That never decides a link, but it tells
// a usual spelling from text that may spell a designation by chance, as "I'm 3 hours in" does.
import unicode
import ./catalog { ObjectId }
import ./designation { Key, add_to_key, is_gap, is_space, key_of }
import ./padding { add_unpadded, unpadded }

// An object's spellings are of one designation if their keys differ only in padding.
type Designation = (ObjectId, Key)

fn designation_of(spelling: [Char], object: ObjectId) -> Designation {
  (object, unpadded(key_of(spelling)))
}

// Most designations start with a capital and have no split, so only the others are kept.
pub type Spellings { splits: Map<Designation, Set<Size>>, uncapitalized: Set<Designation> }

pub fn Spellings.new() -> Spellings { Spellings { splits: Map(), uncapitalized: Set() } }

pub fn Spellings.add(edit self, spelling: [Char], object: ObjectId) {
  splits = splits_in(spelling)
  if not splits.is_empty() {
    @splits.get_or_insert(designation_of(spelling, object), Set()).extend(splits)
  }

  if spelling.first_where(c => not is_gap(c)) is some(first) and not unicode.is_upper(first) {
    @uncapitalized.add(designation_of(spelling, object))
  }
}

// Whether a link has a split, or a lone small letter, that no spelling of its designation has.
pub fn Spellings.is_unusual(self, link: [Char], object: ObjectId) -> Bool {
  if starts_with_lone_letter(link) and not @uncapitalized.has(designation_of(link, object)) {
    return true
  }

  splits = splits_in(link)
  if splits.is_empty() { return false }
  usual = @splits.get(designation_of(link, object)) else return true
  splits.any(split => not usual.has(split))
}

// A split is a run of gaps between two digits. Its position is where the second one ends in the
// unpadded key, which doesn't depend on how the rest of the designation is spelled.
fn splits_in(spelling: [Char]) -> List<Size> {
  if not has_gap_after_digit(spelling) { return [] }
  var splits = List<Size>(), key = List<u8>(), follows_digit = false
  for at, c in spelling {
    if is_gap(c) { continue }
    is_digit = unicode.is_digit(c)
    if c.is_digit() { add_unpadded(edit key, u8(Int(c))) } else { add_to_key(edit key, c) }
    if is_digit and follows_digit and is_gap(spelling[at - 1]) { splits.push(key.size) }
    follows_digit = is_digit
  }

  splits
}

// A quick test, which spares most spellings the work of making a key.
fn has_gap_after_digit(spelling: [Char]) -> Bool {
  for at in 1..spelling.size {
    if unicode.is_digit(spelling[at - 1]) and is_gap(spelling[at]) { return true }
  }

  false
}

// One small letter, then spaces, and then a digit.
fn starts_with_lone_letter(link: [Char]) -> Bool {
  link is ['a'..='z', second, ..]
    and is_space(second)
    and link[1..].first_where(c => not is_space(c)) is some(next)
    and unicode.is_digit(next)
}
