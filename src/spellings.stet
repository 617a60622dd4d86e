// How the catalog spaces and capitalizes its designations. That never decides a link, but it tells
// a usual spelling from text that may spell a designation by chance, as "I'm 3 hours in" does.
import unicode
import ./catalog { ObjectId }
import ./designation { Key, add_to_key, is_any_digit, is_gap, is_space_or_invisible, key_of }
import ./padding { add_unpadded, unpadded }

// An object's spellings are of one designation if their keys differ only in padding.
type Designation = (ObjectId, Key)

fn designation_of(spelling: [Char], object: ObjectId) -> Designation {
  (object, unpadded(key_of(spelling)))
}

// A split is a run of gaps between two digits. Its place doesn't depend on how the rest of the
// designation is spelled: `end` is where the second digit ends in the unpadded key. Padding zeros
// share that with the digit that they pad, so a split after one also counts how many of those
// digits are `left`. That tells "BD+00 16" from "BD+0 016".
data Split { end: Size, left: Size }

// The splits that a designation's spellings have, and whether each is in all of them.
type ListedSplits = Map<Split, Bool>

// Most designations start with a capital and have no split, so only the others are kept.
pub type Spellings {
  splits: Map<Designation, ListedSplits>,
  split_objects: Set<ObjectId>,  // so that a link to any other needs no key
  uncapitalized: Set<Designation>,
}

pub fn Spellings.new() -> Spellings {
  Spellings { splits: Map(), split_objects: Set(), uncapitalized: Set() }
}

// It has to be given all of an object's spellings at once.
pub fn Spellings.add(edit self, spellings: [List<Char>], object: ObjectId) {
  for spelling in spellings {
    if spelling.first_where(c => not is_gap(c)) is some(first) and not unicode.is_upper(first) {
      @uncapitalized.add(designation_of(spelling, object))
    }
  }

  if not spellings.any(spelling => has_split(spelling)) { return }
  @split_objects.add(object)
  for designation, listed in spellings.group_by(spelling => designation_of(spelling, object)) {
    var counts = Map<Split, Int>()
    for split in listed.flat_map(spelling => splits_in(spelling)) { counts.increment(split) }
    for split, count in counts {
      @splits.get_or_insert(designation, Map()).put(split, count == listed.size)
    }
  }
}

// Whether a link has two digits together that every spelling of its designation splits.
pub fn Spellings.lacks_split(self, link: [Char], object: ObjectId) -> Bool {
  @listed_splits(link, object) is some(listed) and lacks_any(splits_in(link), listed)
}

// Whether a link lacks a split, or has a split or a lone small letter that no spelling of its
// designation has.
pub fn Spellings.is_unusual(self, link: [Char], object: ObjectId) -> Bool {
  claim if @lacks_split(link, object) { result }

  if starts_with_lone_letter(link) and not @uncapitalized.has(designation_of(link, object)) {
    return true
  }

  splits = splits_in(link)
  listed = @listed_splits(link, object) else return not splits.is_empty()
  splits.any(split => not listed.has(split)) or lacks_any(splits, listed)
}

fn Spellings.listed_splits(self, link: [Char], object: ObjectId) -> read ListedSplits? {
  if not @split_objects.has(object) { return none }
  @splits.get(designation_of(link, object))
}

fn lacks_any(splits: [Split], listed: ListedSplits) -> Bool {
  splits.count(split => listed.get(split) == true) < listed.count((_, is_in_all) => is_in_all)
}

// No two of them are equal.
fn splits_in(spelling: [Char]) -> List<Split> {
  if not has_split(spelling) { return [] }
  var digits = List<(Size, Bool)>(), key = List<u8>(), follows_digit = false
  for at, c in spelling {
    if is_gap(c) { continue }

    // A split can be between the digits of any script, but only 0 to 9 can be padded.
    if c is '0'..='9' { add_unpadded(edit key, u8(Int(c))) } else { add_to_key(edit key, c) }
    if is_any_digit(c) {
      digits.push((key.size, follows_digit and is_gap(spelling[at - 1])))
    }

    follows_digit = is_any_digit(c)
  }

  var splits = List<Split>()
  for padded in digits.chunks_by(((end, _)) => end) {
    for at, (end, follows_split) in padded {
      if follows_split {
        splits.push(Split { end, left: if at == 0 { 0 } else { padded.size - at } })
      }
    }
  }

  splits
}

// A quick test, which spares most spellings the work of making a key.
fn has_split(spelling: [Char]) -> Bool {
  for at in 1..spelling.size {
    if not is_any_digit(spelling[at - 1]) or not is_gap(spelling[at]) { continue }
    if spelling[at..].first_where(c => not is_gap(c)) is some(next) and is_any_digit(next) {
      return true
    }
  }

  false
}

// One small letter, then spaces, and then a digit.
fn starts_with_lone_letter(link: [Char]) -> Bool {
  link is ['a'..='z', second, ..]
    and is_space_or_invisible(second)
    and link[1..].first_where(c => not is_space_or_invisible(c)) is some(next)
    and is_any_digit(next)
}
