// How the catalog spaces and capitalizes its designations. That never decides a link, but the rules
// in doubts.stet compare a link with it.
import unicode
import ./catalog { ObjectId }
import ./designation { Key, add_to_key, is_any_digit, is_gap, key_of }
import ./padding { add_unpadded, unpadded }
import ./spans { run_end }

// An object's spellings are of one designation if their keys differ only in padding.
type Designation = (ObjectId, Key)

fn designation_of(spelling: [Char], object: ObjectId) -> Designation {
  (object, unpadded(key_of(spelling)))
}

// A split is a run of gaps between two digits. Its place doesn't depend on how the rest of the
// designation is spelled: `end` is where the second digit ends in the unpadded key. Padding zeros
// share that with the digit that they pad, so a split after one also counts how many of those
// digits are `left`. That tells "BD+00 16" from "BD+0 016".
pub data Split { end: Size, left: Size }

// The splits that any of a designation's spellings has, and those that all of them have.
pub data ListedSplits { in_any: Set<Split>, in_all: List<Split> }

// A link's splits, beside those of its designation.
pub data Spacing { written: Set<Split>, listed: read ListedSplits }

// Most designations start with a capital and have no split, so only the others are kept.
pub type Spellings {
  splits: Map<Designation, ListedSplits>,
  split_objects: Set<ObjectId>,  // so that a link to any other needs no key
  uncapitalized: Set<Designation>,
}

pub fn Spellings.new() -> Spellings {
  Spellings { splits: Map(), split_objects: Set(), uncapitalized: Set() }
}

// It has to be given all of an object's spellings at once.
pub fn Spellings.add(edit self, spellings: [List<Char>], object: ObjectId) {
  for spelling in spellings {
    if spelling.first_where(c => not is_gap(c)) is some(first) and not unicode.is_upper(first) {
      @uncapitalized.add(designation_of(spelling, object))
    }
  }

  if not spellings.any(spelling => has_split(spelling)) { return }
  @split_objects.add(object)
  for designation, listed in spellings.group_by(spelling => designation_of(spelling, object)) {
    var in_any = splits_in(listed[0]), in_all = in_any.keys()
    for spelling in listed[1..] {
      splits = splits_in(spelling)
      in_any.add_all(splits)
      in_all.retain(split => splits.has(split))
    }

    if not in_any.is_empty() { @splits.put(designation, ListedSplits { in_any, in_all }) }
  }
}

// Returns none if no spelling of the link's designation has a split.
pub fn Spellings.spacing_of(self, link: [Char], object: ObjectId) -> Spacing? {
  if not @split_objects.has(object) { return none }
  listed = try @splits.get(designation_of(link, object))
  Spacing { written: splits_in(link), listed }
}

// Whether every spelling of a link's designation starts with a capital.
pub fn Spellings.is_always_capitalized(self, link: [Char], object: ObjectId) -> Bool {
  not @uncapitalized.has(designation_of(link, object))
}

fn splits_in(spelling: [Char]) -> Set<Split> {
  var splits = Set<Split>()
  if not has_split(spelling) { return splits }

  // Each group is a digit, after any zeros that pad it.
  for group in digits_in(spelling).chunks_by(digit => digit.end) {
    for at, digit in group {
      if digit.follows_split {
        splits.add(Split { end: digit.end, left: if at == 0 { 0 } else { group.size - at } })
      }
    }
  }

  splits
}

// `end` is where it ends in the unpadded key, as in a Split.
data Digit { end: Size, follows_split: Bool }

fn digits_in(spelling: [Char]) -> List<Digit> {
  var digits = List<Digit>(), key = List<u8>(), follows_digit = false
  for at, c in spelling {
    if is_gap(c) { continue }

    // A split can be between the digits of any script, but only 0 to 9 can be padded.
    if c is '0'..='9' { add_unpadded(edit key, u8(Int(c))) } else { add_to_key(edit key, c) }
    if is_any_digit(c) {
      follows_split = follows_digit and is_gap(spelling[at - 1])
      digits.push(Digit { end: key.size, follows_split })
    }

    follows_digit = is_any_digit(c)
  }

  digits
}

// A quick test, which spares most spellings the work of making a key.
pub fn has_split(spelling: [Char]) -> Bool {
  for at in 1..spelling.size - 1 {
    if not is_any_digit(spelling[at - 1]) or not is_gap(spelling[at]) { continue }
    gaps_end = run_end(spelling, at + 1, c => is_gap(c))
    if spelling.get(gaps_end) is some(next) and is_any_digit(next) { return true }
  }

  false
}
