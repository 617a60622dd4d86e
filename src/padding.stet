// The zeros that pad a number, as in "NGC 0891". They're found in a key, where spaces and hyphens
// are already gone, since otherwise "NGC 2 024" would name another object than "NGC 2024" does.
import ./designation { Key, is_gap }

spec fn ends_in_digit(key: [u8]) -> Bool { key.size > 0 and '0' <= key[key.size - 1] <= '9' }

// A number that came next would be a new one, and neither the key's start nor decimals.
spec fn can_pad_after(key: [u8]) -> Bool {
  key.size > 0
    and not ends_in_digit(key)
    and not (key[key.size - 1] == '.' and ends_in_digit(key[..key.size - 1]))
}

spec fn has_spare_zero(key: [u8]) -> Bool {
  key.size > 0 and key[key.size - 1] == '0' and can_pad_after(key[..key.size - 1])
}

pub spec fn plain_unpadded(key: [u8]) -> [u8] {
  claim result.size <= key.size and result.last() == key.last()

  last = key.last() else return []
  before = plain_unpadded(key[..key.size - 1])
  if ends_in_digit(key) and has_spare_zero(before) {
    before[..before.size - 1] + [last]
  } else {
    before + [last]
  }
}

// Whether the key's last number is a lone zero, which would be padding if a digit came next. It
// wouldn't be at the start of the key, or after a digit and a point.
fn ends_in_spare_zero(key: [u8]) -> Bool {
  claim result == has_spare_zero(key)

  key is [.., _, '0'] and key is not [.., '0'..='9', '0'] | [.., '0'..='9', '.', '0']
}

// Adds a byte to a key that has no padding, and keeps it so.
pub fn add_unpadded(edit key: Key, byte: u8) {
  if byte.is_digit() and ends_in_spare_zero(key) {
    key[key.size - 1] = byte
  } else {
    key.push(byte)
  }
}

pub fn unpadded(key: [u8]) -> Key {
  claim result == plain_unpadded(key)

  var short = List<u8>()
  short.reserve(key.size)
  for byte in key { add_unpadded(edit short, byte) }

  short
}

type Run = zeros | gaps_after_zeros | other_number | other

// Whether a number that's all zeros has gaps and then another number after it, as in "BD+00 16".
// Its key can't tell those zeros from padding, and without them it would be that of "BD+16".
pub fn needs_exact_zeros(spelling: [Char]) -> Bool {
  var run = Run.other
  for c in spelling {
    run = match (run, c) {
      (:gaps_after_zeros, '0'..='9') => return true
      (:zeros | :other, '0') => :zeros
      (_, '0'..='9') => :other_number
      (:zeros | :gaps_after_zeros, _) if is_gap(c) => :gaps_after_zeros
      else => :other
    }
  }

  false
}

// A zero can be put at the start of a number, or taken from there, unless that's the start of the
// key or comes after a digit and a point.
pub proof fn padding_never_matters(before: [u8], digit: u8, rest: [u8]) {
  require can_pad_after(before) and '0' <= digit <= '9'
  claim plain_unpadded(before + ['0', digit] + rest) == plain_unpadded(before + [digit] + rest)

  if rest.size > 0 { padding_never_matters(before, digit, rest[..rest.size - 1]) }
}

// A key's skeleton lacks all the zeros that start its numbers, whether or not they're padding. So
// that of "koi0701.03" is "koi701.3", that of "0957+0561" is "957+561", and that of "field00" is
// "field". Keys that differ only in padding have one skeleton, but so do some others.
pub spec fn skeleton_of(key: [u8]) -> [u8] {
  claim result.size <= key.size
  claim ends_in_digit(key) or result.last() == key.last()

  last = key.last() else return []
  before = skeleton_of(key[..key.size - 1])
  if last == '0' and not ends_in_digit(before) { before } else { before + [last] }
}

// How many zeros the key begins with. Those are never padding.
pub spec fn leading_zeros(key: [u8]) -> Int {
  claim 0 <= result <= key.size and every at in 0..result { key[at] == '0' }
  claim result == key.size or key[result] != '0'

  last = key.last() else return 0
  before = leading_zeros(key[..key.size - 1])
  if before == key.size - 1 and last == '0' { key.size } else { before }
}

// Nothing is left out but zeros that start a number, and never those that begin the key.
pub proof fn only_padding_is_ignored(key: [u8]) {
  claim skeleton_of(plain_unpadded(key)) == skeleton_of(key)
  claim leading_zeros(plain_unpadded(key)) == leading_zeros(key)

  if key.size > 0 { only_padding_is_ignored(key[..key.size - 1]) }
}

pub proof fn unpadding_is_final(key: [u8]) {
  claim plain_unpadded(plain_unpadded(key)) == plain_unpadded(key)

  if key.size > 0 { unpadding_is_final(key[..key.size - 1]) }
}

// Whether any number starts with a zero. If none does, the key has no padding, and is its own
// skeleton.
pub fn has_opening_zero(key: [u8]) -> Bool {
  claim result or (plain_unpadded(key) == key and skeleton_of(key) == key)
  claim result or leading_zeros(key) == 0

  for at, byte in key {
    if byte == '0' and (at == 0 or not key[at - 1].is_digit()) { return true }
  }

  false
}
