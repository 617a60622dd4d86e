// The zeros that pad a number, as in "NGC 0891". They're found in a key, where spaces and hyphens
// are already gone, since otherwise "NGC 2 024" would name another object than "NGC 2024" does.
import ./designation { Key }

// Whether the key's last number is a lone zero, which would be padding if a digit came next. It
// wouldn't be at the start of the key, or after a digit and a point.
fn ends_in_spare_zero(key: [u8]) -> Bool {
  key is [.., _, '0'] and key is not [.., '0'..='9', '0'] | [.., '0'..='9', '.', '0']
}

// Adds a byte to a key that has no padding, and keeps it so.
pub fn add_unpadded(edit key: Key, byte: u8) {
  if byte.is_digit() and ends_in_spare_zero(key) {
    key[key.size - 1] = byte
  } else {
    key.push(byte)
  }
}

pub fn unpadded(key: [u8]) -> Key {
  var short = List<u8>()
  short.reserve(key.size)
  for byte in key { add_unpadded(edit short, byte) }
  short
}

// Whether any number starts with a zero. If none does, the key has no padding, and is its own
// skeleton.
pub fn has_opening_zero(key: [u8]) -> Bool {
  for at, byte in key {
    if byte == '0' and (at == 0 or not key[at - 1].is_digit()) { return true }
  }

  false
}

// A key without the zeros that start its numbers, whether or not they're padding. Which of them are
// padding depends on where a designation starts and ends, so this is what a search can look for.
// For each of its bytes, `places` has the position in the key.
pub type Skeleton { pub readonly bytes: Key, pub readonly places: List<Size> }

pub fn Skeleton.new(key: [u8]) -> Skeleton {
  var bytes = List<u8>(), places = List<Size>()
  bytes.reserve(key.size)
  places.reserve(key.size)
  for at, byte in key {
    if byte == '0' and bytes is not [.., '0'..='9'] { continue }
    bytes.push(byte)
    places.push(at)
  }

  Skeleton { bytes, places }
}
