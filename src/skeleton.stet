// A key's skeleton, with the way back to the key. `skeleton_of` says what a skeleton is.
import ./designation { Key }
import ./padding { leading_zeros, skeleton_of }

// For each byte of the skeleton, `places` has its position in the key.
pub type Skeleton {
  pub readonly bytes: Key,
  pub readonly places: List<Size>,
  pub readonly key: ProofOnly<Key>,
}
  claim @bytes == skeleton_of(@key) and @places.size == @bytes.size
  claim every at in 0..=@key.size {
    every byte, place in @places { (place < at) == (byte < skeleton_of(@key[..at]).size) }
  }

pub fn Skeleton.new(key: [u8]) -> Skeleton {
  claim result.key == key

  var bytes = List<u8>(), places = List<Size>()
  bytes.reserve(key.size)
  places.reserve(key.size)
  for at, byte in key {
    invariant bytes == skeleton_of(key[..at]) and places.size == bytes.size

    if byte == '0' and bytes is not [.., '0'..='9'] { continue }
    bytes.push(byte)
    places.push(at)
  }

  Skeleton { bytes, places, key: proof_only(key) }
}

// Where the skeleton of a part of the key is in that of the whole.
pub proof fn Skeleton.locate(self, from: Size, to: Size) {
  require from < to <= @key.size and @key[from] != '0'

  spec start = skeleton_of(@key[..from]).size
  spec end = skeleton_of(@key[..to]).size
  claim start < end <= @bytes.size and @bytes[start..end] == skeleton_of(@key[from..to])
  claim @places[start] == from and @places[end - 1] < to
  claim end == @places.size or @places[end] >= to
  claim @places[end - 1] == to - 1 or @bytes[end - 1] != @key[to - 1]

  skeletons_join(@key[..from], @key[from..to])
  skeleton_grows(@key, to)
}

pub proof fn skeleton_skips_zeros(key: [u8]) {
  claim skeleton_of(key) == skeleton_of(key[leading_zeros(key)..])

  if key.size > 0 { skeleton_skips_zeros(key[..key.size - 1]) }
}

// Only zeros at the start of a text depend on what comes before it.
proof fn skeletons_join(before: [u8], after: [u8]) {
  require after.size > 0 and after[0] != '0'
  claim skeleton_of(after).size > 0
  claim skeleton_of(before + after) == skeleton_of(before) + skeleton_of(after)

  if after.size > 1 { skeletons_join(before, after[..after.size - 1]) }
}

proof fn skeleton_grows(key: [u8], at: Size) {
  require at <= key.size
  claim skeleton_of(key).starts_with(skeleton_of(key[..at]))

  if at < key.size { skeleton_grows(key[..key.size - 1], at) }
}
