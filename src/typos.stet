// Tells whether a word could be a known prefix that was mistyped.
import unicode

const shortest_prefix = 3  // Any word would be a slip away from a shorter one.

// A slip leaves one of a prefix's halves as it was, so a word is only compared with the prefixes
// that share a half with it. `by_half` has their positions.
pub type TypoFinder { prefixes: List<List<Char>>, by_half: Map<List<Char>, List<Size>> }

// The prefixes, and the words to look up, have to be folded as keys are.
pub fn TypoFinder.new(known: [Str]) -> TypoFinder {
  prefixes = known.map(prefix => without_accents(prefix))
  var by_half = Map<List<Char>, List<Size>>()
  for at, prefix in prefixes {
    if prefix.size < shortest_prefix { continue }
    for half in halves(prefix, prefix.size) { by_half.get_or_insert(half, []).push(at) }
  }

  TypoFinder { prefixes, by_half }
}

pub fn TypoFinder.is_typo(self, word: Str) -> Bool {
  typed = without_accents(word)
  for size in max(typed.size - 1, shortest_prefix)..=typed.size + 1 {
    for half in halves(typed, size) {
      candidates = @by_half.get(half) else continue
      if candidates.any(at => is_typo_of(typed, @prefixes[at])) { return true }
    }
  }

  false
}

// The start and the end of a word, as long as the halves of a prefix of this size. A letter is left
// between those, so that a swap can't change both.
fn halves(word: [Char], size: Int) -> [[Char]; 2] {
  [word[..size / 2], word[word.size - (size - 1) / 2..]]
}

// A vowel sign belongs to one script, and stays, since it takes the place of a letter.
fn without_accents(word: Str) -> List<Char> {
  word.chars.filter(c => Int(c) < 128 or unicode.script(c) is not :inherited)
}

// A short prefix is one letter away from too many words, as SAO is from "saw", so there only a swap
// counts.
fn is_typo_of(word: [Char], prefix: [Char]) -> Bool {
  if prefix.size < shortest_prefix or (word.size - prefix.size).abs() > 1 { return false }
  if word == prefix { return true }  // Only their accents differed.
  var same = 0
  while same < min(word.size, prefix.size) and word[same] == prefix[same] { same += 1 }
  typed = word[same..]
  meant = prefix[same..]
  is_swap = typed.size >= 2
    and meant.size >= 2
    and typed[0] == meant[1]
    and typed[1] == meant[0]
    and typed[2..] == meant[2..]
  if prefix.size < 5 { return is_swap }
  is_extra = typed.size > 0 and typed[1..] == meant
  is_missing = meant.size > 0 and typed == meant[1..]
  is_wrong = typed.size > 0 and meant.size > 0 and typed[1..] == meant[1..]
  is_swap or is_extra or is_missing or is_wrong
}
