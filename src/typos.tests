import ./plain
import ./short_texts { all_texts }

fn short_words() -> List<Text> { all_texts(["a", "b", "c"], 7) }

const prefixes: [Str] = ["ab", "abc", "aab", "abca", "abcab", "abbca", "aabcca", "abcabca"]

test "a typo is what the plain version calls one, for every short word of three letters" {
  prefix = prefixes[each(0..prefixes.size)]
  finder = TypoFinder([prefix])
  for word in short_words() {
    expect (word, finder.is_typo(word)) == (word, plain.is_one_typo(word, prefix))
  }
}

test "prefixes that share a half don't hide each other" {
  finder = TypoFinder(prefixes)
  for word in short_words() {
    expect (word, finder.is_typo(word))
      == (word, prefixes.any(prefix => plain.is_one_typo(word, prefix)))
  }
}
