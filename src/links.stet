// Links the text of one entry to the objects that it mentions.
import ./catalog { Catalog, ObjectId }
import ./designation { Key, can_end_at, can_start_at, is_any_digit, is_trimmed, stands_alone }
import ./doubts { Doubt, doubts_about, is_doubted, joins_digits, spacing_of }
import ./keyed_text { KeyedText }
import ./padded_search { PaddedSearch }
import ./spans { Span }
import ./tokens { TokenFinder, id_after, is_odd_word }

pub type Linker { pub readonly catalog: Catalog, designations: PaddedSearch, tokens: TokenFinder }
  claim every key: Key {
    if @catalog.owner(key) is not none { @designations.keys.has(key) }
  }

pub fn Linker.new(take catalog: Catalog) -> Linker {
  claim if succeeds {
    identical(result.catalog, catalog) and identical(result.tokens, TokenFinder(catalog.keys()))
  }

  keys = catalog.keys()
  tokens = TokenFinder(keys)
  Linker { catalog, designations: PaddedSearch(keys), tokens }
}

pub data Mention { span: Span, object: ObjectId }

pub data Links {
  mentions: List<Mention>,  // from left to right
  objects: List<ObjectId>,  // in order of first mention
  unknown: List<Span>,      // from left to right
  doubts: List<Doubt>,      // from left to right
}

spec fn is_genuine(mention: Mention, catalog: Catalog, text: [Char]) -> Bool {
  stands_alone(text, mention.span)
    and catalog.object_named(mention.span.slice_of(text)) == mention.object
}

pub spec fn has_no_repeats(objects: [ObjectId]) -> Bool {
  every i in 0..objects.size {
    every j in 0..i { objects[i] != objects[j] }
  }
}

// The winner starts further left and runs into the span, or starts with it and is at least as long.
spec fn beats(winner: Span, span: Span) -> Bool {
  winner.start < span.start < winner.end or (winner.start == span.start and span.end <= winner.end)
}

spec fn is_longest(span: Span, matches: [Mention]) -> Bool {
  every found in matches {
    if found.span.start == span.start { found.span.end <= span.end }
  }
}

spec fn starts_with_token(span: Span, tokens: [Span]) -> Bool {
  any token in tokens { token.start == span.start and token.end <= span.end }
}

spec fn is_token_or_with_id(span: Span, token: Span, text: [Char]) -> Bool {
  span.start == token.start
    and (span.end == token.end or (id_after(text, token) is some(id) and span.end == id.end))
}

pub fn Linker.link(self, text: [Char]) -> Links {
  // Each mention is a designation of its object, with no letter or digit on either side.
  claim every mention in result.mentions { is_genuine(mention, @catalog, text) }

  // Each designation that stands alone is a mention, unless one that overlaps it wins.
  claim if @designations.misses_nothing_in(KeyedText(text)) {
    every span: Span {
      if is_trimmed(text, span)
          and stands_alone(text, span)
          and @catalog.object_named(span.slice_of(text)) is not none {
        any mention in result.mentions { beats(mention.span, span) }
      }
    }
  }

  // No mention is just the start of a designation that goes on, as M3 is in "M3 1".
  claim if @designations.misses_nothing_in(KeyedText(text)) {
    every span: Span {
      if is_trimmed(text, span)
          and stands_alone(text, span)
          and @catalog.object_named(span.slice_of(text)) is not none {
        every mention in result.mentions {
          if mention.span.start == span.start { span.end <= mention.span.end }
        }
      }
    }
  }

  // Only what starts with a token is linked on top of another mention.
  claim every a in result.mentions {
    every b in result.mentions {
      a == b
        or a.span.end <= b.span.start
        or b.span.end <= a.span.start
        or starts_with_token(a.span, @tokens.find_all(text, KeyedText(text)))
        or starts_with_token(b.span, @tokens.find_all(text, KeyedText(text)))
    }
  }

  // The objects are those that are mentioned, each of them once.
  claim every mention in result.mentions { result.objects.has(mention.object) }
  claim every object in result.objects {
    any mention in result.mentions { mention.object == object }
  }

  claim has_no_repeats(result.objects)

  // Each token is linked, or is unknown by itself or with the id after it.
  claim every token in @tokens.find_all(text, KeyedText(text)) {
    (any span in result.unknown { is_token_or_with_id(span, token, text) })
      or any mention in result.mentions { mention.span.covers(token) }
  }

  // So no number that follows a prefix is passed over.
  claim if @tokens.prefix_search.misses_nothing_in(KeyedText(text)) {
    every number, c in text {
      every prefix: Span {
        if is_any_digit(c)
            and (@tokens.is_known_prefix(text, prefix, number)
              or is_odd_word(text, prefix, number)) {
          (any span in result.unknown { span.start < number < span.end })
            or any mention in result.mentions { mention.span.start < number < mention.span.end }
        }
      }
    }
  }

  // Nothing in the catalog is called unknown.
  claim every span in result.unknown { @catalog.object_named(span.slice_of(text)) is none }

  // A link that joins digits which the catalog always keeps apart is doubted.
  claim every mention in result.mentions {
    if joins_digits(spacing_of(mention, @catalog, text)) { is_doubted(mention, result.doubts) }
  }

  keyed = KeyedText(text)
  matches = @matches_in(text, keyed)
  chosen = leftmost_longest(matches)
  var mentions = chosen
  tokens = @tokens.find_all(text, keyed)
  unlinked = link_tokens(edit mentions, tokens, chosen, matches, @catalog, text)
  mentions.sort_by(mention => mention.span.start)
  unknown = with_ids(unlinked, mentions, @catalog, text)

  // Without this step, the claim about tokens takes a long search.
  prove every token in unlinked {
    any span in unknown { is_token_or_with_id(span, token, text) }
  }

  objects = Set.of(mentions.map(mention => mention.object)).keys()
  doubts = doubts_about(mentions, matches, @catalog, text)
  Links { mentions, objects, unknown, doubts }
}

// Every designation that stands alone, even if it overlaps another.
fn Linker.matches_in(self, text: [Char], keyed: KeyedText) -> List<Mention> {
  proved require keyed.chars == text
  claim every mention in result { is_genuine(mention, @catalog, text) }
  claim if @designations.misses_nothing_in(keyed) {
    every span: Span {
      if is_trimmed(text, span)
          and stands_alone(text, span)
          and @catalog.object_named(span.slice_of(text)) is not none {
        any mention in result { mention.span == span }
      }
    }
  }

  @designations.find_all(keyed).filter_map(span => mention_at(@catalog, text, span))
}

// Of the tokens that no chosen mention covers, adds those in the catalog to `mentions`, and returns
// the rest.
fn link_tokens(
  edit mentions: List<Mention>,
  tokens: [Span],
  chosen: [Mention],
  matches: [Mention],
  catalog: Catalog,
  text: [Char],
) -> List<Span> {
  proved require mentions == chosen and every token in tokens { stands_alone(text, token) }
  proved require every found in matches { is_genuine(found, catalog, text) }
  claim every mention in chosen { mentions.has(mention) }
  claim every mention in mentions {
    chosen.has(mention)
      or (starts_with_token(mention.span, tokens)
        and is_longest(mention.span, matches)
        and is_genuine(mention, catalog, text))
  }

  claim every token in tokens {
    result.has(token) or any mention in mentions { mention.span.covers(token) }
  }

  claim every span in result {
    tokens.has(span) and catalog.object_named(span.slice_of(text)) is none
  }

  longest = longest_by_start(matches)
  var unknown = List<Span>()
  for token in tokens {
    if mention_around(token, chosen) is not none { continue }

    // A token that lost to an overlapping match may still be in the catalog, as "A 1367" is in
    // "Leo A 1367". It can't be called unknown, so it's linked as well, and as far as it goes on.
    if longest.get(token.start) is some(found) and found.span.covers(token) {
      mentions.push(found)
      continue
    }

    // The catalog has the last word, so that nothing in it is unknown even if the search missed it.
    match mention_at(catalog, text, token) {
      some(mention) => mentions.push(mention)
      none => unknown.push(token)
    }
  }

  unknown
}

// Lets each unknown token take in the id after it, unless a mention has the id's digits.
fn with_ids(unknown: [Span], mentions: [Mention], catalog: Catalog, text: [Char]) -> List<Span> {
  if unknown.is_empty() { return [] }
  var is_linked = List.filled(text.size, false)
  for mention in mentions { is_linked[mention.span.start..mention.span.end].fill(true) }
  unknown.map(token => {
    id = id_after(text, token) else return token
    if is_linked[id.start] { return token }

    // As in link_tokens, nothing in the catalog is called unknown even if the search missed it.
    if catalog.object_named(text[token.start..id.end]) is not none { return token }
    Span { start: token.start, end: id.end }
  })
}

fn longest_by_start(matches: [Mention]) -> Map<Size, Mention> {
  claim every start, kept in result { kept.span.start == start and matches.has(kept) }
  claim every found in matches {
    result.get(found.span.start) is some(kept) and found.span.end <= kept.span.end
  }

  var longest = Map<Size, Mention>()
  for found in matches {
    if longest.get(found.span.start) is some(kept) and found.span.end <= kept.span.end { continue }
    longest[found.span.start] = found
  }

  longest
}

// The mentions have to be in order, and not overlap.
fn mention_around(span: Span, mentions: [Mention]) -> Mention? {
  claim if result is some(found) { mentions.has(found) and found.span.covers(span) }

  mention = try mentions.get(mentions.partition_point(each => each.span.end <= span.start))
  if mention.span.covers(span) { mention } else { none }
}

// The search only proposes spans. This decides whether one counts, and which object it names.
fn mention_at(catalog: Catalog, text: [Char], span: Span) -> Mention? {
  claim if result is some(mention) { mention.span == span and is_genuine(mention, catalog, text) }
  claim if stands_alone(text, span) and catalog.object_named(span.slice_of(text)) is not none {
    result is not none
  }

  if not can_start_at(text, span.start) or not can_end_at(text, span.end) { return none }
  Mention { span, object: try catalog.object_named(span.slice_of(text)) }
}

// Boundaries alone would let a space change what's named: "M3 1" would be M3 as well as M31, and
// "M 31 and" would be the star 31 And as well. So of matches that overlap, only one is kept.
fn leftmost_longest(matches: [Mention]) -> List<Mention> {
  claim every mention in result { matches.has(mention) and is_longest(mention.span, matches) }
  claim every found in matches {
    any mention in result { beats(mention.span, found.span) }
  }

  claim every i in 0..result.size {
    every j in 0..i { result[j].span.end <= result[i].span.start }
  }

  var kept = List<Mention>()
  ordered = matches.sorted_by(each => (each.span.start, -each.span.end))
  for done, mention in ordered {
    invariant every each in kept { ordered[..done].has(each) }
    invariant every each in ordered[..done] {
      kept.last() is some(last)
        and (each.span.start < last.span.end or each.span.start == each.span.end)
    }

    if kept.last() is some(previous) and mention.span.start < previous.span.end { continue }
    kept.push(mention)
  }

  kept
}
