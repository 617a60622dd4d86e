// Links the text of one entry to the objects that it mentions.
import ./catalog { Catalog, ObjectId }
import ./designation { Span, can_end_at, can_start_at, stands_alone }
import ./search { KeySearch, KeyedText }
import ./tokens { TokenFinder }

pub type Linker { pub readonly catalog: Catalog, designations: KeySearch, tokens: TokenFinder }

pub fn Linker.new(take catalog: Catalog) -> Linker {
  keys = catalog.keys()
  Linker { catalog, designations: KeySearch(keys), tokens: TokenFinder(keys) }
}

pub data Mention { span: Span, object: ObjectId }

// A mention that runs on past the number of another object, as "M3 1" does in "M3 1 hour".
pub data Doubt { mention: Mention, passed_over: ObjectId }

pub data Links {
  mentions: List<Mention>,  // from left to right
  objects: List<ObjectId>,  // in order of first mention
  unknown: List<Span>,      // from left to right
  doubts: List<Doubt>,
}

spec fn is_genuine(mention: Mention, catalog: Catalog, text: [Char]) -> Bool {
  stands_alone(text, mention.span)
    and catalog.object_named(text[mention.span.start..mention.span.end]) == mention.object
}

pub fn Linker.link(self, text: [Char]) -> Links {
  // Each mention is a designation of its object, with no letter or digit on either side.
  claim every mention in result.mentions { is_genuine(mention, @catalog, text) }

  // The objects are those that are mentioned, each of them once.
  claim every mention in result.mentions { result.objects.has(mention.object) }
  claim every object in result.objects {
    any mention in result.mentions { mention.object == object }
  }

  claim every i in 0..result.objects.size {
    every j in 0..i { result.objects[i] != result.objects[j] }
  }

  // Each token is linked or unknown.
  claim every token in @tokens.find_all(text, KeyedText(text)) {
    result.unknown.has(token) or any mention in result.mentions { mention.span.covers(token) }
  }

  // Nothing in the catalog is called unknown.
  claim every span in result.unknown { @catalog.object_named(text[span.start..span.end]) is none }

  keyed = KeyedText(text)
  matches = @designations.find_all(keyed).filter_map(span => mention_at(@catalog, text, span))
  chosen = leftmost_longest(matches)
  var mentions = chosen, unknown = List<Span>()
  for token in @tokens.find_all(text, keyed) {
    if mention_around(token, chosen) is not none { continue }

    // A token that lost to an overlapping match may still be in the catalog, as "A 1367" is in
    // "Leo A 1367". It can't be called unknown, so it's linked as well.
    match mention_at(@catalog, text, token) {
      some(mention) => mentions.push(mention)
      none => unknown.push(token)
    }
  }

  mentions.sort_by(mention => mention.span.start)
  objects = Set.of(mentions.map(mention => mention.object)).keys()
  doubts = matches.filter_map(found => doubt_from(found, chosen, text))
  Links { mentions, objects, unknown, doubts }
}

// The mentions have to be in order, and not overlap.
fn mention_around(span: Span, mentions: [Mention]) -> Mention? {
  mention = try mentions.get(mentions.partition_point(each => each.span.end <= span.start))
  if mention.span.covers(span) { mention } else { none }
}

fn doubt_from(found: Mention, chosen: [Mention], text: [Char]) -> Doubt? {
  mention = try mention_around(found.span, chosen)
  is_rival = mention.span.start == found.span.start and mention.object != found.object
  if not is_rival or not text[found.span.end - 1].is_digit() { return none }
  Doubt { mention, passed_over: found.object }
}

// The search only proposes spans. This decides whether one counts, and which object it names.
fn mention_at(catalog: Catalog, text: [Char], span: Span) -> Mention? {
  claim if result is some(mention) { mention.span == span and is_genuine(mention, catalog, text) }

  if not can_start_at(text, span.start) or not can_end_at(text, span.end) { return none }
  Mention { span, object: try catalog.object_named(text[span.start..span.end]) }
}

// Boundaries alone would let a space change what's named: "M3 1" would be M3 as well as M31, and
// "M 31 and" would be the star 31 And as well. So of matches that overlap, only one is kept.
fn leftmost_longest(matches: [Mention]) -> List<Mention> {
  claim every mention in result { matches.has(mention) }

  var kept = List<Mention>()
  for mention in matches.sorted_by(each => (each.span.start, -each.span.end)) {
    if kept.last() is some(previous) and mention.span.start < previous.span.end { continue }
    kept.push(mention)
  }

  kept
}
