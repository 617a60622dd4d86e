// Links the text of one entry to the objects that it mentions.
import ./catalog { Catalog, ObjectId }
import ./designation { Span, can_end_at, can_start_at }
import ./search { KeySearch, KeyedText }

pub type Linker { pub readonly catalog: Catalog, designations: KeySearch }

pub fn Linker.new(take catalog: Catalog) -> Linker {
  designations = KeySearch(catalog.keys())
  Linker { catalog, designations }
}

pub data Mention { span: Span, object: ObjectId }

pub data Links {
  mentions: List<Mention>,  // from left to right
  objects: List<ObjectId>,  // in order of first mention
}

pub fn Linker.link(self, text: [Char]) -> Links {
  candidates = @designations.find_all(KeyedText(text))
  matches = candidates.filter_map(span => mention_at(@catalog, text, span))
  mentions = leftmost_longest(matches)
  Links { mentions, objects: Set.of(mentions.map(mention => mention.object)).keys() }
}

// The search only proposes spans. This decides whether one counts, and which object it names.
fn mention_at(catalog: Catalog, text: [Char], span: Span) -> Mention? {
  if not can_start_at(text, span.start) or not can_end_at(text, span.end) { return none }
  Mention { span, object: try catalog.object_named(text[span.start..span.end]) }
}

// Boundaries alone would let a space change what's named: "M3 1" would be M3 as well as M31, and
// "M 31 and" would be the star 31 And as well. So of matches that overlap, only one is kept.
fn leftmost_longest(matches: [Mention]) -> List<Mention> {
  var kept = List<Mention>()
  for mention in matches.sorted_by(each => (each.span.start, -each.span.end)) {
    if kept.last() is some(previous) and mention.span.start < previous.span.end { continue }
    kept.push(mention)
  }

  kept
}
