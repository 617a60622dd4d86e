// Reads the lists that go on from an entry's links, as in "M81/82" and "NGC 7331, 7335 and 7337".
import ./catalog { Catalog, ObjectId }
import ./designation { Span, can_end_at, is_hyphen, is_in_word, is_space, key_of, text_of }
import ./links { Links }
import ./tokens { id_after }

// A number stays as digits, since it can have leading zeros, or be too long for an Int.
type Digits = List<Char>

// What one number of a list stands for: the stem and the number, and any object of that name.
pub data Member { at: Size, spelling: List<Char>, object: ObjectId? }

pub data Shorthand { span: Span, members: List<Member> }

// Returns the lists of two or more numbers, from left to right.
pub fn lists_in(text: [Char], links: Links, catalog: Catalog) -> List<Shorthand> {
  holders = holders_in(text, links)
  links.mentions.filter_map(mention => list_from(mention.span, text, holders, catalog))
}

// The objects of the links and the lists, in order of first mention.
pub fn all_objects(links: Links, lists: [Shorthand]) -> List<ObjectId> {
  if lists.is_empty() { return links.objects }
  var found = links.mentions.map(mention => (mention.span.start, mention.object))
  for list in lists {
    for member in list.members {
      if member.object is some(object) { found.push((member.at, object)) }
    }
  }

  found.sort_by(each => each.0)
  Set.of(found.map(each => each.1)).keys()
}

// The unknown tokens that no list has read, and the members that the catalog lacks, from left to
// right.
pub fn all_unknown(text: [Char], links: Links, lists: [Shorthand]) -> List<Text> {
  if lists.is_empty() {
    return links.unknown.map(span => text_of(text[span.start..span.end]))
  }

  var found = links.unknown
    .filter(span => not is_read_by(lists, span, text))
    .map(span => (span.start, text_of(text[span.start..span.end])))
  for list in lists {
    for member in list.members {
      if member.object is none { found.push((member.at, text_of(member.spelling))) }
    }
  }

  found.sort_by(each => each.0)
  found.map(each => each.1)
}

// Whether an unknown token lies within a list. It only took in an id for being unknown, so that
// part doesn't count. The lists have to be in order.
fn is_read_by(lists: [Shorthand], unknown: Span, text: [Char]) -> Bool {
  list =
    lists.get(lists.partition_point(each => each.span.start <= unknown.start) - 1) else return false
  if list.span.end <= unknown.start { return false }
  list.span.covers(unknown) or (id_after(text, list.span) is some(id) and id.end == unknown.end)
}

// Where the links and unknown tokens that have a character start.
type Holder = nothing | starting_at(Size) | several

fn Holder.is_only_from(self, start: Size) -> Bool {
  self is :nothing or self == :starting_at(start)
}

fn holders_in(text: [Char], links: Links) -> List<Holder> {
  var holders = List.filled(text.size, Holder.nothing)
  for span in links.mentions.map(mention => mention.span) + links.unknown {
    for edit holder in holders[span.start..span.end] {
      holder = if holder.is_only_from(span.start) { :starting_at(span.start) } else { :several }
    }
  }

  holders
}

fn list_from(link: Span, text: [Char], holders: [Holder], catalog: Catalog) -> Shorthand? {
  var first = link.end
  while first > link.start and text[first - 1].is_digit() { first -= 1 }
  if first == link.end { return none }
  stem = text[link.start..first]
  var previous: Digits = copy text[first..link.end], end = link.end
  var members = [member_of(stem, previous, first, catalog)].list()
  while joiner_at(text, end) is some((joiner, start)) {
    item = item_at(text, start) else break
    if not holders[start..item.end].all(holder => holder.is_only_from(link.start)) { break }
    if joiner is :other and is_quantity(text, item, previous) { break }
    previous = if joiner is :slash {
      lone_after_slash(item.digits, previous, stem, catalog)
    } else {
      item.digits
    }

    members.push(member_of(stem, previous, start, catalog))
    end = item.end
  }

  if members.size < 2 { return none }
  Shorthand { span: Span { start: link.start, end }, members }
}

fn member_of(stem: [Char], number: [Char], at: Size, catalog: Catalog) -> Member {
  spelling = stem + number
  Member { at, spelling, object: catalog.object_named(spelling) }
}

// A short number replaces the last digits of the one before it, as in "NGC 4038/9".
fn completed(number: [Char], previous: [Char]) -> Digits {
  if number.size >= previous.size { return copy number }
  previous[..previous.size - number.size] + number
}

// It's taken as written if the catalog has only that reading, as in "M108/97".
fn lone_after_slash(number: [Char], previous: [Char], stem: [Char], catalog: Catalog) -> Digits {
  full = completed(number, previous)
  is_only_as_written =
    catalog.object_named(stem + full) is none and catalog.object_named(stem + number) is not none
  if is_only_as_written { copy number } else { full }
}

type Joiner = slash | other

// The joiner that's here, and where the spaces after it end.
fn joiner_at(text: [Char], start: Size) -> (Joiner, Size)? {
  at = after_spaces(text, start)
  match text[at..] {
    ['/', ..] => (:slash, after_spaces(text, at + 1))
    ['+' | '&', ..] => (:other, after_spaces(text, at + 1))
    [',', ..] => (:other, after_and(text, at + 1) else after_spaces(text, at + 1))
    else => (:other, try after_and(text, at))
  }
}

fn after_and(text: [Char], start: Size) -> Size? {
  at = after_spaces(text, start)
  if text[at..] is ['a', 'n', 'd', ..] { after_spaces(text, at + 3) } else { none }
}

// A number as it's written.
data Item { digits: Digits, end: Size }

// Returns none if there's no number here, or only the start of something such as 20x or 21:40.
fn item_at(text: [Char], start: Size) -> Item? {
  end = run_end(text, start, c => c.is_digit())
  if end == start or not can_end_at(text, end) { return none }
  if text[end..] is ['.' | ':', '0'..='9', ..] { return none }
  if text[run_end(text, end, c => is_hyphen(c))..] is ['0'..='9', ..] { return none }
  Item { digits: copy text[start..end], end }
}

const units: [Str] = [
  "x", "mm", "inch", "s", "sec", "seconds", "min", "mins", "minutes", "h", "hours", "mag", "deg",
  "degrees", "stars", "subs", "frames", "ut",
]

// Whether it's likelier to be a count or a measure, as in "M27 and 2 meteors" and "M13, 20 min".
fn is_quantity(text: [Char], item: Item, previous: [Char]) -> Bool {
  if not (previous.size <= item.digits.size <= previous.size + 1) { return true }
  if text[item.end..] is ['"' | '\'' | '’' | '°' | '%', ..] { return true }
  start = after_spaces(text, item.end)
  word = key_of(text[start..run_end(text, start, c => is_in_word(c))])
  units.any(unit => unit.bytes == word)
}

fn after_spaces(text: [Char], start: Size) -> Size { run_end(text, start, c => is_space(c)) }

// Returns the end of the run of characters that starts at `start` and passes the test.
fn run_end(text: [Char], start: Size, belongs: fn(Char) -> Bool) -> Size {
  require start <= text.size

  var end = start
  while end < text.size and belongs(text[end]) { end += 1 }
  end
}
