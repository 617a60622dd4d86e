// Reads the lists that go on from an entry's links, as in "M81/82", "M95, 96 and 105" and "M36-38".
import ./catalog { Catalog, ObjectId }
import ./designation { can_end_at, is_hyphen, is_in_word, is_space_or_invisible, key_of }
import ./links { Links, has_no_repeats }
import ./spans { Span, digits_end, run_end, run_start, text_of }
import ./tokens { id_after }

// A number stays as digits, since it can have leading zeros, or be too long for an Int.
type Digits = List<Char>

// What one number of a list stands for: the stem and the number, and any object of that name.
pub data Member { at: Size, spelling: List<Char>, object: ObjectId? }

pub data Shorthand { span: Span, members: List<Member> }

// It's linked just if the catalog has it, and then to the object that it names.
pub spec fn is_looked_up(member: Member, catalog: Catalog) -> Bool {
  member.object == catalog.object_named(member.spelling)
}

spec fn is_free(member: Member, link: Span, holders: [Holder]) -> Bool {
  member.at < link.end
    or (holders.get(member.at) is some(holder) and holder.is_only_from(link.start))
}

spec fn goes_on_from(list: Shorthand, link: Span, text: [Char]) -> Bool {
  list.span.start == link.start
    and list.members.size >= 2
    and list.span.end <= text.size
    and (list.span.end == text.size or not is_in_word(text[list.span.end]))
}

// Returns the lists of two or more numbers, from left to right.
pub fn lists_in(text: [Char], links: Links, catalog: Catalog) -> List<Shorthand> {
  claim every list in result {
    every member in list.members { is_looked_up(member, catalog) }
  }

  // A list starts at a link and doesn't end inside a word. After that link, none of its numbers
  // starts inside a link or an unknown token that starts elsewhere.
  claim every list in result {
    any mention in links.mentions {
      goes_on_from(list, mention.span, text) and every member in list.members {
        member.at < mention.span.end or every span in spans_of(links) {
          span.start == mention.span.start or not (span.start <= member.at < span.end)
        }
      }
    }
  }

  if not links.mentions.any(mention => may_go_on(text, mention.span.end)) { return [] }
  holders = holders_in(text, spans_of(links))
  links.mentions.filter_map(mention => list_from(mention.span, text, holders, catalog))
}

// A quick test, which spares most entries the work of looking for lists.
fn may_go_on(text: [Char], end: Size) -> Bool {
  if text.get(end) is some(next) and is_hyphen(next) { return true }
  joiner_at(text, end) is some((_, start)) and text[start..] is ['0'..='9', ..]
}

fn members_of(lists: [Shorthand]) -> List<Member> {
  claim every list in lists {
    every member in list.members { result.has(member) }
  }

  claim every member in result {
    any list in lists { list.members.has(member) }
  }

  lists.flat_map(list => list.members)
}

// The objects of the links and the lists, in order of first mention.
pub fn all_objects(links: Links, lists: [Shorthand]) -> List<ObjectId> {
  claim if lists.is_empty() { result == links.objects }
  claim if has_no_repeats(links.objects) { has_no_repeats(result) }
  claim every mention in links.mentions {
    if links.objects.has(mention.object) { result.has(mention.object) }
  }

  claim every list in lists {
    every member in list.members {
      if member.object is some(object) { result.has(object) }
    }
  }

  claim every object in result {
    links.objects.has(object)
      or (any mention in links.mentions { mention.object == object })
      or any list in lists {
        any member in list.members { member.object == object }
      }
  }

  if lists.is_empty() { return links.objects }
  var found = links.mentions.map(mention => (mention.span.start, mention.object))
  found.append(members_of(lists).filter_map(member => (member.at, try member.object)))
  found.sort_by(each => each.0)
  prove every each in found {
    (any mention in links.mentions { mention.object == each.1 })
      or any member in members_of(lists) { member.object == each.1 }
  }

  Set.of(found.map(each => each.1)).keys()
}

// The unknown tokens that no list has read, and the members that the catalog lacks, from left to
// right.
pub fn all_unknown(text: [Char], links: Links, lists: [Shorthand]) -> List<Text> {
  proved require every span in links.unknown { span.end <= text.size }
  claim every span in links.unknown {
    result.has(span.text_in(text)) or any list in lists { lies_within(span, list.span, text) }
  }

  claim every list in lists {
    every member in list.members {
      if member.object is none { result.has(text_of(member.spelling)) }
    }
  }

  claim every spelling in result {
    (any span in links.unknown { spelling == span.text_in(text) }) or any list in lists {
      any member in list.members {
        member.object is none and spelling == text_of(member.spelling)
      }
    }
  }

  if lists.is_empty() { return links.unknown.map(span => span.text_in(text)) }

  var found = links.unknown
    .filter(span => not is_read_by(lists, span, text))
    .map(span => (span.start, span.text_in(text)))
  lacking = members_of(lists).filter(member => member.object is none)
  found.append(lacking.map(member => (member.at, text_of(member.spelling))))
  found.sort_by(each => each.0)
  found.map(each => each.1)
}

// All of it is in the list, apart from any id that it took in.
pub spec fn lies_within(unknown: Span, list: Span, text: [Char]) -> Bool {
  list.start <= unknown.start < list.end
    and (unknown.end <= list.end or (id_after(text, list) is some(id) and id.end == unknown.end))
}

// Whether an unknown token lies within a list. It only took in an id for being unknown, so that
// part doesn't count. The lists have to be in order.
fn is_read_by(lists: [Shorthand], unknown: Span, text: [Char]) -> Bool {
  claim if result {
    any list in lists { lies_within(unknown, list.span, text) }
  }

  list =
    lists.get(lists.partition_point(each => each.span.start <= unknown.start) - 1) else return false
  if list.span.end <= unknown.start { return false }
  list.span.covers(unknown) or (id_after(text, list.span) is some(id) and id.end == unknown.end)
}

// Where the links and unknown tokens that have a character start.
type Holder = nothing | starting_at(Size) | several

fn Holder.is_only_from(self, start: Size) -> Bool {
  self is :nothing or self == :starting_at(start)
}

fn spans_of(links: Links) -> List<Span> {
  links.mentions.map(mention => mention.span) + links.unknown
}

fn holders_in(text: [Char], spans: [Span]) -> List<Holder> {
  claim result.size == text.size
  claim every span in spans {
    every at in span.start..span.end {
      result.get(at) is some(holder) and (holder is :several or holder == :starting_at(span.start))
    }
  }

  var holders = List.filled(text.size, Holder.nothing)
  for span in spans {
    for edit holder in holders[span.start..span.end] {
      holder = if holder.is_only_from(span.start) { :starting_at(span.start) } else { :several }
    }
  }

  holders
}

fn list_from(link: Span, text: [Char], holders: [Holder], catalog: Catalog) -> Shorthand? {
  claim if result is some(list) {
    goes_on_from(list, link, text) and every member in list.members {
      is_looked_up(member, catalog) and is_free(member, link, holders)
    }
  }

  written = link.slice_of(text)
  stem = written[..run_start(written, written.size, c => c.is_digit())]
  if stem.size == written.size { return none }
  var start = link.start + stem.size
  var members = List<Member>(), previous: Digits = [], joiner = Joiner.nothing, end = link.end
  while item_at(text, start) is some(item) {
    invariant every member in members {
      is_looked_up(member, catalog) and is_free(member, link, holders)
    }

    invariant members.is_empty() or (end <= text.size and can_end_at(text, end))

    if not holders[max(start, link.end)..item.end].all(each => each.is_only_from(link.start)) {
      break
    }

    if joiner is :other and is_quantity(text, item, previous) { break }
    first = match joiner {
      :nothing | :other => item.first
      :slash if item.last is none => lone_after_slash(item.first, previous, stem, catalog)
      :slash => completed(item.first, previous)
    }

    for number in numbers_in(first, item.last) else break {
      members.push(member_of(stem, number, start, catalog))
      previous = number
    }

    end = item.end
    (joiner, start) = joiner_at(text, end) else break
  }

  if members.size < 2 { return none }
  Shorthand { span: Span { start: link.start, end }, members }
}

fn member_of(stem: [Char], number: [Char], at: Size, catalog: Catalog) -> Member {
  claim result.at == at and is_looked_up(result, catalog)

  spelling = stem + number
  Member { at, spelling, object: catalog.object_named(spelling) }
}

// A short number replaces the last digits of the one before it, as in "NGC 4038/9".
fn completed(number: [Char], previous: [Char]) -> Digits {
  if number.size >= previous.size { return copy number }
  previous[..previous.size - number.size] + number
}

// It's taken as written if the catalog has only that reading, as in "M108/97".
fn lone_after_slash(number: [Char], previous: [Char], stem: [Char], catalog: Catalog) -> Digits {
  full = completed(number, previous)
  is_only_as_written =
    catalog.object_named(stem + full) is none and catalog.object_named(stem + number) is not none
  if is_only_as_written { copy number } else { full }
}

const longest_range = 9  // how much higher its last number can be than its first

// What a number or a range stands for. Returns none if the two numbers aren't a range.
fn numbers_in(first: Digits, written_last: Digits?) -> List<Digits>? {
  var numbers: List<Digits> = [first]
  last = completed(written_last else return numbers, first)
  for _ in 0..longest_range {
    next = successor(numbers[numbers.size - 1])
    if without_zeros(next) == without_zeros(last) { return numbers + [last] }
    numbers.push(next)
  }

  none
}

fn successor(take number: Digits) -> Digits {
  for edit digit in reverse number {
    if digit != '9' {
      digit = Char(u8(Int(digit) + 1))
      return number
    }

    digit = '0'
  }

  ['1'] + number
}

fn without_zeros(number: [Char]) -> [Char] { number[run_end(number, 0, c => c == '0')..] }

// Nothing comes before a list's first number.
type Joiner = nothing | slash | other

// The joiner that's here, and where the spaces after it end.
fn joiner_at(text: [Char], start: Size) -> (Joiner, Size)? {
  at = after_spaces(text, start)
  match text[at..] {
    ['/', ..] => (:slash, after_spaces(text, at + 1))
    ['+' | '&', ..] => (:other, after_spaces(text, at + 1))
    [',', ..] => (:other, after_and(text, at + 1) else after_spaces(text, at + 1))
    else => (:other, try after_and(text, at))
  }
}

fn after_and(text: [Char], start: Size) -> Size? {
  at = after_spaces(text, start)
  if text[at..] is ['a', 'n', 'd', ..] { after_spaces(text, at + 3) } else { none }
}

// A number as it's written, and any second one that's joined to it by a hyphen.
data Item { first: Digits, last: Digits?, end: Size }

// Returns none if there's no number here, or only the start of something such as 20x or 95-96-105.
fn item_at(text: [Char], start: Size) -> Item? {
  claim if result is some(item) { start < item.end <= text.size and can_end_at(text, item.end) }

  middle = digits_end(text, start)
  if middle == start { return none }
  has_last = text[middle..] is [between, '0'..='9', ..] and is_hyphen(between)
  end = if has_last { digits_end(text, middle + 1) } else { middle }
  if not can_end_at(text, end) or text[end..] is ['.' | ':', '0'..='9', ..] { return none }
  if text[run_end(text, end, c => is_hyphen(c))..] is ['0'..='9', ..] { return none }
  last: Digits? = if has_last { copy text[middle + 1..end] } else { none }
  Item { first: copy text[start..middle], last, end }
}

const units: [Str] = [
  "x", "mm", "inch", "s", "sec", "seconds", "min", "mins", "minutes", "h", "hours", "mag", "deg",
  "degrees", "stars", "subs", "frames", "ut",
]

// Whether it's likelier to be a count or a measure, as in "M27 and 2 meteors" and "M13, 20 min".
fn is_quantity(text: [Char], item: Item, previous: [Char]) -> Bool {
  if not (previous.size <= item.first.size <= previous.size + 1) { return true }
  if text[item.end..] is ['"' | '\'' | '’' | '°' | '%', ..] { return true }
  start = after_spaces(text, item.end)
  word = key_of(text[start..run_end(text, start, c => is_in_word(c))])
  units.any(unit => unit.bytes == word)
}

fn after_spaces(text: [Char], start: Size) -> Size {
  run_end(text, start, c => is_space_or_invisible(c))
}
