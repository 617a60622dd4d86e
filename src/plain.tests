// A slow, plain version of the rules in README.md and NOTES.md, for tests to compare with. It calls
// none of the program's functions, and only knows the characters that those tests use.
import ./spans { Span }

// Each object's designations.
pub type Names = [[Str]]

pub fn catalog_text(objects: Names) -> Text { objects.map(names => names.join("|")).join("\n") }

pub fn written(text: [Char]) -> Text { text.map(c => "{c}").join("") }

pub fn key(text: [Char]) -> Text {
  written(text.filter(c => not is_gap(c))).replace("É", "é").lower_ascii()
}

// Rewrites each number of a key, unless it begins the key or comes after a digit and a point.
pub fn unpadded(padded: Str) -> Text {
  chars = padded.char_list()
  var short = "", start: Size = 0
  for run in chars.chunks_by(c => c.is_digit()) {
    is_kept = not run[0].is_digit() or chars[..start] is [] | [.., '0'..='9', '.']
    first = if is_kept { 0 } else { run.find_where(c => c != '0') else run.size - 1 }
    short.add(written(run[first..]))
    start += run.size
  }

  short
}

// Whether a number that's all zeros has spaces or hyphens, and then another number, after it.
fn needs_exact_zeros(name: [Char]) -> Bool {
  runs = name.chunks_by(c => (c.is_digit(), is_gap(c)))
  for at in 2..runs.size {
    if runs[at - 2].all(c => c == '0') and is_gap(runs[at - 1][0]) and runs[at][0].is_digit() {
      return true
    }
  }

  false
}

fn is_gap(c: Char) -> Bool { c is ' ' | '-' | '\u{a0}' | '–' }

fn is_mark(c: Char) -> Bool { c is '.' | ':' | '#' | '_' | '+' }

fn is_capital(c: Char) -> Bool { c is 'A'..='Z' | 'É' }

fn is_letter(c: Char) -> Bool { is_capital(c) or c is 'a'..='z' | 'é' }

fn is_in_word(text: [Char], at: Int) -> Bool {
  text.get(at) is some(c) and (is_letter(c) or c.is_digit())
}

const common_prefixes = """
  m messier ngc ic ugc pgc eso mcg hcg hickson arp abell caldwell herschel barnard ldn lbn vdb sh
  sharpless pk collinder cr melotte mel trumpler tr berkeley stock palomar terzan markarian mrk hd
  hr hip sao tyc bd gj gliese struve stf sn c/ 3c 4c psrb psrj 2massj sdssj gaiadr
  """
pub const ordinary_words = "iso sqm nelm fov fwhm mag alt az ra dec pa ut utc gmt jd mjd stack f x"

pub type Rules {
  owners: Map<Text, Int>,
  unpadded_owners: Map<Text, List<Int>>,
  spellings: List<(Int, List<Char>)>,
  pub readonly prefixes: List<Text>,
}

pub fn Rules.new(objects: Names) -> Rules {
  var owners = Map<Text, Int>(), spellings = List<(Int, List<Char>)>(), prefixes = List<Text>()
  var unpadded_owners = Map<Text, List<Int>>()
  for prefix in common_prefixes.words() { prefixes.push(prefix) }
  for object, names in objects {
    for name in names {
      spellings.push((object, name.char_list()))
      chars = key(name.char_list()).char_list()
      owners[written(chars)] = object
      if not needs_exact_zeros(name.char_list()) {
        _ = unpadded_owners.get_or_insert(unpadded(written(chars)), []).push_unique(object)
      }

      for at, c in chars {
        if not c.is_digit() or not chars[..at].any(each => is_letter(each)) { continue }
        prefixes.push(written(without_separator(chars[..at])))
        break
      }
    }
  }

  Rules { owners, unpadded_owners, spellings, prefixes }
}

// The object that lists this spelling, or else the only one that has it with other padding.
pub fn Rules.owner(self, spelling: [Char]) -> Int? {
  exact = key(spelling)
  if @owners.get(exact) is some(object) { return object }
  objects = try @unpadded_owners.get(unpadded(exact))
  if objects.size == 1 { objects[0] } else { none }
}

// Tries a token at each digit that isn't in the last one.
pub fn Rules.tokens(self, text: [Char]) -> List<Span> {
  var tokens = List<Span>(), end: Size = 0
  for at, c in text {
    if at < end or not c.is_digit() { continue }
    start = @prefix_before(text[..at]) else continue
    end = number_end(text, at)
    tokens.push(Span { start, end })
  }

  tokens
}

fn number_end(text: [Char], start: Size) -> Size {
  var end = start
  while is_in_word(text, end) or text[end..] is ['+' | '.' | '-' | '–', '0'..='9', ..] { end += 1 }
  end
}

fn without_separator(text: [Char]) -> [Char] {
  var head = text
  while head.last() is some(c) and (is_gap(c) or is_mark(c)) { head = head[..head.size - 1] }
  head
}

// Where the prefix starts, if `before` ends with one and then any gaps or marks.
fn Rules.prefix_before(self, before: [Char]) -> Size? {
  head = without_separator(before)
  for start in 0..head.size {
    if is_gap(head[start]) or is_in_word(head, start - 1) { continue }
    if @prefixes.has(key(head[start..])) { return start }
  }

  for start in 0..head.size {
    word = head[start..]
    if is_in_word(head, start - 1) or not word.all(c => is_letter(c)) { continue }
    lower = key(word)
    if ordinary_words.words().any(ordinary => ordinary == lower) { return none }
    if head.size == before.size { return start }
    if word.all(c => is_capital(c)) and written(word) != "A" and written(word) != "I" {
      if not before[head.size..].any(c => is_mark(c)) { return start }
    }

    if @prefixes.any(prefix => is_one_typo(lower.replace("é", "e"), prefix.replace("é", "e"))) {
      return start
    }
  }

  none
}

// Tries each slip at each place. In a prefix of three or four letters, only a swap counts.
pub fn is_one_typo(typed: [u8], meant: [u8]) -> Bool {
  if meant.size < 3 { return false }
  if typed == meant { return true }
  for at in 1..meant.size {
    var swapped = copy meant
    swapped.swap(at - 1, at)
    if swapped == typed { return true }
  }

  if meant.size < 5 { return false }
  for at in 0..max(typed.size, meant.size) {
    if without(typed, at) == meant or typed == without(meant, at) { return true }
    if typed.size == meant.size and without(typed, at) == without(meant, at) { return true }
  }

  false
}

fn without(bytes: [u8], at: Size) -> List<u8> {
  if at < bytes.size { concat([bytes[..at], bytes[at + 1..]]) } else { copy bytes }
}

// The end and the object of each designation that starts here, with the longest first.
pub fn Rules.readings(self, text: [Char], start: Size) -> List<(Size, Int)> {
  var readings = List<(Size, Int)>()
  if is_gap(text[start]) or is_in_word(text, start - 1) { return readings }
  for end in reverse start + 1..text.size + 1 {
    if is_gap(text[end - 1]) or is_in_word(text, end) { continue }
    if @owner(text[start..end]) is some(object) { readings.push((end, object)) }
  }

  readings
}

// For each space or hyphen that's between two digits, the size of the unpadded key up to the
// second. If the first is padding, there's also the count of the digits that are left in the
// number.
fn splits(text: [Char]) -> List<(Size, Size)> {
  var found = List<(Size, Size)>()
  for at, c in text {
    if not is_gap(c) { continue }
    (before, after) = (key(text[..at]), key(text[at..]))
    if before.bytes.last() is some('0'..='9') and after.bytes.first() is some('0'..='9') {
      end = unpadded(before + after[..1]).size
      left = after.bytes.find_where(byte => not byte.is_digit()) else after.size
      found.push((end, if end == unpadded(before).size { left } else { 0 }))
    }
  }

  found
}

// The object's spellings of the designation that a link has.
fn Rules.listed(self, link: [Char], object: Int) -> List<List<Char>> {
  @spellings
    .filter(((owner, name)) => owner == object and unpadded(key(name)) == unpadded(key(link)))
    .map(((_, name)) => name)
}

fn Rules.lacks_a_split(self, link: [Char], object: Int) -> Bool {
  listed = @listed(link, object)
  splits(listed[0]).any(split => {
    not splits(link).has(split) and listed.all(name => splits(name).has(split))
  })
}

fn Rules.is_spelled_oddly(self, link: [Char], object: Int) -> Bool {
  listed = @listed(link, object)
  if splits(link).any(split => listed.all(name => not splits(name).has(split))) { return true }
  if @lacks_a_split(link, object) { return true }
  link is ['a'..='z', ' ' | '\u{a0}', ..]
    and link[1..].first_where(c => c is not ' ' | '\u{a0}') is some('0'..='9')
    and listed.all(name => is_capital(name[0]))
}

pub data Outcome {
  mentions: List<(Span, Int)> = [],
  objects: List<Int> = [],
  unknown: List<Span> = [],
  doubts: List<(Span, Int, Int?)> = [],  // a mention, and any object that it passed over
}

pub fn Rules.link(self, text: [Char]) -> Outcome {
  var outcome = Outcome {}, start: Size = 0
  while start < text.size {
    readings = @readings(text, start)
    (end, object) = readings.first() else {
      start += 1
      continue
    }

    outcome.mentions.push((Span { start, end }, object))
    start = end
  }

  loose = @tokens(text).filter(token => {
    not outcome.mentions.any(((span, _)) => span.start <= token.start and token.end <= span.end)
  })

  for token in loose {
    if @readings(text, token.start).first() is some((end, object)) and end >= token.end {
      outcome.mentions.push((Span { start: token.start, end }, object))
    } else {
      outcome.unknown.push(token)
    }
  }

  for edit token in outcome.unknown {
    var next = token.end
    while text.get(next) is some(' ' | '\u{a0}') { next += 1 }
    digits = text.slice(next, next + 5) else continue
    is_linked = outcome.mentions.any(((span, _)) => span.start < next + 5 and next < span.end)
    if digits.all(c => c.is_digit()) and not is_linked {
      token = Span { start: token.start, end: number_end(text, next) }
    }
  }

  outcome.mentions.sort_by(((span, _)) => span.start)
  for (span, object) in outcome.mentions {
    _ = outcome.objects.push_unique(object)
    rivals = @readings(text, span.start).filter(((end, other)) => {
      other != object
        and text[end - 1].is_digit()
        and not @lacks_a_split(text[span.start..end], other)
    })

    for (_, other) in rivals.reversed() { outcome.doubts.push((span, object, other)) }
    if rivals.is_empty() and @is_spelled_oddly(text[span.start..span.end], object) {
      outcome.doubts.push((span, object, none))
    }
  }

  outcome
}

const units =
  "x mm inch s sec seconds min mins minutes h hours mag deg degrees stars subs frames ut"

fn is_hyphen(c: Char) -> Bool { c is '-' | '–' }

fn without_spaces(text: [Char]) -> Text { written(text.filter(c => c is not ' ' | '\u{a0}')) }

fn filled_out(number: Str, before: Str) -> Text {
  "{before.first_bytes(max(before.size - number.size, 0))}{number}"
}

fn value(number: Str) -> Int { number.to_int() else panic("the tests' numbers are small") }

// The end of the digits and hyphens that start here, up to the last digit.
fn digits_end(text: [Char], start: Size) -> Size {
  var end = start
  for at in start..text.size {
    if text[at].is_digit() { end = at + 1 } else if not is_hyphen(text[at]) { break }
  }

  end
}

// The numbers that `item` stands for after this joiner, or none if the list ends before it.
fn Rules.numbers(
  self,
  text: [Char],
  item: Span,
  joiner: Str,
  stem: Str,
  before: Str,
) -> List<Text> {
  parts = text[item.start..item.end].split_where(c => is_hyphen(c)).map(part => written(part))
  rest = text[item.end..]
  if parts.size > 2 or is_in_word(rest, 0) or rest is ['.' | ':', '0'..='9', ..] { return [] }
  if joiner != "" and joiner != "/" {
    if parts[0].size != before.size and parts[0].size != before.size + 1 { return [] }
    if rest is ['"' | '\'' | '°' | '%', ..] { return [] }
    for end in 1..=rest.size {
      word = written(rest[..end]).replace("\u{a0}", " ").trim_start().lower_ascii()
      if not is_in_word(rest, end) and units.words().any(unit => unit == word) { return [] }
    }
  }

  first = if joiner == "/" { filled_out(parts[0], before) } else { parts[0] }
  if parts.size == 1 {
    known = [first, parts[0]].filter(number => @owner("{stem}{number}".char_list()) is not none)
    return [known.first() else first]
  }

  last = filled_out(parts[1], first)
  count = value(last) - value(first)
  if count < 1 or count > 9 { return [] }
  List.filled_by(count, step => "{(value(first) + step).zero_pad(first.size)}") + [last]
}

// The list that starts at a link: its span, and the position and spelling of each member.
fn Rules.list(self, text: [Char], link: Span, outcome: Outcome) -> (Span, List<(Size, Text)>) {
  others = (outcome.mentions.map(((span, _)) => span) + outcome.unknown).filter(
    span => span.start != link.start
  )
  var end = link.end
  while end > link.start and text[end - 1].is_digit() { end -= 1 }
  var members = List<(Size, Text)>(), before = ""
  stem = written(text[link.start..end])
  while end < link.end or not members.is_empty() {
    start = end + (text[end..].find_where(c => c.is_digit()) else break)
    joiner = without_spaces(text[end..start])
    is_joiner = joiner is "/" | "+" | "&" | "," | "and" | ",and"
      and joiner.contains("and") == written(text[end..start]).contains("and")
    if not members.is_empty() and not is_joiner { break }
    item = Span { start, end: digits_end(text, start) }
    if item.end > link.end
        and others.any(span => span.start < item.end and max(start, link.end) < span.end) {
      break
    }

    numbers = @numbers(text, item, joiner, stem, before)
    before = numbers.last() else break
    for number in numbers { members.push((start, "{stem}{number}")) }
    end = item.end
  }

  (Span { start: link.start, end }, members)
}

pub data Reading {
  objects: List<Int> = [],
  unknown: List<Text> = [],
  lists: List<(Span, List<(Text, Int?)>)> = [],  // each member's spelling, and any object
}

pub fn Rules.read(self, text: [Char], reads_shorthand: Bool = true) -> Reading {
  outcome = @link(text)
  lists = outcome.mentions
    .map(((link, _)) => @list(text, link, outcome))
    .filter(((_, members)) => reads_shorthand and members.size > 1)
  read_tokens = @tokens(text).filter(token => {
    lists.any(((span, _)) => span.start <= token.start and token.end <= span.end)
  })

  var reading = Reading {}
  for at in 0..text.size {
    for (span, object) in outcome.mentions {
      if span.start == at { _ = reading.objects.push_unique(object) }
    }

    for span in outcome.unknown {
      if span.start != at or read_tokens.any(token => token.start == at) { continue }
      reading.unknown.push(written(text[span.start..span.end]))
    }

    for (start, spelling) in lists.flat_map(((_, members)) => members) {
      if start != at { continue }
      match @owner(spelling.char_list()) {
        some(object) => _ = reading.objects.push_unique(object)
        none => reading.unknown.push(spelling)
      }
    }
  }

  for (span, members) in lists {
    named = members.map(((_, spelling)) => (spelling, @owner(spelling.char_list())))
    reading.lists.push((span, named))
  }

  reading
}

pub data Entry { date: Text, place: Text, text: Text }  // An undated entry's date is empty.

// The whole report. The entries are in the order that they were given.
pub fn report(objects: Names, given: [Entry], reads_shorthand: Bool) -> Text {
  rules = Rules(objects)
  dates = Set.of(given.map(entry => entry.date)).keys().sorted()
  entries = dates.flat_map(date => given.filter(entry => entry.date == date))
  var listed = List<Text>(), doubts = List<Text>(), histories = objects.map(_ => List<Text>())
  var unknown = List<(Text, List<Text>)>(), lists = List<Text>()
  for entry in entries {
    text = entry.text.char_list()
    found = rules.read(text, reads_shorthand)
    label = "{if entry.date.is_empty() { "undated   " } else { entry.date[..] }}  {entry.place}"
    names = found.objects.map(object => objects[object][0]).join(" | ")
    listed.push("  {label}  {if names.is_empty() { "(no object)" } else { names[..] }}\n")
    for object in found.objects { histories[object].push("    {label}  {entry.text}\n") }
    var seen = Set<Text>()
    for spelling in found.unknown {
      token = spelling.char_list()
      short = unpadded(key(token))
      if seen.has(short) { continue }
      seen.add(short)
      match unknown.find_where(((first, _)) => unpadded(key(first.char_list())) == short) {
        some(at) => unknown[at].1.push(entry.place)
        none => unknown.push((written(token), [entry.place]))
      }
    }

    for (span, object, rival) in rules.link(text).doubts {
      var reading = "was read as {objects[object][0]}"
      if rival is some(other) { reading.add(", not {objects[other][0]}") }
      doubts.push("  {entry.place}  \"{written(text[span.start..span.end])}\" {reading}\n")
    }

    for (span, members) in found.lists {
      read_as = members.map(((spelling, owner)) => {
        if owner is some(object) { "{objects[object][0]}" } else { "{spelling} (unknown)" }
      })

      quoted = written(text[span.start..span.end])
      lists.push("  {entry.place}  \"{quoted}\" was read as {read_as.join(" | ")}\n")
    }
  }

  var page = "Entries ({given.size})\n{listed.join("")}"
  observed = histories.count(history => not history.is_empty())
  page.add("\nObjects observed ({observed} of {objects.size})\n")
  for object, history in histories {
    if history.is_empty() { continue }
    count = if history.size == 1 { "1 entry" } else { "{history.size} entries" }
    page.add("  {objects[object][0]} ({count})\n{history.join("")}")
  }

  page.add("\nUnknown designations ({unknown.size})\n")
  for (spelling, places) in unknown { page.add("  {spelling}  {places.join(", ")}\n") }
  if not doubts.is_empty() {
    page.add("\nLinks to check ({doubts.size})\n{doubts.join("")}")
  }

  if not lists.is_empty() { page.add("\nShorthand ({lists.size})\n{lists.join("")}") }
  page
}
