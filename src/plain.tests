// A slow, plain version of the rules in README.md and NOTES.md, for tests to compare with. It calls
// none of the program's functions, and only knows the characters that those tests use.
import ./designation { Span }

// Each object's designations.
pub type Names = [[Str]]

pub fn catalog_text(objects: Names) -> Text { objects.map(names => names.join("|")).join("\n") }

pub fn written(text: [Char]) -> Text { text.map(c => "{c}").join("") }

pub fn key(text: [Char]) -> Text {
  written(text.filter(c => not is_gap(c))).replace("É", "é").lower_ascii()
}

fn is_gap(c: Char) -> Bool { c is ' ' | '-' | '\u{a0}' | '–' }

fn is_mark(c: Char) -> Bool { c is '.' | ':' | '#' | '_' | '+' }

fn is_capital(c: Char) -> Bool { c is 'A'..='Z' | 'É' }

fn is_letter(c: Char) -> Bool { is_capital(c) or c is 'a'..='z' | 'é' }

fn is_in_word(text: [Char], at: Int) -> Bool {
  text.get(at) is some(c) and (is_letter(c) or c.is_digit())
}

const common_prefixes = """
  m messier ngc ic ugc pgc eso mcg hcg hickson arp abell caldwell herschel barnard ldn lbn vdb sh
  sharpless pk collinder cr melotte mel trumpler tr berkeley stock palomar terzan markarian mrk hd
  hr hip sao tyc bd gj gliese struve stf sn c/ 3c 4c psrb psrj 2massj sdssj gaiadr
  """
pub const ordinary_words = "iso sqm nelm fov fwhm mag alt az ra dec pa ut utc gmt jd mjd stack f x"

pub type Rules { owners: Map<Text, Int>, spellings: List<Text>, pub readonly prefixes: List<Text> }

pub fn Rules.new(objects: Names) -> Rules {
  var owners = Map<Text, Int>(), spellings = List<Text>(), prefixes = List<Text>()
  for prefix in common_prefixes.words() { prefixes.push(prefix) }
  for object, names in objects {
    for name in names {
      spellings.push(name)
      chars = key(name.char_list()).char_list()
      owners[written(chars)] = object
      for at, c in chars {
        if not c.is_digit() or not chars[..at].any(each => is_letter(each)) { continue }
        prefixes.push(written(without_separator(chars[..at])))
        break
      }
    }
  }

  Rules { owners, spellings, prefixes }
}

// Tries a token at each digit that isn't in the last one.
pub fn Rules.tokens(self, text: [Char]) -> List<Span> {
  var tokens = List<Span>(), end: Size = 0
  for at, c in text {
    if at < end or not c.is_digit() { continue }
    start = @prefix_before(text[..at]) else continue
    end = number_end(text, at)
    tokens.push(Span { start, end })
  }

  tokens
}

fn number_end(text: [Char], start: Size) -> Size {
  var end = start
  while is_in_word(text, end) or text[end..] is ['+' | '.' | '-' | '–', '0'..='9', ..] { end += 1 }
  end
}

fn without_separator(text: [Char]) -> [Char] {
  var head = text
  while head.last() is some(c) and (is_gap(c) or is_mark(c)) { head = head[..head.size - 1] }
  head
}

// Where the prefix starts, if `before` ends with one and then any gaps or marks.
fn Rules.prefix_before(self, before: [Char]) -> Size? {
  head = without_separator(before)
  for start in 0..head.size {
    if is_gap(head[start]) or is_in_word(head, start - 1) { continue }
    if @prefixes.has(key(head[start..])) { return start }
  }

  for start in 0..head.size {
    word = head[start..]
    if is_in_word(head, start - 1) or not word.all(c => is_letter(c)) { continue }
    lower = key(word)
    if ordinary_words.words().any(ordinary => ordinary == lower) { return none }
    if head.size == before.size { return start }
    if word.all(c => is_capital(c)) and written(word) != "A" and written(word) != "I" {
      if not before[head.size..].any(c => is_mark(c)) { return start }
    }

    if @prefixes.any(prefix => is_one_typo(lower.replace("é", "e"), prefix.replace("é", "e"))) {
      return start
    }
  }

  none
}

// Tries each slip at each place. In a prefix of three or four letters, only a swap counts.
pub fn is_one_typo(typed: [u8], meant: [u8]) -> Bool {
  if meant.size < 3 { return false }
  if typed == meant { return true }
  for at in 1..meant.size {
    var swapped = copy meant
    swapped.swap(at - 1, at)
    if swapped == typed { return true }
  }

  if meant.size < 5 { return false }
  for at in 0..max(typed.size, meant.size) {
    if without(typed, at) == meant or typed == without(meant, at) { return true }
    if typed.size == meant.size and without(typed, at) == without(meant, at) { return true }
  }

  false
}

fn without(bytes: [u8], at: Size) -> List<u8> {
  if at < bytes.size { concat([bytes[..at], bytes[at + 1..]]) } else { copy bytes }
}

// The end and the object of each designation that starts here, with the longest first.
pub fn Rules.readings(self, text: [Char], start: Size) -> List<(Size, Int)> {
  var readings = List<(Size, Int)>()
  if is_gap(text[start]) or is_in_word(text, start - 1) { return readings }
  for end in reverse start + 1..text.size + 1 {
    if is_gap(text[end - 1]) or is_in_word(text, end) { continue }
    if @owners.get(key(text[start..end])) is some(object) { readings.push((end, object)) }
  }

  readings
}

// The key of what comes before each space or hyphen that's between two digits.
fn splits(text: [Char]) -> List<Text> {
  var found = List<Text>()
  for at, c in text {
    if not is_gap(c) { continue }
    (before, after) = (key(text[..at]), key(text[at..]))
    if before.bytes.last() is some('0'..='9') and after.bytes.first() is some('0'..='9') {
      found.push(before)
    }
  }

  found
}

fn Rules.is_spelled_oddly(self, link: [Char]) -> Bool {
  listed = @spellings.map(name => name.char_list()).filter(name => key(name) == key(link))
  if splits(link).any(split => listed.all(name => not splits(name).has(split))) { return true }
  link is ['a'..='z', ' ' | '\u{a0}', ..]
    and link[1..].first_where(c => c is not ' ' | '\u{a0}') is some('0'..='9')
    and listed.all(name => is_capital(name[0]))
}

pub data Outcome {
  mentions: List<(Span, Int)> = [],
  objects: List<Int> = [],
  unknown: List<Span> = [],
  doubts: List<(Span, Int, Int?)> = [],  // a mention, and any object that it passed over
}

pub fn Rules.link(self, text: [Char]) -> Outcome {
  var outcome = Outcome {}, start: Size = 0
  while start < text.size {
    readings = @readings(text, start)
    (end, object) = readings.first() else {
      start += 1
      continue
    }

    outcome.mentions.push((Span { start, end }, object))
    start = end
  }

  loose = @tokens(text).filter(token => {
    not outcome.mentions.any(((span, _)) => span.start <= token.start and token.end <= span.end)
  })

  for token in loose {
    if @readings(text, token.start).first() is some((end, object)) and end >= token.end {
      outcome.mentions.push((Span { start: token.start, end }, object))
    } else {
      outcome.unknown.push(token)
    }
  }

  for edit token in outcome.unknown {
    var next = token.end
    while text.get(next) is some(' ' | '\u{a0}') { next += 1 }
    digits = text.slice(next, next + 5) else continue
    is_linked = outcome.mentions.any(((span, _)) => span.start < next + 5 and next < span.end)
    if digits.all(c => c.is_digit()) and not is_linked {
      token = Span { start: token.start, end: number_end(text, next) }
    }
  }

  outcome.mentions.sort_by(((span, _)) => span.start)
  for (span, object) in outcome.mentions {
    _ = outcome.objects.push_unique(object)
    rivals = @readings(text, span.start)
      .filter(((end, other)) => { other != object and text[end - 1].is_digit() })

    for (_, other) in rivals.reversed() { outcome.doubts.push((span, object, other)) }
    if rivals.is_empty() and @is_spelled_oddly(text[span.start..span.end]) {
      outcome.doubts.push((span, object, none))
    }
  }

  outcome
}

pub data Entry { date: Text, place: Text, text: Text }  // An undated entry's date is empty.

// The whole report. The entries are in the order that they were given.
pub fn report(objects: Names, given: [Entry]) -> Text {
  rules = Rules(objects)
  dates = Set.of(given.map(entry => entry.date)).keys().sorted()
  entries = dates.flat_map(date => given.filter(entry => entry.date == date))
  var listed = List<Text>(), doubts = List<Text>(), histories = objects.map(_ => List<Text>())
  var unknown = List<(Text, List<Text>)>()
  for entry in entries {
    text = entry.text.char_list()
    outcome = rules.link(text)
    label = "{if entry.date.is_empty() { "undated   " } else { entry.date[..] }}  {entry.place}"
    names = outcome.objects.map(object => objects[object][0]).join(" | ")
    listed.push("  {label}  {if names.is_empty() { "(no object)" } else { names[..] }}\n")
    for object in outcome.objects { histories[object].push("    {label}  {entry.text}\n") }
    var seen = Set<Text>()
    for span in outcome.unknown {
      token = text[span.start..span.end]
      if seen.has(key(token)) { continue }
      seen.add(key(token))
      match unknown.find_where(((first, _)) => key(first.char_list()) == key(token)) {
        some(at) => unknown[at].1.push(entry.place)
        none => unknown.push((written(token), [entry.place]))
      }
    }

    for (span, object, rival) in outcome.doubts {
      var reading = "was read as {objects[object][0]}"
      if rival is some(other) { reading.add(", not {objects[other][0]}") }
      doubts.push("  {entry.place}  \"{written(text[span.start..span.end])}\" {reading}\n")
    }
  }

  var page = "Entries ({given.size})\n{listed.join("")}"
  observed = histories.count(history => not history.is_empty())
  page.add("\nObjects observed ({observed} of {objects.size})\n")
  for object, history in histories {
    if history.is_empty() { continue }
    count = if history.size == 1 { "1 entry" } else { "{history.size} entries" }
    page.add("  {objects[object][0]} ({count})\n{history.join("")}")
  }

  page.add("\nUnknown designations ({unknown.size})\n")
  for (spelling, places) in unknown { page.add("  {spelling}  {places.join(", ")}\n") }
  if not doubts.is_empty() {
    page.add("\nLinks to check ({doubts.size})\n{doubts.join("")}")
  }

  page
}
