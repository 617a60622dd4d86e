// A season's entries, with what each was linked to.
import ./catalog { ObjectId }
import ./designation { Key, characters, key_of, text_of }
import ./links { Linker }
import ./logs { Entry }

pub data DoubtfulLink { spelling: Text, object: ObjectId, passed_over: ObjectId }

pub data LinkedEntry {
  entry: Entry,
  objects: List<ObjectId>,
  unknown: List<Text>,
  doubts: List<DoubtfulLink>,
}

pub data Season { entries: List<LinkedEntry> }

// Puts the entries in order of date, with undated ones first. The sort is stable and ignores times,
// so a night that runs past midnight stays in the order it was logged.
pub fn cross_identify(linker: Linker, take entries: List<Entry>) -> Season {
  entries.sort_with((a, b) => is_earlier(a, b))
  Season { entries: entries.map(entry => link_entry(linker, entry)) }
}

fn link_entry(linker: Linker, entry: Entry) -> LinkedEntry {
  text = characters(entry.text)
  links = linker.link(text)
  unknown = links.unknown.map(span => text_of(text[span.start..span.end]))
  doubts = links.doubts.map(doubt => DoubtfulLink {
    spelling: text_of(text[doubt.mention.span.start..doubt.mention.span.end]),
    object: doubt.mention.object,
    passed_over: doubt.passed_over,
  })

  LinkedEntry { entry, objects: links.objects, unknown, doubts }
}

// For each object that was observed, the positions of its entries in `entries`.
pub fn Season.histories(self) -> Map<ObjectId, List<Size>> {
  // A history has the entries that are linked to its object, and no others.
  claim every at, linked in @entries {
    every object in linked.objects { result.get(object) is some(history) and history.has(at) }
  }

  claim every object, history in result {
    every at in history { at < @entries.size and @entries[at].objects.has(object) }
  }

  var histories = Map<ObjectId, List<Size>>()
  for at, linked in @entries {
    for object in linked.objects { histories.get_or_insert(object, []).push(at) }
  }

  histories
}

// An unknown token as it was first written, and the positions of the entries that have it.
pub data UnknownToken { spelling: Text, entries: List<Size> }

// Spellings with the same key are one token, since one new variant would link them all.
pub fn Season.unknown_tokens(self) -> Map<Key, UnknownToken> {
  var tokens = Map<Key, UnknownToken>()
  for at, linked in @entries {
    for spelling in linked.unknown {
      key = key_of(characters(spelling))
      edit token = tokens.get_or_insert(key, UnknownToken { spelling, entries: [] })
      if token.entries.last() != at { token.entries.push(at) }
    }
  }

  tokens
}

fn is_earlier(a: Entry, b: Entry) -> Bool {
  b_date = b.date else return false
  a_date = a.date else return true
  a_date < b_date
}
