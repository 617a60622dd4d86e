// A season's entries, with what each was linked to.
import ./catalog { ObjectId }
import ./designation { Key, characters, key_of_text }
import ./links { Linker, has_no_repeats }
import ./logs { Entry }
import ./padding { unpadded }
import ./shorthand { Member, all_objects, all_unknown, is_looked_up, lies_within, lists_in }
import ./spans { text_of }

pub data DoubtfulLink { spelling: Text, object: ObjectId, passed_over: ObjectId? }

pub data ShorthandList { spelling: Text, members: List<Member> }

pub type LinkedEntry {
  pub readonly entry: Entry,
  pub readonly objects: List<ObjectId>,
  pub readonly unknown: List<Text>,
  pub readonly doubts: List<DoubtfulLink>,
  pub readonly lists: List<ShorthandList>,
}
  claim has_no_repeats(@objects)

pub type Season { pub readonly entries: List<LinkedEntry> }
  claim @entries.sorted((a, b) => is_earlier(a.entry, b.entry))

// Puts the entries in order of date, with undated ones first. The sort is stable and ignores times,
// so a night that runs past midnight stays in the order it was logged.
pub fn cross_identify(linker: Linker, take entries: List<Entry>, reads_shorthand: Bool) -> Season {
  // No entry is lost or repeated, and those of one date stay in the order given.
  claim is_permutation(result.entries.map(linked => linked.entry), entries)
  claim keeps_ties(result.entries.map(linked => linked.entry), entries, (a, b) => is_earlier(a, b))
  claim every linked in result.entries {
    linked == link_entry(linker, linked.entry, reads_shorthand)
  }

  entries.sort_with((a, b) => is_earlier(a, b))
  all_linked = entries.map(entry => link_entry(linker, entry, reads_shorthand))
  prove all_linked.map(linked => linked.entry) == entries
  Season { entries: all_linked }
}

fn link_entry(linker: Linker, entry: Entry, reads_shorthand: Bool) -> LinkedEntry {
  spec chars = characters(entry.text)
  spec found = linker.link(chars)
  claim result.entry == entry and (reads_shorthand or result.lists.is_empty())

  // With no list, it has all that the linker found in the entry's text, and nothing else.
  claim if result.lists.is_empty() {
    result.objects == found.objects
      and result.unknown.size == found.unknown.size
      and every i, span in found.unknown {
        span.end <= chars.size and result.unknown[i] == span.text_in(chars)
      }
  }

  // It shows each list that was read, with all of its members.
  spec all_lists = lists_in(chars, found, linker.catalog)
  claim if reads_shorthand {
    result.lists.size == all_lists.size and every i, list in all_lists {
      result.lists[i].spelling == list.span.text_in(chars)
        and result.lists[i].members == list.members
    }
  }

  // Shorthand only adds objects, and only those that it shows.
  claim every object in found.objects { result.objects.has(object) }
  claim every object in result.objects {
    found.objects.has(object) or any list in result.lists {
      any member in list.members { member.object == object }
    }
  }

  // Each member is linked if the catalog has it, and is unknown otherwise.
  claim every list in result.lists {
    every member in list.members {
      is_looked_up(member, linker.catalog) and match member.object {
        some(object) => result.objects.has(object)
        none => result.unknown.has(text_of(member.spelling))
      }
    }
  }

  // A token stays unknown unless it lies within a list.
  claim every span in found.unknown {
    result.unknown.has(span.text_in(chars))
      or (reads_shorthand and any list in all_lists { lies_within(span, list.span, chars) })
  }

  // Nothing else is unknown. Linker.link claims that none of its tokens is in the catalog.
  claim every spelling in result.unknown {
    (any span in found.unknown { spelling == span.text_in(chars) }) or any list in result.lists {
      any member in list.members {
        member.object is none and spelling == text_of(member.spelling)
      }
    }
  }

  // Shorthand adds no link to check, and takes none away.
  claim result.doubts.map(doubt => (doubt.object, doubt.passed_over))
    == found.doubts.map(doubt => (doubt.mention.object, doubt.passed_over))

  text = characters(entry.text)
  links = linker.link(text)
  lists = if reads_shorthand { lists_in(text, links, linker.catalog) } else { [] }
  doubts = links.doubts.map(doubt => DoubtfulLink {
    spelling: doubt.mention.span.text_in(text),
    object: doubt.mention.object,
    passed_over: doubt.passed_over,
  })

  LinkedEntry {
    entry,
    objects: all_objects(links, lists),
    unknown: all_unknown(text, links, lists),
    doubts,
    lists: lists.map(list => ShorthandList {
      spelling: list.span.text_in(text),
      members: list.members,
    }),
  }
}

spec fn is_ascending(positions: [Size]) -> Bool {
  every i in 0..positions.size {
    every j in 0..i { positions[j] < positions[i] }
  }
}

// For each object that was observed, the positions of its entries in `entries`.
pub fn Season.histories(self) -> Map<ObjectId, List<Size>> {
  // A history has the entries that are linked to its object, and no others.
  claim every at, linked in @entries {
    every object in linked.objects { result.get(object) is some(history) and history.has(at) }
  }

  claim every object, history in result {
    every at in history { at < @entries.size and @entries[at].objects.has(object) }
  }

  // It has each of them once, in the season's order.
  claim every _, history in result { not history.is_empty() and is_ascending(history) }

  var histories = Map<ObjectId, List<Size>>()
  for at, linked in @entries {
    invariant every _, history in histories {
      not history.is_empty() and is_ascending(history) and every each in history { each < at }
    }

    for done, object in linked.objects {
      invariant every id, history in histories {
        not history.is_empty()
          and is_ascending(history)
          and every each in history { each < at or (each == at and linked.objects[..done].has(id)) }
      }

      histories.get_or_insert(object, []).push(at)
    }
  }

  histories
}

// An unknown token as it was first written, and the positions of the entries that have it.
pub data UnknownToken { spelling: Text, entries: List<Size> }

// Spellings that differ only in spaces, hyphens, case or padding are one token.
fn token_key(spelling: Str) -> Key { unpadded(key_of_text(spelling)) }

pub fn Season.unknown_tokens(self) -> Map<Key, UnknownToken> {
  // Each unknown token is listed, with each entry that has it.
  claim every at, linked in @entries {
    every spelling in linked.unknown {
      result.get(token_key(spelling)) is some(token) and token.entries.has(at)
    }
  }

  // No other entry is listed with it, and none is listed twice.
  claim every key, token in result {
    every at in token.entries {
      at < @entries.size and any spelling in @entries[at].unknown { token_key(spelling) == key }
    }
  }

  claim every _, token in result { is_ascending(token.entries) }

  // It's shown as the first of those entries spells it.
  claim every key, token in result {
    token_key(token.spelling) == key
      and token.entries.first() is some(at)
      and at < @entries.size
      and @entries[at].unknown.has(token.spelling)
  }

  var tokens = Map<Key, UnknownToken>()
  for at, linked in @entries {
    invariant every _, token in tokens {
      is_ascending(token.entries) and every each in token.entries { each < at }
    }

    invariant every i in 0..at {
      every each in @entries[i].unknown {
        tokens.get(token_key(each)) is some(known) and known.entries.has(i)
      }
    }

    for done, spelling in linked.unknown {
      invariant every i in 0..at {
        every each in @entries[i].unknown {
          tokens.get(token_key(each)) is some(known) and known.entries.has(i)
        }
      }

      invariant every i in 0..done {
        tokens.get(token_key(linked.unknown[i])) is some(known) and known.entries.has(at)
      }

      invariant every _, token in tokens {
        is_ascending(token.entries) and every each in token.entries { each <= at }
      }

      key = token_key(spelling)
      edit token = tokens.get_or_insert(key, UnknownToken { spelling, entries: [] })
      if token.entries.last() != at { token.entries.push(at) }
    }
  }

  tokens
}

fn is_earlier(a: Entry, b: Entry) -> Bool {
  claim result
    == (b.date is some(y)
      and (a.date is none
        or (a.date is some(x)
          and (x.year * 13 + x.month) * 32 + x.day < (y.year * 13 + y.month) * 32 + y.day)))

  b_date = b.date else return false
  a_date = a.date else return true
  a_date < b_date
}
