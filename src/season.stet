// A season's entries, with what each was linked to.
import ./catalog { ObjectId }
import ./designation { characters }
import ./links { Linker }
import ./logs { Entry }

pub data LinkedEntry { entry: Entry, objects: List<ObjectId> }

pub data Season { entries: List<LinkedEntry> }

// Puts the entries in order of date, with undated ones first. The sort is stable and ignores times,
// so a night that runs past midnight stays in the order it was logged.
pub fn cross_identify(linker: Linker, take entries: List<Entry>) -> Season {
  entries.sort_with((a, b) => is_earlier(a, b))
  var linked = List<LinkedEntry>()
  for entry in take entries {
    links = linker.link(characters(entry.text))
    linked.push(LinkedEntry { entry, objects: links.objects })
  }

  Season { entries: linked }
}

// For each object that was observed, the positions of its entries in `entries`.
pub fn Season.histories(self) -> Map<ObjectId, List<Size>> {
  var histories = Map<ObjectId, List<Size>>()
  for at, linked in @entries {
    for object in linked.objects { histories.get_or_insert(object, []).push(at) }
  }

  histories
}

fn is_earlier(a: Entry, b: Entry) -> Bool {
  b_date = b.date else return false
  a_date = a.date else return true
  a_date < b_date
}
