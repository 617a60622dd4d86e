// The catalog: a line for each object, with its designations separated by | or by tabs.
import unicode
import ./designation { Key, characters, is_alphanumeric, is_blank, key_of }
import ./key_index { KeyIndex }
import ./padding { needs_exact_zeros, plain_unpadded }
import ./spellings { Spellings }

pub type ObjectId = index of Catalog.objects

// An object is called by the first designation on its line.
pub data Object { name: Text, line_number: Int }

pub type Catalog {
  pub readonly objects: List<Object>,
  pub readonly spellings: Spellings,
  index: KeyIndex,
}
  claim every _, listing in @index.listings { Int(listing.object) < @objects.size }

pub type Mistake = no_letter_or_digit | taken_by(Object)
pub data Problem { line_number: Int, spelling: Text, mistake: Mistake }
pub data InvalidCatalog { problems: List<Problem> }

pub fn Problem.message(self) -> Text {
  match @mistake {
    :no_letter_or_digit => "\"{@spelling}\" has no letter or digit"
    :taken_by(owner) => "\"{@spelling}\" already names {owner.name}, on line {owner.line_number}"
  }
}

const separators = ascii_set("|\t")

// A comment has none.
fn spellings_on(line: Str) -> List<Str> {
  if line.chars.first_where(c => not is_blank(c)) == '#' { return [] }
  line.split_in(separators).map(cell => unicode.trim(cell)).filter(cell => not cell.is_empty())
}

// Fails with every problem in the text, so that the keeper can mend them all at once.
pub fn parse(text: Str) -> Catalog {
  spec lines = text.lines()

  // Each designation names the object of its own line.
  claim if succeeds {
    every index, line in lines {
      every spelling in spellings_on(line) {
        not is_unusable(characters(spelling))
          and result.owner(key_of(characters(spelling))) is some(object)
          and object.line_number == index + 1
          and object.name == spellings_on(line)[0]
      }
    }
  }

  // Nothing else names an object.
  claim if succeeds {
    every key: Key {
      if result.owner(key) is some(object) {
        lines.get(object.line_number - 1) is some(line)
          and any spelling in spellings_on(line) { key_of(characters(spelling)) == key }
      }
    }
  }

  // Ignoring padding leads to a key just if it's listed in a spelling that needs no exact zeros.
  claim if succeeds {
    every key: Key {
      result.allows_padding(key) == any line in lines { offers_padding(spellings_on(line), key) }
    }
  }

  // No designation names two objects: the text is refused just when one is on two lines, or is
  // unusable.
  claim fails == any j in 0..lines.size {
    any spelling in spellings_on(lines[j]) {
      is_unusable(characters(spelling)) or any i in 0..j {
        any other in spellings_on(lines[i]) {
          key_of(characters(other)) == key_of(characters(spelling))
        }
      }
    }
  }

  var catalog = Catalog { objects: [], spellings: Spellings(), index: KeyIndex() }
  var problems = List<Problem>()
  for index, line in text.lines() {
    invariant if problems.is_empty() {
      every i in 0..index {
        every spelling in spellings_on(lines[i]) {
          not is_unusable(characters(spelling))
            and catalog.owner(key_of(characters(spelling))) is some(object)
            and object.line_number == i + 1
            and object.name == spellings_on(lines[i])[0]
        }
      }
    }

    invariant every key: Key {
      if catalog.owner(key) is some(object) {
        1 <= object.line_number <= index
          and any spelling in spellings_on(lines[object.line_number - 1]) {
            key_of(characters(spelling)) == key
          }
      }
    }

    invariant if problems.is_empty() {
      every key: Key {
        catalog.allows_padding(key)
          == any i in 0..index { offers_padding(spellings_on(lines[i]), key) }
      }
    }

    invariant problems.is_empty() or any j in 0..index {
      any spelling in spellings_on(lines[j]) {
        is_unusable(characters(spelling)) or any i in 0..j {
          any other in spellings_on(lines[i]) {
            key_of(characters(other)) == key_of(characters(spelling))
          }
        }
      }
    }

    catalog.add_object(spellings_on(line), index + 1, edit problems)
  }

  if not problems.is_empty() { fail InvalidCatalog { problems } }
  catalog
}

// Adds the object of one line, if it has any spellings.
fn Catalog.add_object(edit self, spellings: [Str], line_number: Int, edit problems: List<Problem>) {
  claim problems.size >= old problems.size
  claim every key: Key {
    if (old self).owner(key) is some(first) { @owner(key) == first }
  }

  claim every key: Key {
    if (old self).owner(key) is none and @owner(key) is some(object) {
      object.line_number == line_number
        and any spelling in spellings { key_of(characters(spelling)) == key }
    }
  }

  claim if problems.size == old problems.size {
    every spelling in spellings {
      not is_unusable(characters(spelling))
        and @owner(key_of(characters(spelling))) is some(object)
        and object.line_number == line_number
        and object.name == spellings[0]
    }
  }

  claim if problems.size == old problems.size {
    every key: Key {
      @allows_padding(key) == ((old self).allows_padding(key) or offers_padding(spellings, key))
    }
  }

  claim if problems.size > old problems.size {
    any spelling in spellings {
      is_unusable(characters(spelling))
        or (old self).owner(key_of(characters(spelling))) is not none
    }
  }

  name = spellings.first() else return
  @objects.push(Object { name, line_number })
  object = ObjectId.at(@objects, @objects.size - 1)
  written = spellings.map(spelling => characters(spelling))
  @spellings.add(written, object)
  for at, spelling in spellings {
    invariant @objects == old @objects + [Object { name, line_number }]
    invariant problems.size >= old problems.size
    invariant every key, first in old @index.listings { @index.listed_object(key) == first.object }
    invariant every key, listing in @index.listings {
      (old @index.listings).has(key)
        or (listing.object == object and any each in spellings { key_of(characters(each)) == key })
    }

    invariant if problems.size == old problems.size {
      every i in 0..at {
        not is_unusable(characters(spellings[i]))
          and @index.listed_object(key_of(characters(spellings[i]))) == object
      }
    }

    invariant if problems.size == old problems.size {
      every key: Key {
        @allows_padding(key)
          == ((old self).allows_padding(key) or offers_padding(spellings[..at], key))
      }
    }

    invariant if problems.size > old problems.size {
      any each in spellings {
        is_unusable(characters(each)) or (old @index.listings).has(key_of(characters(each)))
      }
    }

    @add_designation(written[at], object) catch mistake {
      problems.push(Problem { line_number, spelling, mistake })
    }
  }
}

spec fn offers_padding(spellings: [Str], key: [u8]) -> Bool {
  any spelling in spellings {
    key_of(characters(spelling)) == key and not needs_exact_zeros(characters(spelling))
  }
}

// Only claims use this.
fn is_unusable(spelling: [Char]) -> Bool {
  key_of(spelling).is_empty() or not spelling.any(c => is_alphanumeric(c))
}

fn Catalog.add_designation(edit self, spelling: [Char], object: ObjectId) {
  require Int(object) < @objects.size

  // A designation is never taken from the object that has it.
  claim every key, first in old @index.listings { @index.listed_object(key) == first.object }
  claim if succeeds { @index.listed_object(key_of(spelling)) == object }
  claim every key, listing in @index.listings {
    (old @index.listings).has(key) or (key == key_of(spelling) and listing.object == object)
  }

  claim if succeeds {
    every key: Key {
      @allows_padding(key)
        == ((old self).allows_padding(key)
          or (key == key_of(spelling) and not needs_exact_zeros(spelling)))
    }
  }

  claim @objects == old @objects
  claim fails
    == (is_unusable(spelling)
      or ((old @index).listed_object(key_of(spelling)) is some(owner) and owner != object))

  key = key_of(spelling)
  if key.is_empty() or not spelling.any(c => is_alphanumeric(c)) { fail Mistake.no_letter_or_digit }
  if @index.listed_object(key) is some(owner) and owner != object {
    fail Mistake.taken_by(@objects[owner])
  }

  @index.add(key, object, allows_padding: not needs_exact_zeros(spelling))
}

// The object whose line lists a key, zeros and all.
pub spec fn Catalog.owner(self, key: [u8]) -> Object? {
  listing = try @index.listings.get(key)
  @objects.get(Int(listing.object))
}

spec fn Catalog.allows_padding(self, key: [u8]) -> Bool {
  @index.listings.get(key) is some(listing) and listing.allows_padding
}

// A spelling that isn't listed names an object if ignoring its padding leaves just that one.
pub fn Catalog.object_named(self, spelling: [Char]) -> ObjectId? {
  // A spelling that's listed names its own line.
  claim if @owner(key_of(spelling)) is some(listed) {
    result is some(object) and @objects.get(Int(object)) == listed
  }

  // Only padding is ignored.
  spec wanted = plain_unpadded(key_of(spelling))
  claim if result is some(object) {
    any listed: Key {
      plain_unpadded(listed) == wanted
        and @owner(listed) is some(found)
        and @objects.get(Int(object)) == found
    }
  }

  // Any other spelling names an object just if ignoring padding leads to that one and no other.
  claim if @owner(key_of(spelling)) is none {
    every object: ObjectId { (result == object) == @index.leads_only_to(wanted, object) }
  }

  @index.object_named(key_of(spelling))
}

pub fn Catalog.ids(self) -> List<ObjectId> {
  claim result.size == @objects.size and every at, id in result { Int(id) == at }

  List.filled_by(@objects.size, at => ObjectId.at(@objects, at))
}

pub fn Catalog.keys(self) -> List<Key> {
  claim every key: Key { result.has(key) == (@owner(key) is not none) }

  @index.listings.keys()
}
