// The catalog: a line for each object, with its designations separated by | or by tabs.
import unicode
import ./designation { Key, characters, is_alphanumeric, is_blank, key_of, key_of_text }
import ./key_index { KeyIndex }
import ./padding { needs_exact_zeros, plain_unpadded }
import ./spellings { Spellings }

pub type ObjectId = index of Catalog.objects

// An object is called by the first designation on its line.
pub data Object { name: Text, line_number: Int }

pub type Catalog {
  pub readonly objects: List<Object>,
  pub readonly spellings: Spellings,
  index: KeyIndex,
}
  claim every _, listing in @index.listings { Int(listing.object) < @objects.size }

pub type Mistake = no_letter_or_digit | taken_by(Object)
pub data Problem { line_number: Int, spelling: Text, mistake: Mistake }
pub data InvalidCatalog { problems: List<Problem> }

pub fn Problem.message(self) -> Text {
  match @mistake {
    :no_letter_or_digit => "\"{@spelling}\" has no letter or digit"
    :taken_by(owner) => "\"{@spelling}\" already names {owner.name}, on line {owner.line_number}"
  }
}

const separators = ascii_set("|\t")

// A comment has none.
fn spellings_on(line: Str) -> List<Str> {
  if line.chars.first_where(c => not is_blank(c)) == '#' { return [] }
  line.split_in(separators).map(cell => unicode.trim(cell)).filter(cell => not cell.is_empty())
}

// Fails with every problem in the text, so that the keeper can mend them all at once.
pub fn parse(text: Str) -> Catalog {
  spec lines = text.lines()

  // Each designation names the object of its own line, and nothing else names an object.
  claim if succeeds { result.has_all_of(lines, lines.size) }
  claim if succeeds { result.has_nothing_but(lines, lines.size) }

  // Ignoring padding leads to a key just if it's listed in a spelling that needs no exact zeros.
  claim if succeeds { result.allows_padding_as_in(lines, lines.size) }

  // No designation names two objects: the text is refused just when one is on two lines, or is
  // unusable.
  claim fails == has_mistake(lines, lines.size)

  var catalog = Catalog { objects: [], spellings: Spellings(), index: KeyIndex() }
  var problems = List<Problem>()
  for done, line in text.lines() {
    invariant catalog.has_nothing_but(lines, done)
    invariant if problems.is_empty() { catalog.has_all_of(lines, done) }
    invariant if problems.is_empty() { catalog.allows_padding_as_in(lines, done) }
    invariant problems.is_empty() or has_mistake(lines, done)

    catalog.add_object(spellings_on(line), done + 1, edit problems)
  }

  if not problems.is_empty() { fail InvalidCatalog { problems } }
  catalog
}

// Adds the object of one line, if it has any spellings.
fn Catalog.add_object(edit self, spellings: [Str], line_number: Int, edit problems: List<Problem>) {
  claim problems.size >= old problems.size
  claim @only_adds_line(old self, spellings, line_number)
  claim if problems.size == old problems.size {
    @has_line(spellings, line_number) and @adds_padding_of(old self, spellings)
  } else {
    (old self).refuses_any(spellings)
  }

  name = spellings.first() else return
  @objects.push(Object { name, line_number })
  object = ObjectId.at(@objects, @objects.size - 1)
  written = spellings.map(spelling => characters(spelling))
  @spellings.add(written, object)
  for done, spelling in spellings {
    invariant @objects == old @objects + [Object { name, line_number }]
    invariant problems.size >= old problems.size
    invariant @only_adds_keys(old self, spellings, object)
    invariant if problems.size == old problems.size {
      @lists_for(object, spellings, done) and @adds_padding_of(old self, spellings[..done])
    } else {
      (old self).refuses_any(spellings)
    }

    @add_designation(written[done], object) catch mistake {
      problems.push(Problem { line_number, spelling, mistake })
    }
  }
}

fn Catalog.add_designation(edit self, spelling: [Char], object: ObjectId) {
  require Int(object) < @objects.size

  // A designation is never taken from the object that has it.
  claim every key, first in old @index.listings { @index.listed_object(key) == first.object }
  claim if succeeds { @index.listed_object(key_of(spelling)) == object }
  claim every key, listing in @index.listings {
    (old @index.listings).has(key) or (key == key_of(spelling) and listing.object == object)
  }

  claim if succeeds {
    every key: Key {
      @allows_padding(key)
        == ((old self).allows_padding(key)
          or (key == key_of(spelling) and not needs_exact_zeros(spelling)))
    }
  }

  claim @objects == old @objects
  claim fails
    == (is_unusable(spelling)
      or ((old @index).listed_object(key_of(spelling)) is some(owner) and owner != object))

  key = key_of(spelling)
  if key.is_empty() or not spelling.any(c => is_alphanumeric(c)) { fail Mistake.no_letter_or_digit }
  if @index.listed_object(key) is some(owner) and owner != object {
    fail Mistake.taken_by(@objects[owner])
  }

  @index.add(key, object, allows_padding: not needs_exact_zeros(spelling))
}

// A spelling that isn't listed names an object if ignoring its padding leaves just that one.
pub fn Catalog.object_named(self, spelling: [Char]) -> ObjectId? {
  // A spelling that's listed names its own line.
  claim if @owner(key_of(spelling)) is some(listed) {
    result is some(object) and @objects.get(Int(object)) == listed
  }

  // Only padding is ignored.
  spec wanted = plain_unpadded(key_of(spelling))
  claim if result is some(object) {
    any listed: Key {
      plain_unpadded(listed) == wanted
        and @owner(listed) is some(found)
        and @objects.get(Int(object)) == found
    }
  }

  // Any other spelling names an object just if ignoring padding leads to that one and no other.
  claim if @owner(key_of(spelling)) is none {
    every object: ObjectId { (result == object) == @index.leads_only_to(wanted, object) }
  }

  @index.object_named(key_of(spelling))
}

pub fn Catalog.ids(self) -> List<ObjectId> {
  claim result.size == @objects.size and every at, id in result { Int(id) == at }

  List.filled_by(@objects.size, at => ObjectId.at(@objects, at))
}

pub fn Catalog.keys(self) -> List<Key> {
  claim every key: Key { result.has(key) == (@owner(key) is not none) }

  @index.listings.keys()
}

// The rest of this file has the terms that its claims use.

// The object whose line lists a key, zeros and all.
pub spec fn Catalog.owner(self, key: [u8]) -> Object? {
  listing = try @index.listings.get(key)
  @objects.get(Int(listing.object))
}

spec fn Catalog.allows_padding(self, key: [u8]) -> Bool {
  @index.listings.get(key) is some(listing) and listing.allows_padding
}

fn is_unusable(spelling: [Char]) -> Bool {
  key_of(spelling).is_empty() or not spelling.any(c => is_alphanumeric(c))
}

spec fn has_key(spellings: [Str], key: [u8]) -> Bool {
  any spelling in spellings { key_of_text(spelling) == key }
}

spec fn offers_padding(spellings: [Str], key: [u8]) -> Bool {
  any spelling in spellings {
    key_of_text(spelling) == key and not needs_exact_zeros(characters(spelling))
  }
}

// Each of a line's spellings is usable, and names the object of that line.
spec fn Catalog.has_line(self, spellings: [Str], line_number: Int) -> Bool {
  every spelling in spellings {
    not is_unusable(characters(spelling))
      and @owner(key_of_text(spelling)) is some(object)
      and object.line_number == line_number
      and object.name == spellings[0]
  }
}

// These four are about the first `count` lines, so that parse's loop can use them too.
spec fn Catalog.has_all_of(self, lines: [Str], count: Size) -> Bool {
  every i in 0..count { @has_line(spellings_on(lines[i]), i + 1) }
}

spec fn Catalog.has_nothing_but(self, lines: [Str], count: Size) -> Bool {
  every key: Key {
    if @owner(key) is some(object) {
      1 <= object.line_number <= count and has_key(spellings_on(lines[object.line_number - 1]), key)
    }
  }
}

spec fn Catalog.allows_padding_as_in(self, lines: [Str], count: Size) -> Bool {
  every key: Key {
    @allows_padding(key) == any i in 0..count { offers_padding(spellings_on(lines[i]), key) }
  }
}

spec fn has_mistake(lines: [Str], count: Size) -> Bool {
  any j in 0..count {
    any spelling in spellings_on(lines[j]) {
      is_unusable(characters(spelling))
        or any i in 0..j { has_key(spellings_on(lines[i]), key_of_text(spelling)) }
    }
  }
}

// Each key keeps the owner that it had before, and any new one is this line's.
spec fn Catalog.only_adds_line(self, before: Catalog, spellings: [Str], line_number: Int) -> Bool {
  every key: Key {
    if before.owner(key) is some(first) {
      @owner(key) == first
    } else if @owner(key) is some(object) {
      object.line_number == line_number and has_key(spellings, key)
    }
  }
}

// Each key keeps the id that it had before, and any new one is among the spellings and has
// `object`.
spec fn Catalog.only_adds_keys(self, before: Catalog, spellings: [Str], object: ObjectId) -> Bool {
  (every key, first in before.index.listings { @index.listed_object(key) == first.object })
    and every key, listing in @index.listings {
      before.index.listings.has(key) or (listing.object == object and has_key(spellings, key))
    }
}

// The first `count` spellings are usable, and are listed for the object.
spec fn Catalog.lists_for(self, object: ObjectId, spellings: [Str], count: Size) -> Bool {
  every i in 0..count {
    not is_unusable(characters(spellings[i]))
      and @index.listed_object(key_of_text(spellings[i])) == object
  }
}

// The keys that allow padding are those that did before, and those that the spellings offer it for.
spec fn Catalog.adds_padding_of(self, before: Catalog, spellings: [Str]) -> Bool {
  every key: Key {
    @allows_padding(key) == (before.allows_padding(key) or offers_padding(spellings, key))
  }
}

// One of the spellings is unusable, or is taken.
spec fn Catalog.refuses_any(self, spellings: [Str]) -> Bool {
  any spelling in spellings {
    is_unusable(characters(spelling)) or @owner(key_of_text(spelling)) is not none
  }
}
