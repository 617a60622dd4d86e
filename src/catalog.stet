// The catalog: a line for each object, with its designations separated by | or by tabs.
import unicode
import ./designation { Key, characters, is_alphanumeric, key_of }

pub type ObjectId = index of Catalog.objects

// An object is called by the first designation on its line.
pub data Object { name: Text, line_number: Int }

pub type Catalog { pub readonly objects: List<Object>, owners: Map<Key, ObjectId> }

pub type Mistake = no_letter_or_digit | taken_by(Object)
pub data Problem { line_number: Int, spelling: Text, mistake: Mistake }
pub data InvalidCatalog { problems: List<Problem> }

pub fn Problem.message(self) -> Text {
  match @mistake {
    :no_letter_or_digit => "\"{@spelling}\" has no letter or digit"
    :taken_by(owner) => "\"{@spelling}\" already names {owner.name}, on line {owner.line_number}"
  }
}

const separators = ascii_set("|\t")

// Fails with every problem in the text, so that the keeper can mend them all at once.
pub fn parse(text: Str) -> Catalog {
  var catalog = Catalog { objects: [], owners: Map() }, problems = List<Problem>()
  for index, line in text.lines() {
    if unicode.trim(line).starts_with("#") { continue }
    spellings =
      line.split_in(separators).map(cell => unicode.trim(cell)).filter(cell => not cell.is_empty())
    name = spellings.first() else continue
    line_number = index + 1
    catalog.objects.push(Object { name, line_number })
    object = ObjectId.at(catalog.objects, catalog.objects.size - 1)
    for spelling in spellings {
      catalog.add_designation(characters(spelling), object) catch mistake {
        problems.push(Problem { line_number, spelling, mistake })
      }
    }
  }

  if not problems.is_empty() { fail InvalidCatalog { problems } }
  catalog
}

fn Catalog.add_designation(edit self, spelling: [Char], object: ObjectId) {
  // A designation is never taken from the object that has it.
  claim every known, first in old @owners { @owners.get(known) == first }
  claim if succeeds { @object_named(spelling) == object }

  key = key_of(spelling)
  if key.is_empty() or not spelling.any(c => is_alphanumeric(c)) { fail Mistake.no_letter_or_digit }
  if @owners.get(key) is some(owner) and owner != object { fail Mistake.taken_by(@objects[owner]) }
  @owners[key] = object
}

pub fn Catalog.object_named(self, spelling: [Char]) -> ObjectId? { @owners.get(key_of(spelling)) }

pub fn Catalog.keys(self) -> List<Key> { @owners.keys() }
