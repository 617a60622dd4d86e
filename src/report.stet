// Writes a season as text for the log keeper.
import printf
import ./catalog { Catalog, ObjectId }
import ./logs { Entry }
import ./season { Season }

// Passes the report to `print` a line at a time.
pub fn write<E>(catalog: Catalog, season: Season, print: fn(Str) fails E) {
  write_entries(catalog, season, line => print(printable(line)))
  write_histories(catalog, season, line => print(printable(line)))
  write_unknown(season, line => print(printable(line)))
  write_doubts(catalog, season, line => print(printable(line)))
}

// A log may be someone else's, so nothing in it gets to control the terminal.
fn printable(line: Str) -> Text { printf.replace_control_chars(line.replace("\t", " ")) }

fn place(entry: Entry) -> Text { "{entry.log_name}:{entry.line_number}" }

fn dated_place(entry: Entry) -> Text {
  if entry.date is some(date) { "{date}  {place(entry)}" } else { "undated     {place(entry)}" }
}

fn write_entries<E>(catalog: Catalog, season: Season, print: fn(Str) fails E) {
  print("Entries ({season.entries.size})")
  for linked in season.entries {
    names = linked.objects.map(object => catalog.objects[object].name)
    objects = if names.is_empty() { "(no object)" } else { names.join(" | ") }
    print("  {dated_place(linked.entry)}  {objects}")
  }
}

// Objects are in the catalog's order.
fn write_histories<E>(catalog: Catalog, season: Season, print: fn(Str) fails E) {
  histories = season.histories()
  print("")
  print("Objects observed ({histories.size} of {catalog.objects.size})")
  for id: ObjectId, object in catalog.objects {
    history = histories.get(id) else continue
    print("  {object.name} ({history.size.with_noun("entry", "entries")})")
    for at in history {
      entry = season.entries[at].entry
      print("    {dated_place(entry)}  {entry.text}")
    }
  }
}

fn write_unknown<E>(season: Season, print: fn(Str) fails E) {
  tokens = season.unknown_tokens()
  print("")
  print("Unknown designations ({tokens.size})")
  for _, token in tokens {
    places = token.entries.map(at => place(season.entries[at].entry))
    print("  {token.spelling}  {places.join(", ")}")
  }
}

fn write_doubts<E>(catalog: Catalog, season: Season, print: fn(Str) fails E) {
  count = season.entries.sum(linked => linked.doubts.size)
  if count == 0 { return }
  print("")
  print("Links to check ({count})")
  for linked in season.entries {
    for doubt in linked.doubts {
      name = catalog.objects[doubt.object].name
      other = catalog.objects[doubt.passed_over].name
      print("  {place(linked.entry)}  \"{doubt.spelling}\" was read as {name}, not {other}")
    }
  }
}
