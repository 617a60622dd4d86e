// Writes a season as text for the log keeper.
import printf
import ./catalog { Catalog }
import ./logs { Entry }
import ./season { Season }

// Passes the report to `print` a line at a time.
pub fn write<E>(catalog: Catalog, season: Season, print: fn(Str) fails E) {
  // A log may be someone else's, so nothing in it gets to control the terminal.
  write_entries(
    catalog,
    season,
    line => print(printf.replace_control_chars(line.replace("\t", " "))),
  )
}

fn place(entry: Entry) -> Text { "{entry.log_name}:{entry.line_number}" }

fn dated_place(entry: Entry) -> Text {
  if entry.date is some(date) { "{date}  {place(entry)}" } else { "undated     {place(entry)}" }
}

fn write_entries<E>(catalog: Catalog, season: Season, print: fn(Str) fails E) {
  print("Entries ({season.entries.size})")
  for linked in season.entries {
    names = linked.objects.map(object => catalog.objects[object].name)
    objects = if names.is_empty() { "(no object)" } else { names.join(" | ") }
    print("  {dated_place(linked.entry)}  {objects}")
  }
}
