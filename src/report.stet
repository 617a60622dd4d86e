// Writes a season as text for the log keeper.
import io
import printf
import ./catalog { Catalog, ObjectId }
import ./logs { Entry }
import ./season { DoubtfulLink, LinkedEntry, Season, ShorthandList, UnknownToken }
import ./shorthand { Member }
import ./spans { text_of }

pub fn write(catalog: Catalog, season: Season) fails io.Error {
  // Each entry, history, unknown token, doubtful link and list is printed once, in order, below
  // its title.
  spec all_histories = season.histories()
  spec all_tokens = season.unknown_tokens().values()
  claim if succeeds {
    io.printed()
      == "Entries ({season.entries.size})\n".bytes
        + season.entries.flat_map(linked => entry_line(catalog, linked).bytes)
        + "\nObjects observed ({all_histories.size} of {catalog.objects.size})\n".bytes
        + catalog.ids().flat_map(id => history_lines(catalog, season, all_histories, id).bytes)
        + "\nUnknown designations ({all_tokens.size})\n".bytes
        + all_tokens.flat_map(token => unknown_line(season, token).bytes)
        + doubts_title(season).bytes
        + season.entries.flat_map(linked => doubt_lines(catalog, linked).bytes)
        + lists_title(season).bytes
        + season.entries.flat_map(linked => list_lines(catalog, linked).bytes)
  }

  write_section(
    "Entries ({season.entries.size})\n",
    season.entries,
    linked => entry_line(catalog, linked),
  )
  histories = season.histories()
  write_section(
    "\nObjects observed ({histories.size} of {catalog.objects.size})\n",
    catalog.ids(),
    id => history_lines(catalog, season, histories, id),
  )
  tokens = season.unknown_tokens().values()
  write_section(
    "\nUnknown designations ({tokens.size})\n",
    tokens,
    token => unknown_line(season, token),
  )

  // Without this step, the claim takes a long search.
  prove io.printed()
    == "Entries ({season.entries.size})\n".bytes
      + season.entries.flat_map(linked => entry_line(catalog, linked).bytes)
      + "\nObjects observed ({all_histories.size} of {catalog.objects.size})\n".bytes
      + catalog.ids().flat_map(id => history_lines(catalog, season, all_histories, id).bytes)
      + "\nUnknown designations ({all_tokens.size})\n".bytes
      + all_tokens.flat_map(token => unknown_line(season, token).bytes)

  write_section(doubts_title(season), season.entries, linked => doubt_lines(catalog, linked))
  write_section(lists_title(season), season.entries, linked => list_lines(catalog, linked))
}

fn write_section<T>(title: Str, items: [T], text: fn(T) -> Text) fails io.Error {
  claim if succeeds {
    io.printed() == title.bytes + items.flat_map(item => text(item).bytes)
  }

  io.with_stdout(add => {
    add(title)
    for item in items { add(text(item)) }
  })
}

// A log may be someone else's, so nothing in it gets to control the terminal.
fn line(text: Str) -> Text {
  // It's one line, with no control character, and any other text is left as it is.
  claim result.ends_with("\n")
    and every byte in result.bytes[..result.size - 1] { byte >= ' ' and byte != 127 }
  claim result.chars.remaining()
    == text.replace("\t", " ").chars
        .remaining()
        .map(c => if c.is_unsafe_to_print() { '\u{fffd}' } else { c })
      + ['\n']

  printf.replace_control_chars(text.replace("\t", " ")) + "\n"
}

fn place(entry: Entry) -> Text { "{entry.log_name}:{entry.line_number}" }

fn dated_place(entry: Entry) -> Text {
  if entry.date is some(date) { "{date}  {place(entry)}" } else { "undated     {place(entry)}" }
}

fn name_of(catalog: Catalog, object: ObjectId) -> Text { catalog.objects[object].name }

fn entry_line(catalog: Catalog, linked: LinkedEntry) -> Text {
  // It names all of the entry's objects.
  spec all_names = linked.objects.map(object => name_of(catalog, object))
  claim all_names.is_empty()
    or result == line("  {dated_place(linked.entry)}  {all_names.join(" | ")}")

  names = linked.objects.map(object => name_of(catalog, object))
  objects = if names.is_empty() { "(no object)" } else { names.join(" | ") }
  line("  {dated_place(linked.entry)}  {objects}")
}

fn history_lines(
  catalog: Catalog,
  season: Season,
  histories: Map<ObjectId, List<Size>>,
  id: ObjectId,
) -> Text {
  claim if histories.get(id) is some(history) {
    result.bytes
      == history_title(catalog, id, history.size).bytes
        + history.flat_map(at => history_line(season, at).bytes)
  } else {
    result.is_empty()
  }

  history = histories.get(id) else return ""
  var text = history_title(catalog, id, history.size)
  for done, at in history {
    invariant text.bytes
      == history_title(catalog, id, history.size).bytes
        + history[..done].flat_map(each => history_line(season, each).bytes)

    text.add(history_line(season, at))
  }

  text
}

fn history_title(catalog: Catalog, id: ObjectId, count: Size) -> Text {
  line("  {name_of(catalog, id)} ({count.with_noun("entry", "entries")})")
}

fn history_line(season: Season, at: Size) -> Text {
  // It has the whole of the entry's text.
  claim season.entries.get(at) is some(linked)
    and result == line("    {dated_place(linked.entry)}  {linked.entry.text}")

  entry = season.entries[at].entry
  line("    {dated_place(entry)}  {entry.text}")
}

fn unknown_line(season: Season, token: UnknownToken) -> Text {
  // It gives the place of each entry that has the token.
  spec all_places = token.entries.map(at => place_at(season, at))
  claim result == line("  {token.spelling}  {all_places.join(", ")}")

  places = token.entries.map(at => place_at(season, at))
  line("  {token.spelling}  {places.join(", ")}")
}

fn place_at(season: Season, at: Size) -> Text { place(season.entries[at].entry) }

fn doubts_title(season: Season) -> Text {
  count = season.entries.sum(linked => linked.doubts.size)
  if count == 0 { "" } else { "\nLinks to check ({count})\n" }
}

fn doubt_lines(catalog: Catalog, linked: LinkedEntry) -> Text {
  claim result.bytes
    == linked.doubts.flat_map(doubt => doubt_line(catalog, linked.entry, doubt).bytes)

  var text = ""
  for doubt in linked.doubts { text.add(doubt_line(catalog, linked.entry, doubt)) }
  text
}

fn doubt_line(catalog: Catalog, entry: Entry, doubt: DoubtfulLink) -> Text {
  var reading = name_of(catalog, doubt.object)
  if doubt.passed_over is some(other) { reading.add(", not {name_of(catalog, other)}") }
  line("  {place(entry)}  \"{doubt.spelling}\" was read as {reading}")
}

fn lists_title(season: Season) -> Text {
  count = season.entries.sum(linked => linked.lists.size)
  if count == 0 { "" } else { "\nShorthand ({count})\n" }
}

fn list_lines(catalog: Catalog, linked: LinkedEntry) -> Text {
  claim result.bytes == linked.lists.flat_map(list => list_line(catalog, linked.entry, list).bytes)

  var text = ""
  for list in linked.lists { text.add(list_line(catalog, linked.entry, list)) }
  text
}

fn list_line(catalog: Catalog, entry: Entry, list: ShorthandList) -> Text {
  // It quotes the list, and names all of its members.
  spec all_names = list.members.map(member => member_name(catalog, member))
  claim result == line("  {place(entry)}  \"{list.spelling}\" was read as {all_names.join(" | ")}")

  names = list.members.map(member => member_name(catalog, member))
  line("  {place(entry)}  \"{list.spelling}\" was read as {names.join(" | ")}")
}

fn member_name(catalog: Catalog, member: Member) -> Text {
  object = member.object else return "{text_of(member.spelling)} (unknown)"
  name_of(catalog, object)
}
