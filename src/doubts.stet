// Chooses the report's "Links to check". Ordinary text can spell a designation by chance, so a link
// is doubted by any of README.md's four rules: `runs_on_past`, `splits_digits`, `joins_digits` and
// `has_stray_letter`. A doubt never changes a link.
import ./catalog { Catalog, ObjectId }
import ./designation { is_any_digit, is_space_or_invisible }
import ./links { Mention }
import ./spans { run_end }
import ./spellings { Spacing, has_split }

// Only a mention that runs on past another object has `passed_over`.
pub data Doubt { mention: Mention, passed_over: ObjectId? }

// Rule 1: it runs on past the number of another object, as "M3 1" does in "M3 1 hour".
fn runs_on_past(mention: Mention, shorter: Mention, catalog: Catalog, text: [Char]) -> Bool {
  shorter.span.start == mention.span.start
    and shorter.object != mention.object
    and is_any_digit(text[shorter.span.end - 1])
    // "BD+16 1592" starts with a reading of BD+01 6, but not one that anybody would have meant.
    and not joins_digits(spacing_of(shorter, catalog, text))
}

// Rule 2: it has a gap between two digits where the catalog never does, as "M4 2" has for M42.
fn splits_digits(link: [Char], spacing: Spacing?) -> Bool {
  splits = spacing else return has_split(link)
  not splits.listed.in_any.has_all(splits.written)
}

// Rule 3: it has two digits together that the catalog always keeps apart, as "Sh 29" has for Sh2-9.
pub fn joins_digits(spacing: Spacing?) -> Bool {
  splits = spacing else return false
  splits.listed.in_all.any(split => not splits.written.has(split))
}

// Rule 4: it starts with one small letter, spaces and a digit, where the catalog always has a
// capital, as the "m 3" of "I'm 3 hours in" does.
fn has_stray_letter(link: [Char], object: ObjectId, catalog: Catalog) -> Bool {
  if link is not ['a'..='z', ..] { return false }
  spaces_end = run_end(link, 1, c => is_space_or_invisible(c))
  spaces_end > 1
    and link.get(spaces_end) is some(next)
    and is_any_digit(next)
    and catalog.spellings.is_always_capitalized(link, object)
}

pub fn spacing_of(mention: Mention, catalog: Catalog, text: [Char]) -> Spacing? {
  catalog.spellings.spacing_of(mention.span.slice_of(text), mention.object)
}

pub spec fn is_doubted(mention: Mention, doubts: [Doubt]) -> Bool {
  any doubt in doubts { doubt.mention.span.start == mention.span.start }
}

// A mention gets a doubt for each of the `matches` that it runs on past. If there's none, the other
// rules give it one at most. The mentions have to be in order of their starts.
pub fn doubts_about(
  mentions: [Mention],
  matches: [Mention],
  catalog: Catalog,
  text: [Char],
) -> List<Doubt> {
  proved require every mention in mentions { mention.span.end <= text.size }
  claim every mention in mentions {
    if joins_digits(spacing_of(mention, catalog, text)) { is_doubted(mention, result) }
  }

  var doubts = matches.filter_map(found => {
    mention = try mentions.get(mentions.partition_point(each => each.span.start < found.span.start))
    if not runs_on_past(mention, found, catalog, text) { return none }
    Doubt { mention, passed_over: found.object }
  })

  doubted = Set.of(doubts.map(doubt => doubt.mention.span.start))
  for done, mention in mentions {
    invariant every start in doubted {
      any doubt in doubts { doubt.mention.span.start == start }
    }

    invariant every each in mentions[..done] {
      if joins_digits(spacing_of(each, catalog, text)) { is_doubted(each, doubts) }
    }

    if doubted.has(mention.span.start) { continue }
    link = mention.span.slice_of(text)
    spacing = spacing_of(mention, catalog, text)
    if splits_digits(link, spacing)
        or joins_digits(spacing)
        or has_stray_letter(link, mention.object, catalog) {
      doubts.push(Doubt { mention, passed_over: none })
    }
  }

  doubts.sort_by(doubt => doubt.mention.span.start)
  doubts
}
