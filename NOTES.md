# Notes

## Open questions about the spec
None.

## Rules that must always hold
1. An object is linked only where one of its designations is written with no letter or digit on either
   side, or by shorthand that the report shows. M3 is never found inside M31.
2. Spaces, hyphens and letter case in a log never change which object a spelling names. Beyond those, only
   padding is ignored: "NGC 2240" and "NGC 2024" never link NGC 224, and "BD+16" never links BD+00 16.
3. No designation names two objects. A spelling that the catalog lists, zeros and all, names its own line,
   so padding never gets a catalog refused.
4. Every designation-like token is linked, read as shorthand or reported as unknown. Every number that
   shorthand stands for is linked or reported as unknown. Nothing that's in the catalog is called unknown.
5. The report has every entry, link, unknown token and shorthand list. An entry lists each object that it
   mentions once, and an object's history has every entry that's linked to it, once, and no other.
6. No entry at or below a line that starts with a date in one of README.md's shapes, year first or year
   last, after any characters but letters and digits, is filed under a date from further up the log.
7. Neither shorthand nor a warning takes a link away, and a warning never adds one.
8. Outside shorthand, a link that joins digits which the catalog always keeps apart is listed to check.

## Other rules
**Characters**
- A space or a hyphen of any script, an en dash, a minus sign and invisible characters count as spaces
  or hyphens. A tab, a line break, an em dash and a wave dash don't, so a designation can't run across
  them.
- Letters and digits are those of any script. Accents matter, but not how they're encoded, and ’ is '.
  The Turkish ı and İ aren't cases of i. An accent or a vowel sign is part of its word, so it's no
  boundary.

**Dates**
- Invisible characters don't hide a date or a comment's `#`, and a date can have any of those hyphens.
- A date that runs into a word, as in 2026-09-13T2130, counts, and its line stays whole as the entry's
  text, with any marks before the date. One that runs into another digit isn't a date.

**Tokens**
- A token has all the parts of its number, and so does the further number that an unknown token takes in,
  as in "UCAC4 12345-6a".
- A token that sticks out of a link or a list is linked by its own longest reading, or else is reported
  whole. So "M31-45" links M31 and is also unknown, and "M42+43+20x" is unknown too.
- A token that lies within a list takes in no further number, so "M65-66 213045" is just M65 and M66.
- Padding isn't ignored within a token's prefix, when deciding what looks like a designation.
- A typo in a prefix is any change to its accents, and at most one slip: two letters swapped or, in a
  prefix of five letters or more, one added, dropped or wrong. A prefix of one or two letters has none.

**Shorthand**
- `and` is in small letters, and `,and` counts as `, and`. A number has further numbers only if nothing
  but hyphens comes between, so "M13, 20--21" has no list and "M13, 20 - 21" has M20.
- A number keeps its leading zeros. Those inside a range are padded as its first is, so "NGC 0098-0100"
  has NGC 0099.

**Links to check**
- A link's spaces and hyphens are compared with the catalog's place by place, so "Sh2-15 5" is listed to
  check against "Sh2-155". Only that line's spellings of that designation count, with any padding, and
  not the object's others. An invisible character counts as a space there. The places between a
  number's padding zeros are counted from its end, so "BD+0 016" is listed to check against "BD+00 16".

**The report**
- Undated entries come first, and times are ignored. A log that's named twice is counted twice.
- Histories are in the catalog's order, and leave out objects that weren't observed.
- Unknown tokens that differ only in spaces, hyphens or case are listed as one.
- A tab is shown as a space, and any other control character as U+FFFD.
- Nothing is printed if a file isn't UTF-8, a log has a date that doesn't exist, or a designation has no
  letter or digit. The message gives the line.
