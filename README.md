# crossid

An observing log may call one object "M31", "M 31", "NGC 224" or "Andromeda Galaxy". crossid reads a
season's logs with a catalog of those names, and works out which objects each entry mentions. It prints a
history of each object's observations, and lists whatever looks like a designation but isn't in the catalog,
so that you can fix a typo or add a variant.

Spaces, hyphens, letter case and zeros that pad a number don't matter. A designation only counts if it has
no letter or digit on either side, so M3 is never found inside M31.

## Running it
You need a catalog, such as example/catalog.txt:

    # An object on each line. The first designation is the one that the report uses.
    M3 | Messier 3 | NGC 5272
    M31 | Messier 31 | NGC 224 | Andromeda Galaxy
    NGC 22

You also need a log, such as example/autumn.log:

    2026-09-12
    21:10 m-3 low in the west, 120x
    23:40 M 31 (NGC 224), with M32 beside it
    2026-10-03 Andromeda Galaxy by eye. Tried NCG 22.
    M3 1 hour before it set

Build the program and run it, from the top of this project:

    stet build
    tmp/main example/catalog.txt example/autumn.log

It prints this report:

    Entries (4)
      2026-09-12  example/autumn.log:2  M3
      2026-09-12  example/autumn.log:3  M31
      2026-10-03  example/autumn.log:4  M31
      2026-10-03  example/autumn.log:5  M31

    Objects observed (2 of 3)
      M3 (1 entry)
        2026-09-12  example/autumn.log:2  21:10 m-3 low in the west, 120x
      M31 (3 entries)
        2026-09-12  example/autumn.log:3  23:40 M 31 (NGC 224), with M32 beside it
        2026-10-03  example/autumn.log:4  Andromeda Galaxy by eye. Tried NCG 22.
        2026-10-03  example/autumn.log:5  M3 1 hour before it set

    Unknown designations (2)
      M32  example/autumn.log:3
      NCG 22  example/autumn.log:4

    Links to check (1)
      example/autumn.log:5  "M3 1" was read as M31, not M3

"Entries" gives each entry's objects, in order of date, and "Objects observed" gives each object's history.
The sections after those are for you to go through. Here the catalog lacks M32, `NCG 22` is a typo, and
line 5 was meant to be about M3, which a comma after `M3` would make clear. If a log has lists such as
`M81/82`, a last section shows how they were read.

You can give any number of logs after the catalog, and `-` stands for standard input. With `--no-shorthand`,
lists and ranges aren't read. The program exits with 0 if it wrote a report, even one with unknown
designations. It exits with 2 if an argument or a file can't be used, and with 3 if the report couldn't be
written.

The next sections give the rules. Read "Limits" before you rely on a report, since ordinary prose can
mislead the program. "What's proved and what's tested" comes last.

## Writing a catalog and a log
Both files are UTF-8 text.

- **The catalog** has an object on each line, with its designations separated by `|` or tabs. The report
  uses the first. A line that starts with `#` is a comment. `M31` already covers `M 31`, `m-31` and `M031`,
  but `Messier 31` and `NGC 224` are variants that you have to list.
- **A log** has an entry on each line. A line may start with a date, which holds until the next date in that
  file. A line that's blank, or has only a year-first date, isn't an entry.

Where designations overlap, the leftmost and then the longest wins, so `Orion Nebula` doesn't also link Orion.

## Dates
- A date is a four-digit year, and then a month and a day of one or two digits each, joined by two hyphens,
  two `/` or two `.`, as in `2026-09-13`, `2026/9/13` or `2026.09.13`. It's printed as YYYY-MM-DD, and the log
  is refused if it doesn't exist.
- It may follow any run of characters that are neither letters nor digits, as in `# 2026-09-13`,
  `"2026-09-13",M31` or `| 2026-09-13 | M31 |`. That run is left out of the entry's text along with the
  date, and so is any run of `]`, `)`, `*`, `"`, `'`, `”` and `’` that touches its end. Other marks stay, so
  that last entry's text is `| M31 |`.
- With the year last, as in `03/04/2026`, nobody can tell the day from the month. Such a date isn't read or
  checked, and its line stays whole. That line and those below it are undated until the next date.

## Unknown designations
A *token* is a prefix and then a number. It's listed as unknown if it's neither linked nor part of a list.

The prefix can be one that your catalog uses or a common one (NGC, Abell, 3C), also with a typo (`Mesier 31`),
and can have `.`, `:`, `#`, `_` or `+` after it (`Mel. 111`). Any other word of letters counts if it's in
capitals (`XYZ 12`) or touches the number (`xyz12`), apart from a few such as ISO and SQM. A name that isn't a
prefix and a number, such as `47 Tuc` or `Crab Nebula`, is linked if it's in the catalog, but is never listed
as unknown.

If spaces and then five or more digits follow an unknown token, it takes in that one further number
(`Gaia DR3 123456789`), unless a link has those digits. A linked designation takes in nothing, so
`M31 213045` is just M31.

## Links to check
Spaces inside a designation never matter and the longest reading wins, so ordinary text can spell one by
chance. Such a link is still made, but any of four rules lists it under "Links to check":

1. **It runs on past** the number of another object, as in `"M3 1" was read as M31, not M3`. A shorter reading
   that itself joins digits, as in the third rule, doesn't count. So `BD+16 1592` doesn't run on past BD+01 6.
2. **It splits digits.** It has a space or a hyphen between two digits, where no catalog spelling of that
   designation has either, as in `"M4 2" was read as M42`.
3. **It joins digits.** It has two digits together, where every catalog spelling of that designation has a
   space or a hyphen between them, as in `"Sh 29" was read as Sh2-9`. `Sh2 9` isn't listed, and nor is `Sh29`
   once Sh2-9's line has that variant.
4. **It has a stray letter.** It starts with one small letter (a to z), spaces and a digit, and every catalog
   spelling of that designation starts with a capital, as with the `m 3` of "I'm 3 hours in".

The last three rules give a link one line at most, and none if the first gave it one. An entry's lines are in
the order that its links start.

## Shorthand
`M81/82`, `NGC 7331, 7335 and 7337` and `M36-38` name several objects each. **These rules are guesses,** so
the report's last section, which is left out if it's empty, shows how each list was read:

    Shorthand (2)
      log:1  "M81/82" was read as M81 | M82
      log:2  "M36-38" was read as M36 | M37 (unknown) | M38

A number that the catalog has is linked, with no line under "Links to check". One that it lacks is an
unknown designation. A token that lies wholly within a list, such as `M65-66`, isn't unknown.

- **A list** starts at a link that ends in digits (0 to 9). They're its first number, and the text before
  them is its stem, such as `NGC ` or `Sh2-`. It goes on while a joiner and then a number or a range
  follow. The joiners are `/`, `+`, `&`, `,`, `and` and `, and`, with any spaces around them. Each number
  stands for the stem and that number.
- **A range** is two numbers that touch one hyphen, where the second is one to nine higher. It stands for
  each number from the first to the second, and may begin with the list's first number.
- **A short number,** after `/` or a range's hyphen, replaces the last digits of the number before it, as
  that was read. So `NGC 4038/9` has NGC 4039, and `M36-8` ends at M38. But a lone number after `/` is
  taken as written if the catalog has only that reading, as in `M108/97`.

**Write `;` to end a list,** as in `M13; 20 meteors`. A list also ends before a number or a range that:
- runs into a letter or digit, or has `.` or `:` and a digit after it (`M13, 20x`, `M57, 21:40`)
- has hyphens and further numbers but isn't a range (`M95-96-105`, `M13, 20-40`)
- is part of another link, or of an unknown token that starts elsewhere (`M31 and 47 Tuc`)

After any joiner but `/`, it also ends before one that:
- doesn't start with as many digits as the number before it, or one more (`M27 and 2 meteors`)
- has `"`, `'`, `’`, `°` or `%` directly after it
- is followed by spaces and one of these whole words, in any case: x, mm, inch, s, sec, seconds, min,
  mins, minutes, h, hours, mag, deg, degrees, stars, subs, frames, UT

## Padding
Zeros at the start of a number don't matter, in the log or in the catalog. So `NGC 0891` links NGC 891,
`M31` links a catalog's M031, and `PK 064+05.1` links PK 64+5.1. A number is a run of the digits 0 to 9, and
one that's all zeros is 0. No other zero is ignored, so `NGC 2240` and `NGC 2024` never link NGC 224.

- **Such zeros still count** after a digit and a point (`KOI-701.03` isn't KOI-701.3), and in a number that
  begins the designation (`22:07 Iris Nebula` doesn't link 7 Iris).
- **A spelling that the catalog lists,** zeros and all, names its own line, so `Field 7` and `Field 07` can
  be different objects. Any other is linked if ignoring the padding leaves just one object. If it leaves
  several, as `Field 007` does there, it's treated as one that the catalog lacks.
- **A zone of zeros has to be written exactly.** Where a catalog spelling has a number that's all zeros, then
  spaces or hyphens, and then another number, ignoring padding never leads to it. So `bd+00-16` links
  BD+00 16, but `BD+16 1592` and `BD+0 16` don't.
- **A padded link is like any other,** with or without `--no-shorthand`. It can start a list, whose numbers
  are looked up in the same way. Padding alone never puts a link under "Links to check", or takes one off.
- **The report** quotes the log as it's written, and names each object as the catalog does. Unknown
  designations that differ only in padding are listed as one, under the first spelling.

## Subscripts and other scripts
The subscripts ₀ to ₉ are digits, so `2004 MN₄` doesn't link 2004 MN. Like the digits of other scripts, they
don't equal 0 to 9 and aren't read in dates or shorthand, and their zero isn't padding. So `2004 MN₄` doesn't
link 2004 MN4 either, until you list it as a variant. A superscript isn't a digit, so `M3¹` links M3.

## Limits
**Some links are wrong, with no warning.**
- Any mention counts as an observation, even "M31 not seen".
- Prose can spell an object, if the catalog has it. "5°C 80% humidity" links C 80, "21:30 Leo Triplet" links
  30 Leo, "Cen A 30 minutes" also links A 30, "NGC 3,372" links NGC 3, and the comet "C/2020 M3" links M3.
- A variant quiets every spelling that groups its digits that way. Once Sh2-9's line has `Sh29`, `Sh 29` isn't
  listed to check either.
- Only a list's first link can be listed to check, so `Sh 21, 29` has a line for Sh2-1 and none for Sh2-9.

**Some mentions are neither linked nor listed.**
- The program misses `NGC (224)`, `NGCs 869 and 884`, `NGC no. 224`, `NGC/224`, and a prefix with a tab or an
  em dash after it.
- It misses a designation that wraps over a line, the M37 of `M36–M38`, and a number after the end of a list.
- It misses `4U 1700-37` if the catalog has nothing from 4U.
- It misses everything in a UTF-16 log of plain English with no byte-order mark, and doesn't refuse that log.

**The unknown designations can be misleading.**
- Equipment such as `EQ6` is listed as unknown, and so is a formula such as `H₂O`.
- An unknown token doesn't take in a further number of under five digits, so `BD+16 1592` is listed as
  `BD+16`. If the catalog has BD+01 6, it links that instead, with a line to check.

**Some dates aren't read, so their entries keep the date above.**
- A form that isn't under "Dates", such as `13 Sep 2026`, is plain text. So is a date after a word or a
  number, as in `since 2026-09-01`, `1. 2026-09-13` or a table's second column.
- A form feed doesn't end an entry, so a date after one in mid-line is text.

**Shorthand can guess wrong either way.**
- A count or a unit that isn't among those under "Shorthand" is read as an object, so `M13, 20 meteors` and
  `M13, 20″` link M20. So do `M13/20 min` and `M13-20 min`, since units only count after the other joiners.
- `M13, 05 Oct` is read as having M5, and `NGC 5128/253` as having NGC 5253 if the catalog has that.
- A list that ends too soon gives no warning. `M81, 82, 3`, `M8, 108`, `M81 or 82` and `M36 - 38` each lose
  their last number. So does `M81 and 82` if the catalog has a designation such as `And 1`, though `and 82` is
  then listed as unknown.
- A list never starts at an unknown token, so `M82/81` links nothing if the catalog lacks M82.
- Digits are counted as they're written, so `M081/82` has M82 but `M081, 82` has no list.

**A space or a hyphen between digits doesn't start a new number,** since those never change which object is
named.
- The longest reading wins, so "M3 1 hour" is about M31 if the catalog has it. That comes before shorthand
  too, so `M4-5` is M45 if the catalog has it.
- Messier's `M 17` and Minkowski's `M 1-7` are one designation. A catalog that has both is refused, and you
  have to rename one.
- `NGC 2 024` is NGC 2024, and `M0 31` is M31, with a line to check.
- `Sh2-0155` isn't Sh2-155, and stays unknown. `PK 001-06.1` isn't PK 1-6.1, and links PK 10-6.1 if the catalog
  has that, with a line to check. You can list such spellings as variants.

**Padding has some awkward corners.**
- Only the catalog's spaces mark a zone of zeros. So a log's `BD+00 16` links BD+01 6 if the catalog has only
  that star, with a line to check. And a catalog's `BD+0016` is just BD+16 with padding, even as a variant.
- You can list `BD+0 16` as a variant, but not if the catalog has BD+01 6, which is the same designation.
- If a spelling has a zone of zeros, all of its zeros have to be exact, and any run of zeros counts as a zone,
  even decimals. So `MCG+1-00-011` doesn't link MCG+01-00-011, nor `PN G1.0-02.6` PN G001.0-02.6.
- A spelling that leaves several objects isn't one for a link to run on past. So if the catalog has `Field 7`,
  `Field 07` and `Field 7a`, then `Field 7 a` is listed to check and `Field 007 a` isn't.

**Everything is held in memory.**
- 100,000 entries against 50,000 objects take about a second and 130 MB. A million against a million take
  about ten seconds and 2 GB, or 2.3 GB if each has a short list. If every number in the catalog is padded,
  the program is about a fifth slower and takes a tenth more memory.
- A million stars such as BD+16 1592, each logged once, take about six seconds and 800 MB.
- A catalog of long ids can have about 500,000 objects. 100,000 that each have a Gaia and a 2MASS id take
  800 MB, and 500,000 take nearly 4 GB. A catalog whose search tables would take over 4 GB is refused.
- A designation whose last number is 0 has a reading for each spaced zero after it, as in `Field 0 0 0`. The
  time grows with the square of their number, and is three seconds for 20,000 in a row.

## What's proved and what's tested
`stet prove` proves the statements below for every input, apart from those that are called only tested.
`stet test --scripts` runs the tests, which try examples and generated inputs.

**The catalog**
- Each designation that it lists names the object of its own line. A catalog is refused as invalid just
  when a designation is on two lines, or has no visible letter or digit. Splitting a line into
  designations, and the messages, are only tested.
- Adding or removing a space or a `-`, or changing the case of A to Z, never changes which catalog
  designation a spelling is. Other scripts, spaces and hyphens are only tested, and so are the
  composing of accents, which comes first, and that no other character is ignored.
- A spelling that isn't listed names an object just if ignoring padding leads to that one and no other. It
  leads to each listed spelling but those that have a zone of zeros. Recognizing those is only tested.
- Zeros that pad a number are ignored. Zeros later in a number, or at the start of the designation, always
  count. It's only tested that the zeros of decimals count, and that a number that's all zeros keeps one.

In these proofs, digits with only spaces or hyphens between them are one number. So they don't stop an id
that has several numbers from naming the wrong object (see "Limits").

**An entry**
- Each line of a log that has more than a year-first date and its marks is an entry, and its text is all
  the rest of that line.
- No date in the shapes under "Dates" is passed over. An entry gets the nearest date at or
  above it, or none if that has its year last. A log in UTF-8 is refused just for a year-first date that
  doesn't exist. It's only tested which day a date is read as, which end its year is at, just where it
  ends, and that nothing else is taken for a date.
- An entry is linked to an object only where its text has a spelling that names that object, with no letter
  or digit on either side, or by a list that the report shows. It lists each linked object once, and no other.
- Each spelling that names an object, padded or not, and has no letter or digit on either side is linked,
  unless it overlaps a link that starts further left, or a longer one that starts with it. No link is just
  the start of a longer one of those.†
- A number that follows a prefix (see "Unknown designations") is never passed over: it's in a
  link, an unknown token or a token that was read as a list.† No unknown token is in the catalog. It's
  only tested that a mistyped prefix counts, which part of a designation is its prefix, just where a
  token starts and ends, when it takes in a further number, and that nothing else is called unknown.
- A link that's found to join digits which the catalog keeps apart is listed to check, or else one that
  starts at the same place is. Finding those digits is only tested.
- Shorthand takes away no link, and doesn't change the links to check. Each designation that a list was
  read as is linked if the catalog has it, and is unknown otherwise. With `--no-shorthand`, no list is
  read, and an entry has just its own links and unknown tokens.
- A list starts at a link, and doesn't end inside a word. After that link, none of its numbers or ranges
  starts inside a link or an unknown token that starts elsewhere. The other rules under "Shorthand" are
  only tested: that a list is found at all, where it ends, which numbers it stands for and in what order,
  and that a token within it stops being unknown.

† These hold if the search reports every place where a string occurs. That isn't proved of
extra/multi_search, or of the lines that call it, so it's tested here, against trying every place.

**The report**
- It lists every entry of every log, with all of its objects. The entries are in order of date, and
  sorting them loses none, repeats none, and keeps the order of those that share a date. The line for an
  entry with no object is only tested.
- An object's history has every entry that's linked to it, with its whole text, once and in that
  order, and no other.
- Each unknown token is listed once, with every entry that has it, once, and no other. It's only tested
  that different tokens are never merged into one.
- Each link that was chosen to be checked is listed. The other rules for choosing them, and what their lines
  say, are only tested.
- Each list that was read is quoted, with a name for each of its numbers.

Those claims are about the bytes that go to standard output, when writing them succeeds. It's only tested
that each date, file and line, object's name and heading is printed correctly.

Reading the files and their line endings, joining the logs once each in the order given, and the exit codes
are only tested. The tests compare the tokens, the links, the lists and the whole report with a slow, plain
version (src/plain.tests), on generated logs. Indexes and arithmetic that the compiler doesn't prove safe
are checked at run time, and the proofs say nothing of a run that stops there or runs out of memory.
