# crossid

Links the entries of observing logs to the objects of a catalog, however their designations are
spaced, hyphenated or capitalized. It prints each entry's objects, each object's history, and the
tokens that look like designations but aren't in the catalog.

    stet build
    tmp/main example/catalog.txt example/autumn.log

Give it the catalog and then any number of logs, where `-` is standard input. That example prints:

    Entries (4)
      2026-09-12  example/autumn.log:2  M3
      2026-09-12  example/autumn.log:3  M31
      2026-10-03  example/autumn.log:4  M31
      2026-10-03  example/autumn.log:5  M31

    Objects observed (2 of 3)
      M3 (1 entry)
        2026-09-12  example/autumn.log:2  21:10 m-3 low in the west, 120x
      M31 (3 entries)
        2026-09-12  example/autumn.log:3  23:40 M 31 (NGC 224), with M32 beside it
        2026-10-03  example/autumn.log:4  Andromeda Galaxy by eye. Tried NCG 22.
        2026-10-03  example/autumn.log:5  M3 1 hour before it set

    Unknown designations (2)
      M32  example/autumn.log:3
      NCG 22  example/autumn.log:4

    Links to check (1)
      example/autumn.log:5  "M3 1" was read as M31, not M3

It exits with 0 if it wrote a report, even one with unknown tokens, with 2 if an argument or a file
can't be used, and with 3 if the report couldn't be written.

## The files
Both are UTF-8 text.

- **The catalog** has an object on each line, with its designations separated by `|` or tabs. The
  report uses the first. A line that starts with `#` is a comment. `M31` already covers `M 31` and
  `m-31`, but `Messier 31` and `NGC 0224` are variants that you have to list.
- **A log** has an entry on each line. A line may start with a date, as YYYY-MM-DD, which holds until
  the next date in that file.

## What looks like a designation
A prefix and then a number. The prefix can be one that your catalog uses or a common one (NGC, Abell,
3C), also with a typo (`Mesier 31`). Any other word counts if it's in capitals (`XYZ 12`) or touches
the number (`xyz12`), apart from a few such as ISO and SQM. A name that isn't a prefix and a number,
such as `47 Tuc` or `Crab Nebula`, is linked if it's in the catalog, but is never listed as unknown.

## What's proved
- An entry is linked to an object only where its text has one of that object's designations, with no
  letter or digit on either side. That the search misses none, and picks the right one of several that
  overlap, is only tested, against a plain search.
- Adding or removing a space or a `-`, or changing the case of A to Z, never changes which catalog
  designation a spelling is. Other scripts, spaces and hyphens are only tested.
- Adding a designation to the catalog never takes one from another object.
- An entry lists each object that was found in it, once, and no other.
- Every token that was found is linked or marked unknown, and no unknown one is in the catalog.
  Finding the tokens is only tested.
- An object's history has every entry that's linked to it, and no other. Its order, and that it has no
  repeats, are only tested.

Reading the files and their dates, choosing the links to check, and grouping and printing the report
are only tested. Indexes and arithmetic that the compiler doesn't prove safe are checked at run time.

## Size
Everything is held in memory. 100,000 entries against 50,000 objects take about a second and 130 MB, and
a million against a million take about ten seconds and 2 GB.
