# Reviews

## 2027-01-07, at b26a841 (after padding)

### What I tried
- By hand: padding where it meets shorthand, times, decimals and ids of several numbers (BD, PK, MCG, Sh2);
  prose that resembles a designation; date shapes; byte-order marks, UTF-16, an empty catalog, a folder, and
  standard input twice. "Before padding" below is a build of c66ace5.
- 90,000 generated entries against a separate model of README.md's rules for links, and 100,000 with and
  without padding on a designation's first number: no difference. 3,000 runs on odd Unicode: no panic.
- A million padded objects and entries (6 s), 480,000 asteroids, 200,000 2MASS ids, and very long lines.

### Bugs
Both need a catalog with a number that's all zeros and then another number, as the BD's zone +00 has.

**1. An observation is filed under another star, with no warning.**

| Catalog lines | Log | Right answer | What the program did |
|-|-|-|-|
| `BD+00 16` | `BD+16 1592` | No object, and `BD+16` is unknown, as README.md's "Limits" says and as it was before padding | Links BD+00 16 |
| `BD+01 234`, `BD+00 1234`, `BD+00 1` | `BD+1 234` | BD+01 234, from which it differs only in padding. If it's taken to leave several objects, then no object, and an unknown token | Links BD+00 1 |

In both, the report has no unknown designation and no link to check. The ticket says that only padding is
ignored, and that a number that's all zeros is 0. So BD+00 16 is BD+0 16, star 16 of zone 0, and neither
entry mentions that zone. The result does follow from README.md's limit on spaces between digits, but
that limit doesn't warn of it, and no keeper would want it.

With the catalog `BD+00 1` to `BD+09 4000` (ten zones of 4,000 stars), and each star logged once with its
zone unpadded, 3,591 entries go to a wrong star with no warning. Before padding, none did.

**2. Exact catalog spellings flood "Links to check".**
- Input: the catalog lines `BD+05 1668` and `BD+00 5`, and the log `BD+05 1668`.
- Right answer: that link and nothing to check, as before padding. The entry doesn't run on past BD+00 5,
  and "padding alone never puts a link under Links to check".
- The program lists `"BD+05 1668" was read as BD+05 1668, not BD+00 5`. With those 40,000 stars logged just
  as the catalog spells them, it lists 36,000 links to check, where it listed none. Real warnings are lost
  among them.

### For the owner to decide
I saw each of these. They follow the written rules, but could hurt a keeper. Worst first:

1. **Padding after a hyphen can link the wrong object.** NOTES.md's open question and README.md say only that
   `Sh2-0155` isn't linked. But with `PK 1-6.1` and `PK 10-6.1` in the catalog, `PK 001-06.1` links PK 10-6.1.
   With `MCG+01-10-011` and `MCG+00-11-011`, `MCG+1-10-11` links the second. Both are listed to check, and
   both were unknown before padding. By the ticket's "any number", each would link the first of its two.
2. **A number in prose can take another object's place, with no warning.** With `30 Leo` in the catalog,
   `21:30 Leo Triplet` links it and not Leo Triplet. So does `mag 6.7 Iris Nebula` with `7 Iris`. With
   `37 And`, `M36, 37 and 38` links that star, and loses M37 and M38.
3. **Other chance links have no warning either.** `5°C 80% humidity` links C 80, and `-2°C 01:30` links C 1.
   `a M4 sketch` links AM 4 and not M4. `BD+16 1592` links a catalog's `BD+1 6`, as it did before padding.
4. **An unread date leaves its night under the date above,** with no warning: `"2026-09-14",M31` from a
   spreadsheet, `| 2026-09-15 | M31 |`, `• 2026-09-20 M31` and `13.09.26 M31`.
5. **Shorthand reads dates and counts as objects,** though the report shows it: `M13, 05 Sep` now links M5,
   and `M31, 36 × 60s` links M36.
6. **Some mentions are neither linked nor listed.** Besides those that you've settled, there are
   `NGC (224)`, `观测NGC 224`, and everything in a UTF-16 log of ASCII text with no byte-order mark, which
   exits with 0.
7. **Many prefixes that start alike are slow.** 100,000 objects such as `Survey field qwerty 1`, and 20,000
   entries such as `surveyfieldasdfgh 3`, take 90 s. I know of no real catalog like that.

## 2027-01-07, at 56fee2b (a second look at the same code)
The two bugs above are still open, and aren't repeated here.

### What I tried
- 120,000 generated entries, 17,000 of them with lists, against a separate model of README.md's rules for
  links, shorthand and links to check. The catalogs had 1 to 600 lines, some in Cyrillic or Chinese. I also
  shuffled the catalog, joined entries with `;`, used other spaces and hyphens, and turned shorthand off:
  no difference that the rules don't give.
- By hand: observers' prose against all the Messier, NGC and IC numbers; comets and asteroids; subscripts,
  superscripts and full-width digits; other line breaks, and odd dates.
- Options, odd file names, pipes, a link, closed input and output, a file cut short, joined catalogs, and a
  report given back as a log: nothing wrong.
- 20,000 logs with a million entries, out of date order (2 s), 1.3 million asteroids (8 s), and 1.5 million
  objects with long ids (14 s, 5 GB).

### Bug
**A designation is found inside a longer one whose number is in subscript digits.** That's how asteroids'
provisional designations are printed, as in 2004 MN₄.

| Catalog lines | Log | Right answer | What the program did |
|-|-|-|-|
| `2004 MN`, `2004 MN4` | `2004 MN₄` | Not 2004 MN, which is another asteroid. Either 2004 MN4, or an unknown token | Links 2004 MN |
| `2012 DA₁`, `2012 DA₁₄` | `2012 DA₁₅` | No object, and an unknown token, as when all three have plain digits | Links 2012 DA₁ |

In both, the report has no unknown designation and no link to check. SPEC.md says that a match counts only
with no letter or digit on either side, so that M3 is never found inside M31. Neither README.md nor NOTES.md
says that a subscript isn't a digit. A superscript is treated alike, but there an owner could want it, since
`M3¹` may be M3 with a footnote.

### For the owner to decide
I saw each of these. They follow the written rules, but could hurt a keeper. Worst first:

1. **A link that lacks the catalog's hyphen between digits isn't listed to check,** though one that adds a
   hyphen is. `Sh 29` and `Sh 264`, the short forms of Sh2-29 and Sh2-264, link Sh2-9 and Sh2-64. In a
   catalog that has Minkowski's `M 2-9` but not Messier 29, `M29` links M 2-9.
2. **Part of a comet's or an asteroid's designation can link a deep-sky object.** `C/2016 M1 (PANSTARRS)`
   links M1, and only `C/2016` is listed as unknown. `2000 CR105` links Cr 105, with no warning at all.
3. **A name's last letter can join the next word, with no warning.** With `Cen A` and `A 30` in the catalog,
   `Cen A 30 minutes` links both, and `Sirius B 10 arcsec` links B 10 in the same way. `Leo I - I think`
   links Leo II and not Leo I. `NGC 3,372` links NGC 3, also with no warning.
4. **More mentions are neither linked nor listed:** `NGCs 869 and 884`, `N.G.C. 224`, `NGC no. 224`,
   `**NGC** 224`, and `NGC 224` where a wrapped line breaks after `NGC`. `NGC 7317, 7318A, 7319 and 7320`
   has only its first object, and `M36–M38` lacks M37.
5. **Shorthand prefers the completed number whenever the catalog has it,** and a full NGC nearly always does.
   So `NGC 5128/253` links NGC 5253 and not NGC 253. `Sh2-155/2-157` links all of Sh2-152 to Sh2-157. The
   report shows how each was read.
6. **A form feed, a vertical tab or U+2028 doesn't end an entry.** Word processors write those for page and
   line breaks. A date after one is passed over, so its night is filed under the date above.
7. **The largest catalog depends on its alphabet.** 500,000 objects with long ids are accepted, but are
   refused as needing over 4 GB once 17 lines of Latin, Greek, Cyrillic and Chinese names are added.
