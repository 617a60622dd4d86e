#!/bin/sh
# The time mustn't grow with the square of an entry's length, whatever it's made of.
set -eu
. "$(dirname "$0")/helpers.sh"

survey_catalog > catalog

# Links and unknown tokens.
awk 'BEGIN { for (i = 0; i < 200000; i++) printf "NGC 22, UGC %d, ", i }' \
  | "$PROGRAM" catalog - > report
expect_line '  undated     stdin:1  NGC 22'
expect_line 'Unknown designations (200000)'
test "$(grep -c '^  UGC [0-9]*  stdin:1$' report)" = 200000

# Links to check, and unknown tokens that take in an id.
awk 'BEGIN { for (i = 0; i < 200000; i++) printf "PGC 70 001, Gaia DR3 %d, ", 10000 + i }' \
  | "$PROGRAM" catalog - > report
expect_line 'Links to check (200000)'
test "$(grep -cxF '  stdin:1  "PGC 70 001" was read as NGC 1' report)" = 200000
test "$(grep -c '^  Gaia DR3 [0-9]*  stdin:1$' report)" = 200000

# Many lists, each of which is also a token.
awk 'BEGIN { for (i = 0; i < 100000; i++) printf "NGC 49999-50001, UGC %d; ", i }' \
  | "$PROGRAM" catalog - > report
expect_line '  undated     stdin:1  NGC 49999 | NGC 50000'
expect_line 'Unknown designations (100001)'
expect_line 'Shorthand (100000)'
reading='"NGC 49999-50001" was read as NGC 49999 | NGC 50000 | NGC 50001 (unknown)'
test "$(grep -cxF "  stdin:1  $reading" report)" = 100000

# One long list.
seq -s ', ' 49999 200000 | sed 's/^/NGC /' | "$PROGRAM" catalog - > report
expect_line '  undated     stdin:1  NGC 49999 | NGC 50000'
expect_line 'Unknown designations (150000)'
expect_line 'Shorthand (1)'

# Marks before a date, and then a link that lacks every one of its designation's splits.
printf 'Q%s\n' "$(yes '0 1' | head -n 100000 | tr '\n' ' ')" > split
{ yes '•' | head -n 500000 | tr -d '\n'; printf '2026-09-13 '; tr -d ' ' < split; } > joined
"$PROGRAM" split joined > report
grep -q '^  2026-09-13  joined:1  Q0 1 0 1' report
expect_line 'Links to check (1)'
