#!/bin/sh
# In a large catalog of stars, just the right links are listed to check.
set -eu
. "$(dirname "$0")/helpers.sh"

# 80,000 stars of 20 zones, logged as the catalog spells them, each link their own with no warning.
awk 'BEGIN { for (z = 0; z < 20; z++) for (n = 1; n <= 4000; n++) printf "BD+%02d %d\n", z, n }' > stars
"$PROGRAM" stars stars > report
sed -n 's/^  undated     stars:[0-9]*  //p' report | cmp - stars
test "$(tail -n 1 report)" = 'Unknown designations (0)'

# Without their spaces, they link the same stars, and each is listed to check once.
tr -d ' ' < stars | "$PROGRAM" stars - > report
sed -n 's/^  undated     stdin:[0-9]*  //p' report | cmp - stars
expect_line 'Links to check (80000)'
