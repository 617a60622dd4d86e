#!/bin/sh
# A survey-sized season gets its whole report.
set -eu
. "$(dirname "$0")/helpers.sh"

survey_catalog > catalog
survey_log > log

"$PROGRAM" catalog log > report
expect_line 'Entries (100000)'
expect_line '  2026-09-14  log:224  NGC 224'
expect_line 'Objects observed (50000 of 50000)'
expect_line 'Unknown designations (100)'
test "$(grep -c '^  NGC [0-9]* (2 entries)$' report)" = 50000
test "$(grep -c '^  2026-09-..  log:[0-9]*  NGC [0-9]*$' report)" = 100000
test "$(grep -c '^    2026-09-..  log:' report)" = 100000
test "$(grep '^  UGC ' report | grep -o 'log:[0-9]*' | sort -u | wc -l)" = 100000

# One object's history has all of its entries, in order.
awk 'BEGIN { for (i = 0; i < 100000; i++) print "NGC 224" }' | "$PROGRAM" catalog - > report
expect_line '  NGC 224 (100,000 entries)'
sed -n 's/^    undated     stdin:\([0-9]*\)  NGC 224$/\1/p' report > history
seq 100000 | cmp - history
