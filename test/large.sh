#!/bin/sh
# Runs the built program, $PROGRAM, on a survey-sized season and on one very long entry.
set -eu

expect_line() {
  grep -qxF -- "$1" report || { echo "the report doesn't have the line '$1'"; exit 1; }
}

awk 'BEGIN { for (n = 1; n <= 50000; n++) print "NGC " n " | PGC " n + 70000 " | Field " n " Galaxy" }' \
  > catalog

# Each object is named in two entries, in three ways, and 100 unknown tokens recur.
awk 'BEGIN {
  for (i = 0; i < 100000; i++) {
    n = i % 50000 + 1
    printf "2026-09-%02d ngc-%d (PGC%d, field %d galaxy), faint at 120x, near UGC %d\n",
      i % 30 + 1, n, n + 70000, n, i % 100
  }
}' > log

"$PROGRAM" catalog log > report
expect_line 'Entries (100000)'
expect_line '  2026-09-14  log:224  NGC 224'
expect_line 'Objects observed (50000 of 50000)'
expect_line 'Unknown designations (100)'
test "$(grep -c '^  NGC [0-9]* (2 entries)$' report)" = 50000
test "$(grep -c '^  2026-09-..  log:[0-9]*  NGC [0-9]*$' report)" = 100000
test "$(grep -c '^    2026-09-..  log:' report)" = 100000
test "$(grep '^  UGC ' report | grep -o 'log:[0-9]*' | sort -u | wc -l)" = 100000

# One object's history has all of its entries, in order.
awk 'BEGIN { for (i = 0; i < 100000; i++) print "NGC 224" }' | "$PROGRAM" catalog - > report
expect_line '  NGC 224 (100,000 entries)'
sed -n 's/^    undated     stdin:\([0-9]*\)  NGC 224$/\1/p' report > history
seq 100000 | cmp - history

# The time mustn't grow with the square of an entry's length.
awk 'BEGIN { for (i = 0; i < 200000; i++) printf "NGC 22, UGC %d, ", i }' \
  | "$PROGRAM" catalog - > report
expect_line '  undated     stdin:1  NGC 22'
expect_line 'Unknown designations (200000)'
test "$(grep -c '^  UGC [0-9]*  stdin:1$' report)" = 200000

# Nor with the number of its doubtful links and unknown ids.
awk 'BEGIN { for (i = 0; i < 200000; i++) printf "PGC 70 001, Gaia DR3 %d, ", 10000 + i }' \
  | "$PROGRAM" catalog - > report
expect_line 'Links to check (200000)'
test "$(grep -cxF '  stdin:1  "PGC 70 001" was read as NGC 1' report)" = 200000
test "$(grep -c '^  Gaia DR3 [0-9]*  stdin:1$' report)" = 200000

# Nor with the number of its lists, each of which is also a token,
awk 'BEGIN { for (i = 0; i < 100000; i++) printf "NGC 49999-50001, UGC %d; ", i }' \
  | "$PROGRAM" catalog - > report
expect_line '  undated     stdin:1  NGC 49999 | NGC 50000'
expect_line 'Unknown designations (100001)'
expect_line 'Shorthand (100000)'
reading='"NGC 49999-50001" was read as NGC 49999 | NGC 50000 | NGC 50001 (unknown)'
test "$(grep -cxF "  stdin:1  $reading" report)" = 100000

# or with the length of one list.
seq -s ', ' 49999 200000 | sed 's/^/NGC /' | "$PROGRAM" catalog - > report
expect_line '  undated     stdin:1  NGC 49999 | NGC 50000'
expect_line 'Unknown designations (150000)'
expect_line 'Shorthand (1)'

# Nor with the length of a run of zeros, whether it pads a number or comes beside a designation.
printf 'M31\nOrion\nField 0\n007 Iris\n' > zeroed
for format in 'M%s31' 'M31 %s' 'Orion %s' 'Field %s7' '%s7 Iris'; do
  printf "$format\n" "$(head -c 500000 /dev/zero | tr '\0' 0)"
done > zeros
for format in 'M%s31' 'M31 %s' 'Orion %s' '%s7 Iris'; do
  printf "$format\n" "$(yes '0 ' | head -n 200000 | tr -d '\n')"
done >> zeros

"$PROGRAM" zeroed zeros > report
expect_line '  M31 (4 entries)'
expect_line '  Orion (2 entries)'
expect_line '  undated     zeros:4  (no object)'
expect_line '  undated     zeros:5  (no object)'
expect_line '  undated     zeros:9  007 Iris'

# A catalog and a log that pad their numbers differently still link each entry to its own object.
seq -f 'NGC %06g' 50000 > padded
seq -f 'NGC %04g' 50000 | "$PROGRAM" padded - > report
sed -n 's/^  undated     stdin:[0-9]*  //p' report | cmp - padded
expect_line 'Unknown designations (0)'

# 80,000 stars of 20 zones, logged as the catalog spells them, each link their own with no warning.
awk 'BEGIN { for (z = 0; z < 20; z++) for (n = 1; n <= 4000; n++) printf "BD+%02d %d\n", z, n }' > stars
"$PROGRAM" stars stars > report
sed -n 's/^  undated     stars:[0-9]*  //p' report | cmp - stars
test "$(tail -n 1 report)" = 'Unknown designations (0)'

# Without their spaces, they link the same stars, and each is listed to check once.
tr -d ' ' < stars | "$PROGRAM" stars - > report
sed -n 's/^  undated     stdin:[0-9]*  //p' report | cmp - stars
expect_line 'Links to check (80000)'

# The time mustn't grow with the square of a designation's splits, or of the marks before a date.
printf 'Q%s\n' "$(yes '0 1' | head -n 100000 | tr '\n' ' ')" > split
{ yes '•' | head -n 500000 | tr -d '\n'; printf '2026-09-13 '; tr -d ' ' < split; } > joined
"$PROGRAM" split joined > report
grep -q '^  2026-09-13  joined:1  Q0 1 0 1' report
expect_line 'Links to check (1)'

code=0
"$PROGRAM" catalog missing 2> errors || code=$?
test "$code" = 2

# A report that can't be written isn't a success, whether it's long or short.
for file in log /dev/null; do
  code=0
  "$PROGRAM" catalog "$file" > /dev/full 2> errors || code=$?
  test "$code" = 3
done
