#!/bin/sh
# The time that the built program, $PROGRAM, takes mustn't grow with the catalog times the log.
set -eu

now_ms() { echo $(($(date +%s%N) / 1000000)); }

# Prints the time that a catalog and a log take, and leaves their report.
time_ms() {
  start=$(now_ms)
  "$PROGRAM" "$1" "$2" > report
  echo $(($(now_ms) - start))
}

# Together they should take about as long as each alone, however fast the machine is.
expect_times_add() {
  alone=$(($(time_ms "$1" /dev/null) + $(time_ms /dev/null "$2")))
  together=$(time_ms "$1" "$2")
  test "$together" -le $((alone * 5 + 2000)) || {
    echo "$1 with $2 took $together ms, but $alone ms one at a time"
    exit 1
  }
}

# A minor planet such as 2004 MN4 has the prefix "2004 MN", so there are thousands of prefixes.
awk 'BEGIN {
  for (year = 1995; year <= 2026; year++) for (a = 65; a <= 90; a++) for (b = 65; b <= 90; b++)
    printf "%d %c%c4\n", year, a, b
}' > minor_planets

# Prints 17,576 lines, each with another three letters in place of %s.
each_word() {
  awk -v line="$1\n" 'BEGIN {
    for (a = 97; a <= 122; a++) for (b = 97; b <= 122; b++) for (c = 97; c <= 122; c++)
      printf line, sprintf("%c%c%c", a, b, c)
  }'
}

each_word 'K%sberg 1' > discoverers
each_word 'The %s Nebula' > names
seq 20000 | sed 's/^/NGC /' > numbers

# Between them, the entries have links, unknown tokens, typos and ordinary words before numbers.
awk 'BEGIN {
  for (i = 0; i < 50000; i++) print "2004 MN4, seeing 3, exposure 30 s, frames 12, magnitude 18.2"
}' > survey

each_word 'K%sbreg 2 and NGC 224, by the Owl Nebula, keeping 4 of stacked 9' > visual

for catalog in names numbers discoverers minor_planets; do
  expect_times_add "$catalog" visual
  expect_times_add "$catalog" survey
done

grep -qxF '  2004 MN4 (50,000 entries)' report
