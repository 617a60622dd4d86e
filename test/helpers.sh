# What the scripts share. Each starts in an empty folder, with the built program in $PROGRAM.

expect_line() {
  grep -qxF -- "$1" report || { echo "the report doesn't have the line '$1'"; exit 1; }
}

# Prints 50,000 objects, each with three designations.
survey_catalog() {
  awk 'BEGIN {
    for (n = 1; n <= 50000; n++) print "NGC " n " | PGC " n + 70000 " | Field " n " Galaxy"
  }'
}

# Prints 100,000 entries. Each of those objects is named in two of them, in three ways, and 100
# unknown tokens recur.
survey_log() {
  awk 'BEGIN {
    for (i = 0; i < 100000; i++) {
      n = i % 50000 + 1
      printf "2026-09-%02d ngc-%d (PGC%d, field %d galaxy), faint at 120x, near UGC %d\n",
        i % 30 + 1, n, n + 70000, n, i % 100
    }
  }'
}
