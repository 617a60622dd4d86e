#!/bin/sh
# README.md shows the example's catalog and log as they are, and the report that they give.
set -eu
project="$(dirname "$0")/.."

# Prints the indented block that comes after the line of README.md that ends with this text.
block_after() {
  awk -v lead="$1\$" '
    inside && /^[^ ]/ { exit }
    inside && /^ / { printf "%s", blank; print substr($0, 5); blank = ""; started = 1 }
    started && /^$/ { blank = "\n" }
    $0 ~ lead { inside = 1 }
  ' "$project/README.md"
}

mkdir example tmp
block_after 'example/catalog.txt:' | tee example/catalog.txt | diff - "$project/example/catalog.txt"
block_after 'example/autumn.log:' | tee example/autumn.log | diff - "$project/example/autumn.log"

ln -s "$PROGRAM" tmp/main
block_after 'from the top of this project:' | grep -vx 'stet build' | sh > report
block_after 'It prints this report:' | diff - report
