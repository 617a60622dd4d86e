#!/bin/sh
# The exit code tells a file that can't be read from a report that can't be written.
set -eu
. "$(dirname "$0")/helpers.sh"

survey_catalog > catalog
survey_log > log

code=0
"$PROGRAM" catalog missing 2> errors || code=$?
test "$code" = 2

# A report that can't be written isn't a success, whether it's long or short.
for file in log /dev/null; do
  code=0
  "$PROGRAM" catalog "$file" > /dev/full 2> errors || code=$?
  test "$code" = 3
done
