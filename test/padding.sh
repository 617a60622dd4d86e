#!/bin/sh
# Padding is ignored in a large catalog, and however many zeros there are.
set -eu
. "$(dirname "$0")/helpers.sh"

# A catalog and a log that pad their numbers differently still link each entry to its own object.
seq -f 'NGC %06g' 50000 > padded
seq -f 'NGC %04g' 50000 | "$PROGRAM" padded - > report
sed -n 's/^  undated     stdin:[0-9]*  //p' report | cmp - padded
expect_line 'Unknown designations (0)'

# The time mustn't grow with the square of a run of zeros, whether it pads a number or comes beside a
# designation.
printf 'M31\nOrion\nField 0\n007 Iris\n' > zeroed
for format in 'M%s31' 'M31 %s' 'Orion %s' 'Field %s7' '%s7 Iris'; do
  printf "$format\n" "$(head -c 500000 /dev/zero | tr '\0' 0)"
done > zeros
for format in 'M%s31' 'M31 %s' 'Orion %s' '%s7 Iris'; do
  printf "$format\n" "$(yes '0 ' | head -n 200000 | tr -d '\n')"
done >> zeros

"$PROGRAM" zeroed zeros > report
expect_line '  M31 (4 entries)'
expect_line '  Orion (2 entries)'
expect_line '  undated     zeros:4  (no object)'
expect_line '  undated     zeros:5  (no object)'
expect_line '  undated     zeros:9  007 Iris'
