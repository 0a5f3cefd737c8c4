#!/bin/sh
# Runs the built program, $PROGRAM, on the example that README.md uses.
. "$(dirname "$0")/helpers.sh"
copy_example

space --table table --proof proof.svg 2> report
expect_line table 'pair ď k 161'
expect_line table 'pair ď ¹ 97'
expect_line report 'warning: ď ? is locked at a gap of 31, under the clearance'
python3 -c 'import xml.dom.minidom; xml.dom.minidom.parse("proof.svg")'

space --format features --table czech.fea 2> messages
expect_line czech.fea 'pos \dcaron \k 161;'
cmp report messages

"$PROGRAM" measure font rules | cut -f 1-3 | tr '\t' ' ' > gaps
expect_line gaps 'ď k -97'

# Each line that README.md shows of the example's rules and outputs is real.
cat rules table report czech.fea > real
sed -n '/^## An example/,/^## The files/p; /^## Exporting/,/^Include it/p' "$example/../README.md" |
  sed -n 's/^    //p' | grep -v -e '^\.\.\.$' -e accent-spacing > shown
[ -s shown ]
while read -r line; do expect_line real "$line"; done < shown

expect_inputs_unchanged
