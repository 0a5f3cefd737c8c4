#!/bin/sh
# Runs the built program, $PROGRAM, on the example that README.md uses.
set -eu

example=$(dirname "$0")/../example
cp "$example/czech.font" "$example/czech.rules" .

expect_line() {
  grep -qxF -- "$2" "$1" || { echo "expected the line '$2' in $1, but got: $(cat "$1")"; exit 1; }
}

expect_code() {
  expected=$1
  shift
  code=0
  "$@" 2> messages || code=$?
  [ $code = "$expected" ] || { echo "expected exit code $expected, but got $code: $*" >&2; exit 1; }
}

"$PROGRAM" space czech.font czech.rules --table table --proof proof.svg 2> messages
expect_line table 'pair ď k 161'
expect_line table 'pair ď ¹ 97'
expect_line messages 'warning: ď ? is locked at a gap of 31, under the clearance'
python3 -c 'import xml.dom.minidom; xml.dom.minidom.parse("proof.svg")'

"$PROGRAM" measure czech.font czech.rules | cut -f 1-3 | tr '\t' ' ' > gaps
expect_line gaps 'ď k -97'

# A font can come from a pipe, as when another program renders it.
bash -c '"$PROGRAM" space <(cat czech.font) czech.rules --table piped' 2> messages
cmp table piped

# A link to an input is refused like the input itself.
ln czech.font hard
ln -s czech.rules soft
mkdir folder
for output in hard soft folder/../czech.font; do
  for option in --table --proof; do
    expect_code 2 "$PROGRAM" space czech.font czech.rules $option $output
  done
done

# So is the file behind an input that's named by a link.
expect_code 2 "$PROGRAM" space czech.font soft --table czech.rules

# The proof sheet can't replace the table by a link that leads nowhere until the table is saved.
ln -s new.table early
expect_code 2 "$PROGRAM" space czech.font czech.rules --table new.table --proof early
cmp table new.table

# Output that's lost is reported.
if [ -w /dev/full ]; then
  expect_code 3 "$PROGRAM" space czech.font czech.rules > /dev/full
  expect_code 3 "$PROGRAM" measure czech.font czech.rules > /dev/full
fi

cmp czech.font "$example/czech.font"
cmp czech.rules "$example/czech.rules"
