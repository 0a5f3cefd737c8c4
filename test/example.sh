#!/bin/sh
# Runs the built program, $PROGRAM, on the example that README.md uses.
set -eu

example=$(dirname "$0")/../example
cp "$example/czech.font" "$example/czech.rules" .

expect_line() {
  grep -qxF -- "$2" "$1" || { echo "expected the line '$2' in $1, but got: $(cat "$1")"; exit 1; }
}

expect_code() {
  expected=$1
  shift
  code=0
  "$@" 2> messages || code=$?
  [ $code = "$expected" ] || { echo "expected exit code $expected, but got $code: $*" >&2; exit 1; }
}

"$PROGRAM" space czech.font czech.rules --table table --proof proof.svg 2> messages
expect_line table 'pair ď k 161'
expect_line table 'pair ď ¹ 97'
expect_line messages 'warning: ď ? is locked at a gap of 31, under the clearance'
cp messages report
python3 -c 'import xml.dom.minidom; xml.dom.minidom.parse("proof.svg")'

"$PROGRAM" measure czech.font czech.rules | cut -f 1-3 | tr '\t' ' ' > gaps
expect_line gaps 'ď k -97'

# A font can come from a pipe, as when another program renders it.
bash -c '"$PROGRAM" space <(cat czech.font) czech.rules --table piped' 2> messages
cmp table piped

# A link to an input is refused like the input itself.
ln czech.font hard
ln -s czech.rules soft
mkdir folder
for output in hard soft folder/../czech.font; do
  for option in --table --proof; do
    expect_code 2 "$PROGRAM" space czech.font czech.rules $option $output
  done
done

# So is the file behind an input that's named by a link.
expect_code 2 "$PROGRAM" space czech.font soft --table czech.rules

# The proof sheet can't replace the table by a link that leads nowhere until the table is saved.
# The table's warnings and summary come before the refusal.
ln -s new.table early
expect_code 2 "$PROGRAM" space czech.font czech.rules --table new.table --proof early
cmp table new.table
{ cat report; echo 'accent-spacing: early would overwrite new.table'; } | diff - messages

# What's printed is an output too, so it can't go into an input, or be replaced by the proof sheet.
for command in space measure; do
  for input in czech.font czech.rules hard soft; do
    expect_code 2 "$PROGRAM" $command czech.font czech.rules 1<> $input
    expect_code 2 "$PROGRAM" $command czech.font czech.rules >> $input
  done
done

expect_code 2 "$PROGRAM" space czech.font czech.rules --proof printed > printed
expect_code 0 "$PROGRAM" space czech.font czech.rules --proof proof.svg > printed
cmp table printed

# Standard output is free for the proof sheet if the table goes elsewhere.
expect_code 0 "$PROGRAM" space czech.font czech.rules --table table --proof /dev/stdout > printed
cmp proof.svg printed

# A terminal can be both an input and the output, since printing there overwrites nothing.
python3 - <<'END'
import os, pty, subprocess
keyboard, terminal = pty.openpty()
os.write(keyboard, b"clearance 64\nreference n n\n\4")
command = [os.environ["PROGRAM"], "space", "czech.font", "/dev/stdin"]
subprocess.run(command, stdin=terminal, stdout=terminal, stderr=subprocess.DEVNULL, check=True, timeout=60)
END

# Output that's lost is reported.
if [ -w /dev/full ]; then
  expect_code 3 "$PROGRAM" space czech.font czech.rules > /dev/full
  expect_code 3 "$PROGRAM" measure czech.font czech.rules > /dev/full
fi

# The feature file has the table's report, and is kept from the inputs in the same ways.
features() { "$PROGRAM" space czech.font czech.rules --format features "$@"; }
expect_code 0 features --table czech.fea
expect_line czech.fea 'pos \dcaron \k 161;'
cmp report messages
expect_code 2 features --table hard
expect_code 2 features >> soft
expect_code 2 features --proof printed > printed
if [ -w /dev/full ]; then expect_code 3 features > /dev/full; fi

cmp czech.font "$example/czech.font"
cmp czech.rules "$example/czech.rules"
