#!/bin/sh
# Runs the built program, $PROGRAM, with its files reached by links, pipes and redirected output.
# standard_error.sh does the same for standard error.
. "$(dirname "$0")/helpers.sh"
copy_example

features() { space --format features "$@"; }
space --table table --proof proof.svg 2> report

# A font can come from a pipe, as when another program renders it.
expect_code 0 bash -c '"$PROGRAM" space <(cat font) rules --table piped'
cmp table piped

# A link to an input is refused like the input itself.
ln font hard
ln -s rules soft
mkdir folder
for output in hard soft folder/../font; do
  for option in --table --proof; do
    expect_code 2 space $option $output
  done
done

expect_code 2 features --table hard

# So is the file behind an input that's named by a link.
expect_code 2 "$PROGRAM" space font soft --table rules

# The proof sheet can't replace the table by a link that leads nowhere until the table is saved.
# The table's warnings and summary come before the refusal.
ln -s new.table early
expect_code 2 space --table new.table --proof early 2> refusal
cmp table new.table
{ cat report; echo 'accent-spacing: early would overwrite new.table'; } | diff - refusal

# What's printed is an output too, so it can't go into an input, or be replaced by the proof sheet.
for command in space measure; do
  for input in font rules hard soft; do
    expect_code 2 "$PROGRAM" $command font rules 1<> $input
    expect_code 2 "$PROGRAM" $command font rules >> $input
  done
done

expect_code 2 features >> soft
expect_code 2 features --proof printed > printed
expect_code 2 space --proof printed > printed
expect_code 0 space --proof proof.svg > printed
cmp table printed

# Standard output is free for the proof sheet if the table goes elsewhere.
expect_code 0 space --table table --proof /dev/stdout > printed
cmp proof.svg printed

# A terminal can be both an input and the output, since printing there overwrites nothing.
python3 - <<'END'
import os, pty, subprocess
keyboard, terminal = pty.openpty()
os.write(keyboard, b"clearance 64\nreference n n\n\4")
command = [os.environ["PROGRAM"], "space", "font", "/dev/stdin"]
subprocess.run(command, stdin=terminal, stdout=terminal, stderr=subprocess.DEVNULL, check=True, timeout=60)
END

# Output that's lost is reported.
if [ -w /dev/full ]; then
  expect_code 3 space > /dev/full
  expect_code 3 features > /dev/full
  expect_code 3 "$PROGRAM" measure font rules > /dev/full
fi

expect_inputs_unchanged
