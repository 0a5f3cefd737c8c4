#!/bin/sh
# Runs the built program, $PROGRAM, with standard error redirected where it could do harm or be lost.
. "$(dirname "$0")/helpers.sh"
copy_example

space --table table --proof sheet 2> report
grep -q '^warning: ' report

# An output can't replace the warnings, under any name. The reason is all that's written.
: > out
ln -s out soft
ln out hard
for name in out ./out soft hard; do
  for options in "--table $name --proof new" "--proof $name" "--table new --proof $name" \
    "--format features --table $name"; do
    expect_code 2 space $options > printed 2> out
    echo "accent-spacing: $name would overwrite the file that standard error goes to" | diff - out
    [ ! -s printed ]
    [ ! -e new ]
  done
done

# Nothing is added to an input: not the warnings, a mistake or the refusal.
ln -s rules soft.rules
ln font hard.font
for input in font rules soft.rules hard.font; do
  for arguments in "measure font rules" "space font rules" "space font rules --table new" \
    "space font rules --proof new" "space font rules --table $input" "space rules font"; do
    expect_code 2 "$PROGRAM" $arguments > printed 2>> $input
    expect_code 2 "$PROGRAM" $arguments > printed 2<> $input
    expect_code 2 "$PROGRAM" $arguments >> $input 2>&1
    [ ! -s printed ]
    [ ! -e new ]
    expect_inputs_unchanged
  done
done

# Nor is a wrong command line, which goes by the files' own names.
for input in font rules soft.rules; do
  for arguments in "space font rules --format fea" "space --table new ./font ./rules --wrong"; do
    expect_code 2 "$PROGRAM" $arguments 2>> $input
    expect_inputs_unchanged
  done
done

# Nor is the news that the other input can't be looked at.
ln -s loop loop
expect_code 2 "$PROGRAM" space loop rules 2>> rules
expect_inputs_unchanged

# In any other file, what's wrong is still said.
expect_code 2 "$PROGRAM" space loop rules 2> out
grep -q loop out
expect_code 2 space --table out --wrong 2> out
grep -q -e --wrong out

# A stream isn't replaced, so the warnings can share it with an output.
expect_code 0 space > out 2>&1
cat table report | cmp - out
ln -s /dev/stdout stream
for name in /dev/stdout /dev/stderr /dev/fd/2 stream; do
  expect_code 0 space --table $name > out 2>&1
  cat table report | cmp - out
  expect_code 0 space --table table --proof $name > out 2>&1
  cat report sheet | cmp - out
done

expect_code 0 space --table /dev/null 2> /dev/null

# If the warnings or the summary are lost, the outputs are still saved, and the exit code is 3.
grep -v '^lock' rules > quiet.rules
expect_lost_report() {
  rm -f new new.svg
  expect_code 3 space --table new --proof new.svg
  cmp table new
  cmp sheet new.svg
  expect_code 3 space > printed
  cmp table printed
  expect_code 3 "$PROGRAM" space font quiet.rules --table new
}

if [ -w /dev/full ]; then expect_lost_report 2> /dev/full; fi
expect_lost_report 2>&-

# This pipe's reader has gone.
mkfifo pipe
expect_lost_report 3<> pipe 2> pipe 3>&-

# A proof sheet that's refused after that gives the refusal's code.
ln -s late.table early
expect_code 2 space --table late.table --proof early 2>&-
cmp table late.table
