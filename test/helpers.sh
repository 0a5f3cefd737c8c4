# What the shell scripts here share. They read it with `.`, so it isn't run as a test itself.
set -eu

example=$(dirname "$0")/../example

# A script may redirect either stream, so a failure is reported on this copy of standard error.
exec 9>&2
fail() { echo "$*" >&9; exit 1; }

expect_code() {
  expected=$1
  shift
  code=0
  "$@" || code=$?
  [ $code = "$expected" ] || fail "expected exit code $expected, but got $code: $*"
}

expect_line() { grep -qxF -- "$2" "$1" || fail "expected the line '$2' in $1, but got: $(cat "$1")"; }

copy_example() {
  cp "$example/czech.font" font
  cp "$example/czech.rules" rules
}

expect_inputs_unchanged() {
  cmp font "$example/czech.font" >&9
  cmp rules "$example/czech.rules" >&9
}

space() { "$PROGRAM" space font rules "$@"; }
