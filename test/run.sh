#!/bin/sh
# Plays the built program, $PROGRAM. It runs in an empty folder.
set -eu

expect_text() {
  grep -qF -- "$1" out || { echo "expected '$1', but got: $(cat out)"; exit 1; }
}

printf 'coat\r\nquit\n' | "$PROGRAM" > out
expect_text 'Martin goes down to the shed'

# Bytes that aren't text, and a very long line, are only ignored.
{ printf '\377\376\n'; head -c 5000000 /dev/zero | tr '\0' 'z'; printf '\ncoat\n'; } | "$PROGRAM" > out
test "$(grep -c 'You ignore that' out)" = 2
expect_text "It's 9:00."
