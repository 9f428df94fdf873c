#!/bin/sh
# Plays the built program, $PROGRAM. It runs in an empty folder.
set -eu

expect_text() {
  grep -qF -- "$1" out || { echo "expected '$1', but got: $(cat out)"; exit 1; }
}

printf 'coat\r\nquit\n' | "$PROGRAM" > out
expect_text 'Martin goes down to the shed'

# Bytes that aren't text, and a very long line, are only ignored.
{ printf '\377\376\n'; head -c 5000000 /dev/zero | tr '\0' 'z'; printf '\ncoat\n'; } | "$PROGRAM" > out
test "$(grep -c 'You ignore that' out)" = 2
expect_text "It's 9:00."

# The best day there is, and then the day in the basket.
printf '%s\n' coat newspaper recipe letter typewriter wireless jigsaw cardigan stay boots 'what if' |
  "$PROGRAM" > out
expect_text 'They had 7 of the 7 conversations'
expect_text 'Suppose that you had slept in the basket all day.'

# The longest search is for a hint at breakfast. It takes about a hundredth of a second, and these
# may take a fifth each.
began=$(date +%s)
yes hint | head -n 100 | "$PROGRAM" > out
test "$(grep -c 'You open one eye' out)" = 100
test $(($(date +%s) - began)) -le 20

# Each answer is printed while the input is still open, as it is at a keyboard.
mkfifo keys
"$PROGRAM" < keys > out &
exec 3> keys
echo coat >&3
for _ in $(seq 100); do
  grep -qF "It's 9:00." out && break
  sleep 0.1
done
expect_text "It's 9:00."
exec 3>&-
wait $!
