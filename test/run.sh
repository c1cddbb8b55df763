#!/bin/sh
# Tests the output and exit codes of the built program, $PROGRAM. It runs in an empty folder.
set -e

# Runs a command, saves what it prints in the files out and err, and checks its exit code.
expect_exit() {
  expected_code=$1
  shift
  code=0
  "$@" > out 2> err || code=$?
  if [ "$code" != "$expected_code" ]; then
    echo "$*: expected exit code $expected_code, but got $code: $(cat err)"
    exit 1
  fi
}

expect_text() {
  grep -qF -- "$2" "$1" || { echo "expected '$2' in $1, but got: $(cat "$1")"; exit 1; }
}

demo=$(dirname "$0")/../demo
python3 "$demo/phrase.py" > phrase.txt
expect_exit 0 "$PROGRAM" --rate 44100 phrase.txt
diff "$demo/phrase.out" out

# The same list on one long line, as Python or JSON would write it.
{ echo '['; tr '\n' , < phrase.txt; echo ']'; } > one_line.txt
expect_exit 0 "$PROGRAM" --rate 44100 one_line.txt
diff "$demo/phrase.out" out

# Ten minutes through a pipe, with no ornament lost and no drift in the timing.
python3 "$demo/phrase.py" 330 | "$PROGRAM" --rate 44100 > out
test "$(grep -c ornament out)" = 990
test "$(grep -c ' main  ' out)" = 2640
expect_text out '600.600  unpitched'

# The same ten minutes in ABC. Each phrase is a bar, and its 11 notes are all in the comments.
python3 "$demo/phrase.py" 330 | "$PROGRAM" --rate 44100 --abc reel > out
test "$(grep -oF 'A~B2"^+35"c e{a}fe2 |' out | wc -l)" -eq 329
test "$(grep '^% [0-9]' out | tr , '\n' | wc -l)" -eq 3630
expect_text out 'A~B2"^+35"c e{a}fe |]'

# The last phrase but one of those ten minutes, which begins at 328 * 1.82 s.
python3 "$demo/phrase.py" 330 | "$PROGRAM" --rate 44100 --from 596.96 --to 598.78 > out
test "$(grep -c ornament out)" = 3
test "$(grep -c ' main  ' out)" = 8
expect_text out '596.960  597.065  unpitched'
expect_text out '598.680  598.780  unpitched'

# A reel of 33 seconds with 8 seconds of pause at each end, over a hum at 100 and 200 Hz.
pause() { awk 'BEGIN { for (n = 0; n < 8 * 44100; n++) print 0 }'; }
{ pause; python3 "$demo/phrase.py" 18; pause; } \
  | awk '{ turn = 6.2831853 * NR / 441; print $1 + 250 * (sin(turn) + sin(2 * turn)) }' > hum.txt
expect_exit 0 "$PROGRAM" --rate 44100 hum.txt
expect_text out 'A4 = 436.0 Hz'
test "$(grep -c ornament out)" = 54
test "$(grep -c ' main  ' out)" = 144

# The same reel and five minutes of pause, over a broken hum at 60, 120 and 240 Hz.
{ python3 "$demo/phrase.py" 18; awk 'BEGIN { for (n = 0; n < 300 * 44100; n++) print 0 }'; } \
  | awk '{ t = 6.2831853 * NR / 735; print $1 + 320 * sin(t) + 160 * sin(2*t) + 96 * sin(4*t) }' \
  | "$PROGRAM" --rate 44100 > out
expect_text out 'A4 = 436.0 Hz'
test "$(grep -c ornament out)" = 54
test "$(grep -c ' main  ' out)" = 144

expect_exit 2 "$PROGRAM" --rate 8000 missing
expect_text err 'no such file or folder'

expect_exit 0 "$PROGRAM" --help
expect_text out usage
