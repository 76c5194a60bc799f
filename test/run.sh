#!/bin/sh
# Tests the output and exit codes of the built program, $PROGRAM. It runs in an empty folder.
set -eu

# Runs a command, saves what it prints in the files out and err, and checks its exit code.
expect_exit() {
  expected_code=$1
  shift
  code=0
  "$@" > out 2> err || code=$?
  if [ "$code" != "$expected_code" ]; then
    echo "$*: expected exit code $expected_code, but got $code: $(cat err)"
    exit 1
  fi
}

expect_text() {
  grep -qF -- "$2" "$1" || { echo "expected '$2' in $1, but got: $(cat "$1")"; exit 1; }
}

example="$(dirname "$0")/../example"
cp "$example/inks.txt" inks
expect_exit 0 "$PROGRAM" "$example/maguey.png" inks --ridge 4 --out guides
expect_text out '2  grana     151,102  174,574      698'
expect_text guides/plan.txt 'total                         1,351'
test -s guides/4-añil.png

expect_exit 3 "$PROGRAM" "$example/maguey.png" inks --ridge 4 --out guides
expect_text err "it's already there"

# The guides are saved even if the table can't be printed.
expect_exit 3 sh -c '"$@" > /dev/full' sh "$PROGRAM" "$example/maguey.png" inks --ridge 4 --out new
expect_text err 'the output is incomplete'
test "$(ls -A new | wc -l)" -eq 6
diff -r guides new

expect_exit 0 "$PROGRAM" "$example/maguey.png" inks --ridge 4 --repair thicken
test "$(tail -n 1 out)" = 'Thickening changed 748 of 388,800 pixels.'
expect_exit 0 "$PROGRAM" "$example/maguey.png" inks --ridge 4 --repair trim
test "$(tail -n 1 out)" = 'Trimming changed 854 of 388,800 pixels.'

# The widest ridge that fits.
expect_exit 0 "$PROGRAM" "$example/maguey.png" inks --ridge 540 --repair thicken
expect_exit 2 "$PROGRAM" "$example/maguey.png" inks --ridge 541 --repair thicken
expect_text err 'too small'

mkdir empty
expect_exit 3 sh -c 'cd empty && "$@"' sh "$PROGRAM" "$example/maguey.png" ../inks --ridge 4 --out .
expect_text err 'Name a new folder'
test -z "$(ls -A empty)"

sed 's/ covers all//' inks > strict
expect_exit 1 "$PROGRAM" "$example/maguey.png" strict --ridge 4
expect_text err "negro can't cover amarillo"

expect_exit 2 "$PROGRAM" missing.png inks --ridge 2
expect_text err 'missing.png: no such file or folder'

expect_exit 2 "$PROGRAM" inks inks --ridge 2
expect_text err "it isn't a PNG file"

expect_exit 0 "$PROGRAM" --help
expect_text out usage
