#!/bin/sh
# Tests the output and exit codes of the built program, $PROGRAM. It runs in an empty folder.
set -eu

# Runs a command, saves what it prints in the files out and err, and checks its exit code.
expect_exit() {
  expected_code=$1
  shift
  code=0
  "$@" > out 2> err || code=$?
  if [ "$code" != "$expected_code" ]; then
    echo "$*: expected exit code $expected_code, but got $code: $(cat err)"
    exit 1
  fi
}

expect_text() {
  grep -qF -- "$2" "$1" || { echo "expected '$2' in $1, but got: $(cat "$1")"; exit 1; }
}

cat > day.json <<'END'
{
  "date": "2027-01-07",
  "compartments": [{"id": "L1", "kind": "locker", "size": "40x40x40", "door_height": 160}],
  "households": [{"id": "1A"}],
  "parcels": [{"id": "P1", "household": "1A", "size": "30x20x10", "arrived": "2027-01-07"}]
}
END
expect_exit 0 "$PROGRAM" day.json
expect_text out 'P1      1A   L1     20x30x10'

echo '{}' > empty.json
expect_exit 1 "$PROGRAM" empty.json
expect_text err date

expect_exit 2 "$PROGRAM" missing
expect_text err 'no such file or folder'

expect_exit 0 "$PROGRAM" --help
expect_text out usage

cp day.json before.json
if [ -w /dev/full ]; then
  expect_exit 3 sh -c '"$PROGRAM" day.json --save day.json > /dev/full'
  cmp day.json before.json
fi

expect_exit 3 "$PROGRAM" day.json --save .
expect_text out 'PICKUP NOTICES'
expect_text err 'saving failed'

expect_exit 0 "$PROGRAM" day.json --save day.json
expect_text day.json '"location": "L1"'
