#!/bin/sh
# Runs the built program, $PROGRAM, and its Python on the example, and checks each exit code.
set -eu
cp "$(dirname "$0")"/../examples/* .

expect_exit() {
  expected=$1
  shift
  code=0
  "$PROGRAM" "$@" > out 2> err || code=$?
  if [ "$code" != "$expected" ]; then
    echo "$*: expected exit code $expected, but got $code: $(cat err)"
    exit 1
  fi
}

expect_exit 0 rider.json frame.json truck.json
diff report.txt out

echo '{ "stems": [], "spacers": [], "posts": [] }' > empty.json
expect_exit 1 rider.json frame.json empty.json
grep -q 'none in stock' out

expect_exit 2 rider.json frame.json missing.json
grep -q 'no such file or folder' err

# A match that nobody could read mustn't exit with 0.
if [ -c /dev/full ]; then
  code=0
  "$PROGRAM" rider.json frame.json truck.json > /dev/full 2> err || code=$?
  [ "$code" = 2 ]
  grep -q 'output was lost' err
fi
