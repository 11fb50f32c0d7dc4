#!/bin/sh
# Runs the built program, $PROGRAM, and its Python on the examples, and checks each exit code.
set -eu
cp "$(dirname "$0")"/../examples/* .

expect_exit() {
  expected=$1
  shift
  code=0
  "$PROGRAM" "$@" > out 2> err || code=$?
  if [ "$code" != "$expected" ]; then
    echo "$*: expected exit code $expected, but got $code: $(cat err)"
    exit 1
  fi
}

expect_exit 0 rider.json frame.json truck.json
diff report.txt out

expect_exit 0 --team rider.json frame.json second_rider.json second_frame.json truck.json
diff sheet.txt out

expect_exit 0 --help
cat out err | grep -q -e --whole-mm

echo '{ "stems": [], "spacers": [], "posts": [] }' > empty.json
expect_exit 1 rider.json frame.json empty.json
grep -q 'none in stock' out

expect_exit 2 rider.json frame.json missing.json
grep -q 'no such file or folder' err

# The Python needs minutes for a 2 m stack of shims, and the new version a moment. So a limit on
# each process's CPU time kills only the Python, in the middle of its call.
sed 's/"max_spacer_height": 40/"max_spacer_height": 2000/' frame.json > tall.json
sed -e 's/"thickness": 10, "count": 2/"thickness": 0.1, "count": 20000/' \
  -e 's/"thickness": 5, "count": 3/"thickness": 0.2, "count": 20000/' truck.json > shims.json
(
  ulimit -t 3
  expect_exit 3 rider.json tall.json shims.json
)
grep -q 'MATCH' out
grep -q 'The old calculator failed: it crashed' out

# A match that nobody could read mustn't exit with 0.
if [ -c /dev/full ]; then
  code=0
  "$PROGRAM" rider.json frame.json truck.json > /dev/full 2> err || code=$?
  [ "$code" = 2 ]
  grep -q 'output was lost' err

  code=0
  "$PROGRAM" --team rider.json frame.json truck.json > /dev/full 2> err || code=$?
  [ "$code" = 2 ]
  grep -q 'output was lost' err
fi
