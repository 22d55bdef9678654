#!/bin/sh
# Tests the output and exit codes of the built program, $PROGRAM. It runs in an empty folder.
set -eu
project=$(dirname "$0")/..

# Runs a command, saves what it prints in the files out and err, and checks its exit code.
expect_exit() {
  expected_code=$1
  shift
  code=0
  "$@" > out 2> err || code=$?
  if [ "$code" != "$expected_code" ]; then
    echo "$*: expected exit code $expected_code, but got $code: $(cat err)"
    exit 1
  fi
}

expect_text() {
  grep -qF -- "$2" "$1" || { echo "expected '$2' in $1, but got: $(cat "$1")"; exit 1; }
}

export TZ=UTC
cp "$project"/examples/*.txt .
expect_exit 0 "$PROGRAM" kitchen.txt rules.txt friday.txt
diff "$project/test/friday.out" out

expect_exit 0 "$PROGRAM" "$project/examples/holds/dinner.txt"
diff "$project/test/dinner.out" out

expect_exit 2 "$PROGRAM" missing
expect_text err 'no such file or folder'

# A schedule that's cut short must not pass for a whole one.
if [ -w /dev/full ]; then
  expect_exit 4 sh -c '"$PROGRAM" kitchen.txt rules.txt friday.txt > /dev/full'
  expect_text err 'the output is incomplete'
fi

# In New York the clocks go forward on this night, so twelve hours of chilling start at 21:00.
cat > spring.txt <<'END'
serve 2027-03-14 10:00
cutoff none
open 2027-03-13 19:30 to 22:00
open 2027-03-14 08:00 to 10:00
supervisor 2027-03-13 19:30 to 22:00
order Cheesecake: 16 portions
END
expect_exit 0 env TZ=EST5EDT,M3.2.0,M11.1.0 "$PROGRAM" kitchen.txt rules.txt spring.txt
expect_text out '21:00 to Sun 14 Mar 10:00'
