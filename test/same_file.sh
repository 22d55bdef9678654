#!/bin/bash
# Names a file of orders in every pair of ways, on a real disk, and then gives orders through pipes.
set -eu
export TZ=UTC
cat > kitchen <<'END'
serve 2027-01-08 18:00
cutoff none
open 2027-01-08 08:00 to 16:00
equipment Oven: meat oven, 4 trays
allow meat on meat
recipe Brisket: meat, 20 portions per tray
step Braise: oven, 3h, 160C
END
echo 'order Brisket: 40 portions' > orders
mkdir folder
cp orders folder/orders
ln orders hard
ln -s orders soft
ln -s soft softer
ln -s . here

expect_refused() {
  code=0
  timeout 10 "$PROGRAM" "$1" kitchen "$2" > out 2> err || code=$?
  message="kosher-prep: $2: this file is already given as $1"
  if [ "$code" != 2 ] || [ -s out ] || [ "$(cat err)" != "$message" ]; then
    echo "$1 and $2 are one file, but gave exit code $code: $(cat err)"
    exit 1
  fi
}

expect_added() {
  timeout 10 "$PROGRAM" "$1" kitchen "$2" > out
  grep -q ' 80 portions' out || { echo "$1 and $2 should add up"; exit 1; }
}

names=(orders ./orders folder/../orders "$PWD/orders" hard soft softer here/orders)
for first in "${names[@]}"; do
  for second in "${names[@]}"; do expect_refused "$first" "$second"; done
  expect_added "$first" folder/orders
done
expect_refused orders /dev/stdin < orders

cat orders | expect_added orders /dev/stdin
cat orders | expect_refused /dev/stdin /dev/stdin
expect_added <(cat orders) <(cat orders)

# A named pipe that was opened again would wait for a second writer.
mkfifo pipe
timeout 10 cp orders pipe &
expect_added orders pipe
wait
timeout 10 cp orders pipe &
expect_refused pipe ./pipe
wait
