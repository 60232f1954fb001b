#!/bin/sh
# Runs the built program, $PROGRAM, on downloads that nearly overlap in a great many ways. Each
# survey takes about a second, and would take many minutes if it tried every way.
set -eu

# A sensor that flickers between two values, with a blip after every so many readings. The other
# arguments are the blip and the number of readings.
flicker() {
  awk -v every="$1" -v blip="$2" -v n="$3" 'BEGIN {
    for (i = 1; i <= n; i++) print i % (every + 1) ? flip++ % 2 : blip
  }'
}

# Takes the minimum, the readings between blips in each download, and the number of chains.
try() {
  size=$(($1 > 100 ? 200000 : 1000000))
  flicker "$2" 7 "$size" > in/a/one
  flicker "$3" 8 "$size" > in/a/other
  timeout 60 "$PROGRAM" in --min-overlap "$1" > out || { echo "too slow for $*"; exit 1; }
  grep -q ", in $4 chain" out || { echo "wrong for $*:"; head out; exit 1; }
}

mkdir -p in/a
for minimum in 32 8 1000; do
  try "$minimum" $((minimum - 3)) $((minimum - 3)) 2
  try "$minimum" $((minimum - 1)) 1000000 2
  try "$minimum" 1000000 $((minimum - 1)) 2
  try "$minimum" "$minimum" $((minimum + 1)) 1
  try "$minimum" $((2 * minimum - 1)) "$minimum" 1
done

# Two sensors take turns to flicker, and each download's layout takes its value from a different
# one. Takes the line between the turns.
turns() {
  awk -v between="$1" 'BEGIN {
    for (i = 0; i < 500000; i++) print i % 2 ",0"
    print between
    for (i = 0; i < 500000; i++) print "0," i % 2
  }'
}

printf '[second]\nmarker Sensor 2\nheader-lines 1\nvalue-field 2\n' > layouts
turns 7,7 > in/a/one
for case in '8,8 2' '7,7 1'; do
  { echo 'Sensor 2'; echo 9,9; turns "${case% *}"; echo 9,9; } > in/a/other
  timeout 60 "$PROGRAM" in --layouts layouts --value-field 1 > out || { echo "too slow"; exit 1; }
  grep -q ", in ${case#* } chain" out || { echo "wrong for $case:"; head out; exit 1; }
done
