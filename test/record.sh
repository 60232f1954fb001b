#!/bin/sh
# Runs the built program, $PROGRAM, on a gauge's whole record beside thousands of its downloads.
# Each survey takes a second or two, and would take minutes if it went through the record for each.
set -eu

# Takes the number of readings, and how many there are for each one that's corrected, or 0 for none.
readings() {
  awk -v n="$1" -v every="$2" 'BEGIN {
    for (i = 0; i < n; i++) {
      level = every && i % every == 0 ? 9.999 : i * i % 997 / 1000
      printf "%.0f,%.3f\n", 1700000000 + 300 * i, level
    }
  }'
}

# Makes an archive with this many downloads of this size, each 288 readings on from the last.
make_downloads() {
  count=$1 size=$2 total=$((($1 - 1) * 288 + $2))
  rm -rf in
  mkdir -p in/avon
  readings "$total" 0 | awk -v size="$size" '
    { line[NR % size] = $0 }
    NR >= size && (NR - size) % 288 == 0 {
      file = "in/avon/d" (NR - size) / 288 ".csv"
      print "Logger X" > file
      for (i = NR - size + 1; i <= NR; i++) print line[i % size] > file
      close(file)
    }'
}

# Makes their record, with one in so many readings corrected. With none, it holds them all.
# Otherwise it holds none, and enough are kept for each to share 32 readings with the next. Those
# diverge from the record at each of their readings that was corrected.
make_record() {
  readings "$total" "$1" > record
  expected=$(awk -v count="$count" -v size="$size" -v every="$1" 'BEGIN {
    step = int((size - 32) / 288)
    for (n = 0; every && n < count; n++) {
      if (n % step && n < count - 1) continue
      kept++
      corrected += int((288 * n + size + every - 1) / every) - int((288 * n + every - 1) / every)
    }
    print kept + 1 " kept, " corrected + 0 " divergences"
  }')
}

# Takes the record's name in the archive, and then the options.
try() {
  name=$1
  shift
  mv record "in/avon/$name"
  timeout 30 "$PROGRAM" in "$@" > out || { echo "too slow for $name with $*"; exit 1; }
  mv "in/avon/$name" record
  grep -q ', in 1 chain$' out
  found="$(grep -c '^  keep' out) kept, $(grep -c ',9\.999$' out || true) divergences"
  test "$found" = "$expected" || { echo "$name with $*: $found, not $expected"; exit 1; }
}

printf '[x]\nmarker Logger X\nheader-lines 1\nvalue-field 2\n' > layouts

make_downloads 10950 600
make_record 500
try all.csv --header-prefix Logger

make_downloads 3640 2000
make_record 1500
try all.csv --layouts layouts

# The record may be first by name, in the middle or last. It may be corrected or not, and be read as
# its downloads are or in another way.
make_downloads 10950 330
for every in 0 250; do
  make_record "$every"
  for record_name in all.csv d5x.csv whole.csv; do
    try "$record_name" --header-prefix Logger
    try "$record_name" --layouts layouts
  done
done
