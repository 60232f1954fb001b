#!/bin/sh
# Runs the built program, $PROGRAM, on a large archive and on readings that repeat.
set -eu

expect_line() {
  grep -qxF -- "$1" out || { echo "expected the line '$1', but got:"; head -20 out; exit 1; }
}

# Each gauge is visited 40 times. It holds 5,000 readings, of which 2,000 are new at each visit, so
# the first download, the last and every second one between them are needed.
gauges=${GAUGES:-20}
awk -v gauges="$gauges" 'BEGIN {
  for (gauge = 0; gauge < gauges; gauge++) {
    system("mkdir -p big/" gauge)
    srand(gauge + 1)  # 0 and 1 can give the same numbers
    level = 500
    for (i = 0; i < 83000; i++) {
      level += int(rand() * 3) - 1
      # Every gauge is dry at the same times.
      line[i] = sprintf("%d,%.3f", 1700000000 + 900 * i, i % 10000 < 300 ? 0 : level / 1000)
    }
    for (visit = 0; visit < 40; visit++) {
      file = "big/" gauge "/" (visit * 7 % 40) ".csv"
      print "# visit " visit ", make " visit % 4 > file
      for (i = visit * 2000; i < visit * 2000 + 5000; i++) print line[i] > file
      close(file)
    }
  }
}'

"$PROGRAM" big --header-prefix '#' > out
test "$(grep -c '^Chain' out)" = "$gauges"
test "$(grep -c '^  keep' out)" = $((gauges * 21))
test "$(grep -c '^  redundant' out)" = $((gauges * 19))
test "$(grep -cE '^(Breaks|Shelved|Copies|Kept)' out)" = 0
"$PROGRAM" big --header-prefix '#' --output saved
cmp out saved

# What's kept holds every line, as other tools see it.
"$PROGRAM" big --header-prefix '#' --list keep > paths
grep '^big/0/' paths | xargs cat | grep -v '^#' | sort -u > kept
cat big/0/* | grep -v '^#' | sort -u | cmp - kept

# Each gauge's downloads take turns among four layouts, which pick the same values in different ways.
cat > layouts <<'END'
[plain]
marker make 0
header-lines 1
[by-field]
marker make 1
header-lines 1
value-field 2
[by-comma]
marker make 2
header-prefix #
separator comma
END
"$PROGRAM" big --layouts layouts --header-lines 1 --separator comma --value-field 2 > mixed
sed '/^Layouts$/,/^$/d' mixed | cmp - out

# A sensor that flickers between two values can be lined up with itself in a great many ways.
flicker() { awk -v n="$1" 'BEGIN { for (i = 0; i < n; i++) print i % 2 }'; }
mkdir -p repeats/a
flicker 500000 > repeats/a/whole
flicker 300000 > repeats/a/part
{ flicker 200000; echo 7; flicker 200000; } > repeats/a/damaged
yes 0 | head -n 500000 > repeats/a/dry
"$PROGRAM" repeats > out
expect_line '3 to keep, 1 redundant'
expect_line '  a/dry: 500,000 readings, 0 changes of value'

# Two dry gauges that number their records. Every counted line is compared with the first reading,
# and only the last of them looks like it.
mkdir -p dry/a dry/b
{ yes 'a note' | head -n 499999; seq -f '08:15 0,00 %.0f' 1 500000; } | tee dry/a/1 > dry/b/1
"$PROGRAM" dry --header-lines 500000 --separator space > out
expect_line '  b/1: 500,000 readings, 0 changes of value, 500,000 with no known value'
"$PROGRAM" dry --header-lines 500000 --separator space --value-field 2 > out
expect_line '  b/1: 500,000 readings, 0 changes of value'

# One copy's layout takes the record number for the value, and the other's is dry until it differs.
printf '[counter]\nmarker Records\nheader-lines 1\nfooter-prefix END\nseparator space\nvalue-field 3\n' > layouts
{ echo Records; seq -f '08:15 0,00 %.0f' 1 500000; yes END | head -n 500000; } > dry/a/1
{ seq -f '08:15 0,00 %.0f' 1 499999; seq -f '08:15 %.0f,00 0' 1 100; } > dry/b/1
timeout 60 "$PROGRAM" dry --layouts layouts --separator space --value-field 2 > out
expect_line '2 downloads with 1,000,099 readings, in 2 chains'

# Every two of these overlap.
mkdir -p copies/a
for n in $(seq 1 500); do seq "$n" $((n + 999)) > "copies/a/$n"; done
"$PROGRAM" copies > out
expect_line '2 to keep, 498 redundant'
