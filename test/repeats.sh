#!/bin/sh
# Runs the built program, $PROGRAM, on downloads that nearly overlap in a great many ways.
set -eu

# Two sensors flicker between two values. Each has a blip of its own just too often to be joined.
flicker() { awk -v blip="$1" 'BEGIN { for (i = 1; i <= 1000000; i++) print i % 30 ? i % 2 : blip }'; }
mkdir -p in/a
flicker 7 > in/a/one
flicker 8 > in/a/other
timeout 30 "$PROGRAM" in > out || { echo "it took too long"; exit 1; }
grep -q ', in 2 chains$' out
