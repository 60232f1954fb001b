#!/bin/sh
# Kills the built program, $PROGRAM, while it waits for a slow reader. The reader, such as
# `xargs rm`, acts on all that it was sent, and can't tell that the list was cut short.
set -eu

# Long paths make each list more than a pipe holds.
name=$(printf '%0200d' 0)
folder=in/$name/$name/$name/$name/$name/$name/$name/$name/$name/$name
mkdir -p "$folder"
readings=$(seq 1 40)
for n in $(seq 1 700); do
  echo "$readings" > "$folder/$n"
  : > "$folder/empty-$n"
done

mkfifo pipe

# Takes a signal, the number of bytes to read before sending it, and the options. What was sent has
# to be the first paths of the list, each of them whole.
kill_midway() {
  signal=$1 count=$2
  shift 2
  "$PROGRAM" in "$@" > whole
  "$PROGRAM" in "$@" > pipe &
  {
    dd bs=1 count="$count" 2> /dev/null
    sleep 0.5
    kill -s "$signal" $! || true
    wait $! || true
    cat
  } < pipe > sent

  paths=$(tr '\0' '\n' < sent | wc -l)
  tr '\0' '\n' < whole | head -n "$paths" > expected
  tr '\0' '\n' < sent | cmp - expected || { echo "part of a path was sent by $*"; exit 1; }
}

for which in redundant keep; do
  kill_midway KILL 1 --list "$which"
  kill_midway TERM 70000 --list "$which"
  kill_midway TERM 1 --list "$which" -0
  kill_midway KILL 200000 --list "$which" -0
done
