#!/bin/sh
# Kills the built program, $PROGRAM, while it waits for a slow reader. The reader, such as
# `xargs rm`, acts on all that it was sent, and can't tell that the list was cut short.
set -eu

# Long paths make a list that's more than a pipe holds.
name=$(printf '%0200d' 0)
folder=in/$name/$name/$name/$name/$name/$name/$name/$name/$name/$name
mkdir -p "$folder"
readings=$(seq 1 40)
for n in $(seq 1 700); do echo "$readings" > "$folder/$n"; done

mkfifo pipe
"$PROGRAM" in --list redundant > pipe &
{ dd bs=1 count=1 2> /dev/null; sleep 1; kill -s KILL $!; wait $! || true; cat; } < pipe > sent

"$PROGRAM" in --list redundant > whole
if tail -n 1 sent | grep -qvxFf whole; then
  echo "the reader was sent part of a path"
  exit 1
fi
