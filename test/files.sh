#!/bin/sh
# Tries the built program, $PROGRAM, on what a real disk can hold. It runs in an empty folder.
set -eu

expect_line() {
  grep -qxF -- "$1" out || { echo "expected the line '$1', but got:"; cat out; exit 1; }
}

mkdir -p in/avon in/.Trash
seq 1 100 > in/avon/a
seq 1 200 > outside
cp outside in/.Trash/old
ln in/avon/a in/avon/hard
ln -s ../../outside in/avon/soft
ln -s .. in/avon/loop
mkfifo in/avon/pipe "in/avon/$(printf 'two\nlines\033')"

"$PROGRAM" in > out
grep -q '^1 download' out
expect_line '  .Trash: hidden'
expect_line '  avon/hard: another name for avon/a'
expect_line '  avon/loop: a symbolic link'
expect_line '  avon/pipe: not a regular file'
expect_line '  avon/soft: a symbolic link'
expect_line '  avon/two\nlines\x1b: not a regular file'

# The archive itself may be named by a link.
ln -s in shortcut
"$PROGRAM" shortcut | diff out -

# A full disk isn't taken for success.
code=0
"$PROGRAM" in > /dev/full 2> err || code=$?
test "$code" = 3

# Listed paths are exact, even if they aren't UTF-8, so they can be passed to another program.
seq 10 60 > "in/avon/$(printf 'caf\351')"
seq 20 70 > "in/avon/$(printf 'b\na')"
code=0
"$PROGRAM" in --list redundant > out 2> err || code=$?
test "$code" = 2
test ! -s out
"$PROGRAM" in --list redundant -0 > out 2> err
printf 'in/avon/b\na\0in/avon/caf\351\0' | cmp - out
xargs -0 rm < out
"$PROGRAM" in > out
expect_line '1 to keep, 0 redundant'
