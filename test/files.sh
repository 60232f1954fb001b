#!/bin/sh
# Tries the built program, $PROGRAM, on what a real disk can hold. It runs in an empty folder.
set -eu

expect_line() {
  grep -qxF -- "$1" out || { echo "expected the line '$1', but got:"; cat out; exit 1; }
}

mkdir -p in/avon in/.Trash 'in/#recycle'
seq 1 100 > in/avon/a
seq 1 200 > outside
cp outside in/.Trash/old
ln in/avon/a 'in/#recycle/a'
ln in/avon/a in/avon/hard
ln -s ../../outside in/avon/soft
ln -s .. in/avon/loop
mkfifo in/avon/pipe "in/avon/$(printf 'two\nlines\033')"

"$PROGRAM" in > out
grep -q '^1 download' out
expect_line '  #recycle: a recycle bin'
expect_line '  .Trash: hidden'
expect_line '  avon/hard: another name for avon/a'
expect_line '  avon/loop: a symbolic link'
expect_line '  avon/pipe: not a regular file'
expect_line '  avon/soft: a symbolic link'
expect_line '  avon/two\nlines\x1b: not a regular file'

# The archive itself may be named by a link.
ln -s in shortcut
"$PROGRAM" shortcut | diff out -

# A full disk isn't taken for success.
code=0
"$PROGRAM" in > /dev/full 2> err || code=$?
test "$code" = 3

# Listed paths are exact, even if they aren't UTF-8, so they can be passed to another program.
seq 10 60 > "in/avon/$(printf 'caf\351')"
seq 20 70 > "in/avon/$(printf 'b\na')"
code=0
"$PROGRAM" in --list redundant > out 2> err || code=$?
test "$code" = 2
test ! -s out
"$PROGRAM" in --list redundant -0 > out 2> err
printf 'in/avon/b\na\0in/avon/caf\351\0' | cmp - out
xargs -0 rm < out
"$PROGRAM" in > out
expect_line '1 to keep, 0 redundant'

# The layouts file is known by what it is, whichever link leads to it.
mkdir -p makes/avon
printf '[latin-1]\nmarker H\366he\nheader-prefix H\366\n' > makes/layouts
{ printf 'H\366he\n'; seq 1 40; } > makes/avon/a
{ seq 1 40; printf 'Schlu\337\n'; } > makes/avon/b
ln makes/layouts hard
ln -s makes/layouts soft
ln -s makes folder
for file in hard soft folder/layouts "$PWD/makes//layouts"; do
  "$PROGRAM" makes --layouts "$file" --footer-prefix "$(printf 'Schlu\337')" > out
  expect_line '2 downloads with 80 readings, in 1 chain'
  expect_line '  latin-1: 1 download, first avon/a'
  expect_line '  layouts: the layouts file'
done

# It may be a link in the archive to a file outside, or a pipe.
mv makes/layouts elsewhere
ln -s ../elsewhere makes/layouts
"$PROGRAM" makes --layouts makes/layouts > out
expect_line '  layouts: the layouts file'
cat elsewhere | "$PROGRAM" makes --layouts /dev/stdin > out
expect_line '  latin-1: 1 download, first avon/a'
expect_line '  layouts: a symbolic link'
