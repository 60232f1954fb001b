#!/bin/sh
# Tries --output in the built program, $PROGRAM, on a real disk. It runs in an empty folder.
set -eu

# Takes the exit code that's expected, and then the arguments. Nothing may be printed.
expect_exit() {
  expected=$1 code=0
  shift
  timeout 60 "$PROGRAM" "$@" > out 2> err || code=$?
  test "$code" = "$expected" || { echo "exit code $code from: $*"; cat err; exit 1; }
  test ! -s out
}

"$PROGRAM" --help | grep -q -- '--output FILE'

# Long paths make a list of 4 MB. One of them isn't UTF-8.
name=$(printf '%0200d' 0)
folder=in/$name/$name/$name/$name/$name/$name/$name/$name/$name/$name
mkdir -p "$folder" saved
for n in $(seq 1 2000); do : > "$folder/$n"; done
seq 1 40 > "in/$(printf 'caf\351')"
"$PROGRAM" in --list keep > whole
echo 'last year' > old

# A file that's replaced keeps its permissions, and a link to it stays a link.
cp old saved/list
chmod 640 saved/list
ln -s saved/list link
expect_exit 0 in --list keep --output link
test ! -s err
cmp whole saved/list
test -L link
test "$(stat -c %a saved/list)" = 640

# Saving over a download's other name leaves the download alone.
ln in/caf* hard
expect_exit 0 in --list keep --output hard
cmp whole hard
seq 1 40 | cmp - in/caf*

# None of these can be replaced whole, or without changing the archive.
mkfifo pipe
ln -s loop loop
ln -s in/new to-nothing
ln -s nowhere/new to-nowhere
for file in pipe loop /dev/stdout /dev/fd/3 saved nowhere/new to-nowhere "$name$name" \
    in/new to-nothing "$PWD/in//new"; do
  expect_exit 2 in --output "$file" 3> descriptor
  grep -qF -- "$file" err
  test ! -s descriptor
done
test -p pipe
test ! -e in/new
test ! -e nowhere

# A limit on the size of files stops the write partway, as a full disk does.
cp old saved/list
for file in saved/list saved/new; do
  (ulimit -f 100; expect_exit 3 in --list keep --output "$file")
  grep -q 'writing the output failed' err
  cmp old saved/list
  test "$(ls -A saved)" = list
done

# It's killed as soon as it has touched the file or its folder.
for signal in KILL TERM KILL TERM; do
  rm -r saved
  mkdir saved
  cp old saved/list
  touch -d 2020-01-01 saved saved/list stamp
  "$PROGRAM" in --list keep --output saved/list &
  until [ saved -nt stamp ] || [ saved/list -nt stamp ]; do kill -0 $! || break; done
  kill -s "$signal" $! || true
  wait $! || true
  cmp -s old saved/list || cmp whole saved/list

  # The next run clears up after it.
  expect_exit 0 in --list keep --output saved/list
  cmp whole saved/list
  test "$(ls -A saved)" = list
done
