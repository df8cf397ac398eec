#!/bin/sh
# Tests the output and exit codes of the built program, $PROGRAM. It runs in an empty folder.
set -eu

# Runs a command, saves what it prints in the files out and err, and checks its exit code.
expect_exit() {
  expected_code=$1
  shift
  code=0
  "$@" > out 2> err || code=$?
  if [ "$code" != "$expected_code" ]; then
    echo "$*: expected exit code $expected_code, but got $code: $(cat err)"
    exit 1
  fi
}

expect_text() {
  grep -qF -- "$2" "$1" || { echo "expected '$2' in $1, but got: $(cat "$1")"; exit 1; }
}

printf 'name,capacity,sessions,half_life\na,16,8,1m\nb,16,8,1m\n' > pool.csv
expect_exit 0 "$PROGRAM" pool.csv
expect_text out 'Draining 2 backends takes 7m'
expect_text drain.svg '</svg>'

# The pool is kept, under any of its names, whether it's named, redirected or piped.
cp pool.csv original.csv
ln -s pool.csv soft.svg
ln pool.csv hard.svg
for name in pool.csv soft.svg hard.svg; do
  expect_exit 2 "$PROGRAM" pool.csv -o "$name"
  expect_exit 2 "$PROGRAM" - -o "$name" < pool.csv
  cat pool.csv | expect_exit 2 "$PROGRAM" - -o "$name"
  cmp original.csv "$name"
done

# Looking for a pool there doesn't stop the picture from going to a pipe.
mkfifo pipe.svg
timeout 60 cat pipe.svg > piped.svg &
expect_exit 0 "$PROGRAM" pool.csv -o pipe.svg
wait
cmp drain.svg piped.svg

# A leading dot counts, but not a folder's. The picture can't be saved as a folder.
expect_exit 2 "$PROGRAM" pool.csv -o .picture
expect_text err '.svg'
mkdir v1.2
for folder in . v1.2/ v1.2/..; do expect_exit 3 "$PROGRAM" pool.csv -o "$folder"; done

expect_exit 2 "$PROGRAM" missing
expect_text err 'no such file or folder'

expect_exit 0 "$PROGRAM" --help
expect_text out usage
