#!/bin/sh
# Restores recordings on a real file system, and makes a copy fail partway.
set -e

snapshot() {
  find "$1" -printf '%p %y %s %T@ %C@\n' | sort
}

expect_copy() {
  cmp "$1" "$2"
  [ "$(stat -c %y "$1")" = "$(stat -c %y "$2")" ] || { echo "$2 has another time"; exit 1; }
}

expect_exit() {
  expected=$1 code=0
  shift
  "$PROGRAM" inventory.csv heap "$@" 2> errors || code=$?
  [ $code = "$expected" ] || { echo "$* ended with $code" >&2; cat errors >&2; exit 1; }
}

export LC_ALL=C
latin1=$(printf 'caf\351/caf\351.wav')
longest=$(printf 'n%0254d' 0)
mkdir heap
seq 1000000 | head -c 5000000 > heap/1
printf ab > heap/2
printf abc > heap/3
touch -d '2019-03-04 10:30:00.123456789' heap/1
touch -d '1965-01-01' heap/2
printf '%s\n' path,size news/long.wav,5000000 "$latin1,2" "$longest,3" > inventory.csv
recovered=$(snapshot heap)

everything=$(snapshot .)
"$PROGRAM" inventory.csv heap > /dev/null
[ "$(snapshot .)" = "$everything" ] || { echo "a plain survey wrote something"; exit 1; }

expect_exit 3 --restore new/out > /dev/full
[ ! -e new ] || { echo "a lost report was restored"; exit 1; }

expect_exit 0 --restore new/out > report
expect_copy heap/1 new/out/news/long.wav
expect_copy heap/2 "new/out/$latin1"
expect_copy heap/3 "new/out/$longest"

# A limit on the size of files stops the long copy partway.
printf old > new/out/news/long.wav
(ulimit -f 4000; expect_exit 4 --restore new/out > report)
grep -q '^survey: not restored: news/long.wav: ' errors
printf old | cmp - new/out/news/long.wav

ln -s new/out link-to-out
expect_exit 0 --restore link-to-out > report
expect_copy heap/1 new/out/news/long.wav
[ "$(ls -A new/out/news)" = long.wav ] || { echo "part of a copy was left behind"; exit 1; }

ln -s heap link-to-heap
for destination in heap heap/out link-to-heap/out missing/../heap/out; do
  expect_exit 4 --restore $destination > report
done
[ "$(snapshot heap)" = "$recovered" ] || { echo "the recovered files changed"; exit 1; }

# An input is known even as standard input, and one from a pipe is in no copy's way.
echo recovered,verdict,entry > new/out/news/long.wav
expect_exit 4 --decisions /dev/stdin --restore new/out < new/out/news/long.wav > report
grep -qx 'survey: not restored: news/long.wav: it would replace your decisions' errors
echo recovered,verdict,entry | cmp - new/out/news/long.wav
echo recovered,verdict,entry | expect_exit 0 --decisions /dev/stdin --restore new/out > report
expect_copy heap/1 new/out/news/long.wav
