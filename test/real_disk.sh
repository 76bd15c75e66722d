#!/bin/sh
# Runs the built program on a real file system, with an inventory that the usual tools wrote.
set -e

expect_line() {
  grep -qxF -- "$1" report || { echo "expected '$1' in:"; cat report; exit 1; }
}

snapshot() {
  find heap -printf '%p %y %s %T@ %C@\n' | sort
}

export TZ=JST-9 LC_ALL=C
latin1=$(printf 'caf\351.wav')
mkdir -p archive/news archive/jazz heap/lost+found
echo monday > archive/news/mon.wav
echo friday > archive/news/fri.wav
echo a > "archive/jazz/$latin1"
echo b > 'archive/jazz/b, "live".wav'
touch -d '2019-03-04 00:30:00' archive/news/mon.wav
touch -d '2019-03-08 00:30:00' archive/news/fri.wav archive/jazz/*
{
  printf 'path\tsize\tmodified\tchecksum\n'
  find archive -type f -printf '%P\t%s\t%TF %.8TT\t\n' | sed 's/"/""/g; s/^[^\t]*/"&"/'
} > inventory.csv

# These have one size, and are long enough to be read in many pieces.
number=0
for tool in cksum md5sum sha1sum sha256sum; do
  number=$((number + 1))
  yes $tool | head -c 3000000 > heap/f$number.wav
  label=${tool%sum}
  if [ $tool = cksum ]; then label=cksum; fi
  printf '%s.wav\t3000000\t\t%s:%s\n' $tool $label "$($tool < heap/f$number.wav | cut -d' ' -f1)"
done >> inventory.csv

mv archive/news/mon.wav 'heap/lost+found/#11'
mv archive/jazz 'heap/lost+found/#12'
ln -s ../archive/news heap/5
mkfifo heap/6
truncate -s 5G heap/7
touch -d '2400-01-01' heap/7
ln -s heap link-to-heap

snapshot > before
"$PROGRAM" inventory.csv link-to-heap > report
snapshot | cmp before -

expect_line 'Recovered files: 7 identified, 0 doubtful, 1 unmatched'
expect_line 'f1.wav = cksum.wav  (same size, checksum)'
expect_line 'f2.wav = md5sum.wav  (same size, checksum)'
expect_line 'f3.wav = sha1sum.wav  (same size, checksum)'
expect_line 'f4.wav = sha256sum.wav  (same size, checksum)'
expect_line 'lost+found/#11 = news/mon.wav  (same size, date)'
expect_line 'lost+found/#12/ = jazz/'
expect_line 'lost+found/#12/caf\xe9.wav = jazz/caf\xe9.wav  (same size, name, date)'
expect_line 'news/fri.wav  (7 bytes)'
expect_line '5: not a regular file (link)'
expect_line '6: not a regular file (pipe)'

printf 'recovered,verdict,entry\n7,is,jazz/%s\nlost+found/#12/%s,unlisted,\n' "$latin1" "$latin1" \
  > heard.csv
"$PROGRAM" inventory.csv heap --decisions heard.csv > report
expect_line '7 = jazz/caf\xe9.wav  (different size, date)'
expect_line "    - line 3 of your decisions says that it isn't in the inventory"

code=0
"$PROGRAM" inventory.csv heap > /dev/full 2> errors || code=$?
[ $code = 3 ] || { echo "a lost report ended with $code"; exit 1; }
