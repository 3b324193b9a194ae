#!/bin/sh
# Gives --out each way to reach a folder other than by its own name, and then follows the advice.
set -eu
example=$(dirname "$0")/../example
own_name='give a new or empty folder by its own name'
taken="it's already there; name a new folder, or an empty one that you own"

convert() {
  code=0
  "$PROGRAM" "$example/rooms.csv" "$example/events.csv" --out "$1" > /dev/null || code=$?
  echo "exit $code"
}

expect_said() {
  said=$(convert "$1" 2>&1)
  [ "$said" = "$2" ] || { echo "--out $1: $said" >&2; exit 1; }
}

expect_refused() {
  expect_said "$1" "room-conflicts: can't write $1: $2
exit 3"
}

mkdir empty full
echo kept > full/file
for folder in empty full; do
  ln -s $folder $folder-link
  ln -s "$PWD/$folder-link" $folder-chain
done
ln -s full/file file-link
ln -s missing broken-link
before=$(ls -AR)

for folder in empty full; do
  for end in '' / // /. /./ /..; do
    for name in $folder-link ./$folder-link "$PWD/$folder-link" $folder-chain; do
      expect_refused "$name$end" "$own_name"
    done
    (cd $folder && expect_refused ".$end" "$own_name")
  done
  for end in /. /./. /./..; do expect_refused $folder$end "$own_name"; done
done
for end in /./ /.// /././; do expect_refused full$end "$own_name"; done

# Where the way of naming it isn't the trouble, the message says what is.
for name in full full/ ./full full/file file-link broken-link; do expect_refused $name "$taken"; done
expect_refused missing/new 'no such file or folder'
[ "$(ls -AR)" = "$before" ]

# A name may have dots, and a link may be on the way to it. Stet takes a final /./ for a slash.
mkdir a b c
for name in empty/ a/./ b/.// c/././ new. .new ... full-link/new; do
  expect_said $name 'exit 1'
  diff -r "$example/converted" $name
done
