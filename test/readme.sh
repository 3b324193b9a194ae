#!/bin/sh
# Runs each command that README.md shows after a `$`, and expects the lines that it shows below.
set -eu
project=$(dirname "$0")/..
cp -R "$project/example" example
mkdir -p tmp
ln -s "$PROGRAM" tmp/main

# Every indented line of the page is a command or its output. Blank lines aren't compared.
sed -n 's/^    //p' "$project/README.md" > shown
[ -s shown ]
sed -n 's/^\$ //p' shown | while read -r command; do
  echo "\$ $command"
  sh -c "$command" 2>&1 || [ $? = 1 ] || echo 'the command failed'
done | grep . | diff shown -
