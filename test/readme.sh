#!/bin/sh
# Runs README.md's examples in order, with the built program, $PROGRAM, as tmp/main. An example is
# an indented block of commands that begin with $, each followed by all that it prints.
set -eu
project=$(dirname "$0")/..

cp -R "$project/example" .
mkdir tmp
ln -s "$PROGRAM" tmp/main

sed -n '/^    \$ /,/^$/s/^    //p' "$project/README.md" > shown
test -s shown

sed -n 's/^\$ //p' shown | while read -r command; do
  echo "\$ $command"
  eval "$command" 2>&1 || echo "exit code $?"
done > printed

diff shown printed
