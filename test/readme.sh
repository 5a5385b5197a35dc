#!/bin/sh
# Follows README.md in an empty folder. It runs the example, and then installs the program and runs it
# by its name.
set -eu

project=$(dirname "$0")/..
sed -n '/^## Installing it/,/^## [^I]/s/^    //p' "$project/README.md" > steps
[ -s steps ] || { echo "README.md gives no steps to install the program"; exit 1; }

# The program is already built, so this stands in for README.md's `stet build`.
stet() {
  [ "$*" = build ]
  mkdir tmp
  cp "$PROGRAM" tmp/main
  cp -R "$PROGRAM.foreign" tmp/main.foreign
}

fenced() { sed -n "/^\`\`\`$1\$/,/^\`\`\`\$/p" "$project/README.md" | sed '1d;$d'; }

# README.md shows the manifest with fewer line breaks.
fenced sh > example
fenced json | tr -d ' \n' > shown
[ -s shown ] || { echo "README.md shows no manifest"; exit 1; }
. ./example > printed 2>&1
tr -d ' \n' < printed | cmp - shown
rm -r tmp

"$PROGRAM" "$project/demo/shop.json" > expected
HOME=$PWD/home
PATH=$HOME/.local/bin:$PATH

# The second time, the steps replace an earlier version, whose Rust module is of no use.
for _ in 1 2; do
  . ./steps
  rm -r tmp
  regroup "$project/demo/shop.json" | cmp - expected
  rm -r "$HOME"/.local/bin/regroup.foreign/*
done
