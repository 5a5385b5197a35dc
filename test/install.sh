#!/bin/sh
# Follows README.md's steps to install the program, in an empty folder, and then runs it by its name.
set -eu

project=$(dirname "$0")/..
sed -n '/^## Installing it/,/^## [^I]/s/^    //p' "$project/README.md" > steps
[ -s steps ] || { echo "README.md gives no steps to install the program"; exit 1; }

# The program is already built, so this stands in for the steps' `stet build`.
stet() {
  [ "$*" = build ]
  mkdir tmp
  cp "$PROGRAM" tmp/main
  cp -R "$PROGRAM.foreign" tmp/main.foreign
}

"$PROGRAM" "$project/demo/shop.json" > expected
HOME=$PWD/home
PATH=$HOME/.local/bin:$PATH

# The second time, the steps replace an earlier version, whose Rust module is of no use.
for _ in 1 2; do
  . ./steps
  rm -r tmp
  regroup "$project/demo/shop.json" | cmp - expected
  rm -r "$HOME"/.local/bin/regroup.foreign/*
done
