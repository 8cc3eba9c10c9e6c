#!/bin/sh
# Runs each example in README.md, and checks that it prints what it shows. They import the package
# from this folder, since adding it to a program is slow. test/user.sh does that.
set -eu
. test/examples.sh

mkdir -p tmp
for n in 1 2 3; do
  read_example "$n" tmp/example.txt tmp/expected
  sed 's|import text/canonical|import canonical|' tmp/example.txt > tmp/example.stet
  stet run tmp/example.stet > tmp/printed
  diff -u tmp/expected tmp/printed
done
