#!/bin/sh
# Proves, releases and runs README.md's first example, in a program that has added the package. A
# claim that's proved here can still be refused there, and importing this folder doesn't show that.
# This is as much as fits in a minute on a cold cache. slow/user.sh does the rest.
set -eu
. test/examples.sh

package=$PWD
program=$(mktemp -d)
trap 'rm -rf "$program"' EXIT
cd "$program"

stet new . tool empty

# `stet add` installs the package at once, and then takes over a minute to check it and count its
# guards and loops. The program's proof doesn't rely on that part, so it's stopped there.
stet add "$package" text/canonical > added 2>&1 &
adding=$!
is_added() { grep -q 'added to deps/' added && grep -q '^package text/canonical' package.stet; }
while kill -0 "$adding" 2> /dev/null && ! is_added; do sleep 0.1; done
kill "$adding" 2> /dev/null || true
wait "$adding" || true
cat added
is_added

read_example 1 src/main.stet expected
stet prove
stet release
out/main > printed
diff -u expected printed
