#!/bin/sh
# Runs each example in README.md, where a comment after a call shows what it prints. They import the
# package from this folder, since adding it to a program is slow. test/user.sh does that.
set -eu

mkdir -p tmp
for n in 1 2 3; do
  awk -v n="$n" '/^```/ { inside = /stet/ && ++seen == n; next } inside' README.md \
    | sed 's|import text/canonical|import canonical|' > tmp/example.stet
  sed -n 's|.*Console\.print(.*)  // ||p' tmp/example.stet > tmp/expected
  if [ ! -s tmp/expected ]; then
    echo "README.md has no example $n that shows what it prints" >&2
    exit 1
  fi

  stet run tmp/example.stet > tmp/printed
  diff -u tmp/expected tmp/printed
done
