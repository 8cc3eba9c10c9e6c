#!/bin/sh
# Adds the package to an empty program, as README.md tells a user to, and then proves, releases and
# runs that program. A claim that's proved here can still be refused there, which has happened.
set -eu

package=$PWD
program=$(mktemp -d)
trap 'rm -rf "$program"' EXIT
cd "$program"

stet new . tool empty
stet add "$package" text/canonical

# Ships src/main.stet, and checks that it prints just what's in the file `expected`.
ship() {
  stet prove
  stet release
  out/main > printed
  diff -u expected printed
}

# The example is read from README.md, where a comment after a call shows what it prints.
sed -n '/^```stet$/,/^```$/p' "$package/README.md" | sed '/^```/d' > src/main.stet
sed -n 's|.*Console\.print(.*)  // ||p' src/main.stet > expected
if [ ! -s expected ]; then
  echo "README.md has no example that shows what it prints" >&2
  exit 1
fi
ship

# A program only has to prove the code that it reaches, so this one makes every public call.
cat > src/main.stet <<'END'
import text/canonical { Budget }

fn main() {
  stopped = canonical.complete([("ab", "x"), ("bc", "y")], Budget { added_rules: 0 })
  :unfinished(partial) = stopped else panic("completion finished")
  Console.print("{partial.limit}: {partial.overlap}")

  resumed = canonical.complete(partial.rules.map(rule => (rule.from, rule.to)))
  :finished(normalizer) = resumed else panic("completion didn't finish")
  for rule in normalizer.rules() { Console.print("{rule}") }
  Console.print("{normalizer.normalize("abc")} {normalizer.are_equivalent("xc", "ay")}")
}
END
cat > expected <<'END'
added_rules: "abc" becomes "xc" by "ab" -> "x", but "ay" by "bc" -> "y"
"ab" -> "x"
"bc" -> "y"
"xc" -> "ay"
ay true
END
ship
