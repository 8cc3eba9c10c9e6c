#!/bin/sh
# Adds the package to an empty program, as README.md tells a user to, and then proves, releases and
# runs that program. A claim that's proved here can still be refused there.
# The gate only runs the part of this that's in test/user.sh.
set -eu
. test/examples.sh

package=$PWD
program=$(mktemp -d)
trap 'rm -rf "$program"' EXIT
cd "$program"

stet new . tool empty
stet add "$package" text/canonical

# Ships src/main.stet, and checks that it prints just what's in the file `expected`.
ship() {
  stet prove
  stet release
  out/main > printed
  diff -u expected printed
}

read_example 1 src/main.stet expected
ship

# Shipping is slow, and the last program ships every call that these examples make.
for n in 2 3; do
  read_example "$n" src/main.stet expected
  stet run src/main.stet > printed
  diff -u expected printed
done

# A program only has to prove the code that it reaches, so this one makes every public call.
cat > src/main.stet <<'END'
import text/canonical { Budget, Order, OrderError }

fn main() {
  stopped = canonical.complete([("ab", "x"), ("bc", "y")], Budget { added_rules: 0 })
  :unfinished(partial) = stopped else panic("completion finished")
  Console.print("{partial.limit}: {partial.overlap}")

  resumed = canonical.complete(partial.rules.map(rule => (rule.from, rule.to)))
  :finished(normalizer) = resumed else panic("completion didn't finish")
  for rule in normalizer.rules() { Console.print("{rule}") }
  Console.print("{normalizer.normalize("abc")} {normalizer.are_equivalent("xc", "ay")}")

  order = Order("x", [('a', 2)])
  :finished(ordered) = canonical.complete([("a", "xx")], order: order) else panic("it stopped")
  Console.print("{ordered.order.is_simpler("xx", "a")} {partial.order == Order.empty()}")
  for row in ordered.mismatches([("xx", "a")]) { Console.print("{row}") }
  _ = Order("xx") catch OrderError(refusal) { Console.print("{refusal.reason}: {refusal}") }

  saved = ordered.save()
  Console.print("{saved} {canonical.load(saved).normalize("aa")}")
  _ = canonical.load(saved.replace("2", "1")) catch refusal { Console.print("{refusal}") }
  _ = canonical.load("") catch refusal {
    if refusal is :malformed(problem) { Console.print("{problem.cause}") }
  }
}
END
cat > expected <<'END'
added_rules: "abc" becomes "xc" by "ab" -> "x", but "ay" by "bc" -> "y"
"ab" -> "x"
"bc" -> "y"
"xc" -> "ay"
ay true
true true
row 0: "xx" becomes "xx", not "a"
repeated_in_alphabet: "x" is twice in the alphabet
{"alphabet":"x","weights":[["a",2]],"rules":[["a","xx"]]} xxxx
the rule "a" -> "xx" doesn't make a text simpler
not_json
END
ship
