# canonical
Turns a list of equivalent strings into rewrite rules, so that equivalent texts reduce to one form, in whatever order the rules are applied.

A cleanup table with `--` → `–` and `->` → `→` gives two answers for `-->`, depending on which replacement runs first. This package finds such overlaps and adds rules to reconcile them, by Knuth-Bendix completion. Some tables would need rules without end, so it works within a budget.

Add it to a Stet program with `stet add PATH/TO/THIS/FOLDER text/canonical`.

```stet
import text/canonical

fn main() {
  match canonical.complete([("--", "–"), ("->", "→")]) {
    :finished(normalizer) => Console.print(normalizer.normalize("a --> b"))  // a -→ b
    :unfinished(partial) => Console.print("Out of budget: {partial.overlap}")
  }
}
```

demo/main.stet is a longer example, which also shows a table that can't be completed.

| Call | What it does |
|-|-|
| `complete(equations, budget)` | Takes pairs of strings that count as equal wherever they appear. Returns `:finished(Normalizer)` or `:unfinished(Partial)`. The budget is optional. |
| `normalizer.normalize(text)` | Returns the shortest equivalent text, and of those the alphabetically earliest. |
| `normalizer.are_equivalent(a, b)` | Says whether the equations make two texts equal. |
| `normalizer.rules()` | Lists the rules, each with a `from` and a `to`, for you to read or to use elsewhere. |

An equation has no direction, so `("color", "colour")` and `("colour", "color")` both give the rule `colour` → `color`. Length counts Unicode code points, and the alphabet is their numerical order. Strings match anywhere, even in the middle of a word.

## The budget
`Budget { added_rules: 1000, rule_size: 100 }` is the default. It limits how many rules completion may add, and how many characters a side of one may have. Your own equations are free.

If it runs out, the `Partial` has:
- `rules`, the rules so far. To carry on, pass `partial.rules.map(rule => (rule.from, rule.to))` to `complete`, with a larger `rule_size` if that was the limit.
- `overlap`, a `text` that the rule `first` takes to `first_form`, and the rule `second` takes to a different `second_form`.
- `limit`, which is `:added_rules` or `:rule_size`.

A table of 100,000 equations with no overlaps completes in about half a second, and normalizes about 40 MB of text a second. Tables that overlap heavily are slower: hard groups took about a second to use up the default budget, and up to 20 seconds to finish with a larger one.

The budget doesn't limit time. Rewriting always ends, but a table can be built to count down in binary, which takes exponentially long in `complete` or `normalize`. If strangers write your tables, make those calls in `tasks.isolated` with a CPU limit, as test/large.stet does.

## What's proved
These hold for all equations, budgets and texts. The claims are in canonical.stet and proved.stet.
- Every rule, finished or partial, makes a text shorter, or else keeps its length and moves it earlier. `complete` and `normalize` always end, and never panic, given enough memory.
- When completion finishes, both sides of every equation have the same normal form in any context.
- Two texts have the same normal form exactly when the equations make them equal, and that form is the shortest and earliest such text.
- Applying a finished normalizer's rules in any order, until none applies, gives that same form.
- So a table is never reported as finished while its rules still disagree, whatever the budget.
- An unfinished result's rules make just the same texts equal as the equations do. Its overlap is real: two of those rules, or one rule twice, compete for a character of its text, and lead to different forms that no rule applies to.
- A result has at most `added_rules` more rules than there were equations. No side is longer than both `rule_size` and the longest side that you gave.

## What's only tested
- That completion does finish on tables where it should, such as those of well-known groups, and that it uses up the limit that it names before it gives up.
- That the rules are sorted, that none can rewrite a side of another, and that they don't depend on how the equations were listed.
- How rules and overlaps are printed.

The times were measured with test/large.stet, apart from those of heavily overlapping tables, which were measured by hand.
