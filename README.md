# canonical
Turns a list of equivalent strings into rewrite rules, so that equivalent texts reduce to one form, in whatever order the rules are applied.

A cleanup table with `--` → `–` and `->` → `→` gives two answers for `-->`, depending on which replacement runs first. This package finds such overlaps and adds rules to reconcile them, by Knuth-Bendix completion. Some tables would need rules without end, so it works within a budget.

Add it to a Stet program with `stet add PATH/TO/THIS/FOLDER text/canonical`.

```stet
import text/canonical

fn main() {
  match canonical.complete([("--", "–"), ("->", "→")]) {
    :finished(normalizer) => Console.print(normalizer.normalize("a --> b"))  // a -→ b
    :unfinished(partial) => Console.print("Out of budget: {partial.overlap}")
  }
}
```

demo/main.stet is a longer example, which also shows a table that can't be completed.

| Call | What it does |
|-|-|
| `complete(equations, budget)` | Takes pairs of strings that count as equal wherever they appear. Returns `:finished(Normalizer)` or `:unfinished(Partial)`. The budget is optional. |
| `normalizer.normalize(text)` | Returns the shortest equivalent text, and of those the alphabetically earliest. |
| `normalizer.are_equivalent(a, b)` | Says whether the equations make two texts equal. |
| `normalizer.rules()` | Lists the rules, each with a `from` and a `to`, for you to read or to use elsewhere. |

An equation has no direction, so `("color", "colour")` and `("colour", "color")` both give the rule `colour` → `color`. The equations' order doesn't matter, and repeats are ignored. Length counts Unicode code points, and the alphabet is their numerical order. Strings match anywhere, even in the middle of a word.

## The budget
`Budget { added_rules: 1000, rule_size: 100 }` is the default. It limits how many rules completion may add, and how many characters a side of one may have. Your own equations are free.

If it runs out, the `Partial` has:
- `rules`, the rules so far. To carry on, pass `partial.rules.map(rule => (rule.from, rule.to))` to `complete`, with a larger `rule_size` if that was the limit.
- `overlap`, a `text` that the rule `first` takes to `first_form`, and the rule `second` takes to a different `second_form`.
- `limit`, which is `:added_rules` or `:rule_size`.

## How long it takes
The budget doesn't limit time. **If strangers write your tables or your texts,** call `complete` and `normalize` in `tasks.isolated` with a CPU limit, as test/large.stet does.

A table of 100,000 equations completes in about half a second if they have no overlaps, or are whole words such as `(" colour ", " color ")`. It normalizes about 40 MB of text a second. These are slower:
- **Tables that overlap heavily.** Of 12,000 small random tables, about one in a hundred took over a second with the default budget, and the slowest took 10 seconds. Hard groups took up to 20 seconds to finish with a larger one.
- **A large table that needs many rounds of new rules,** since each round goes over all of it. Adding `("xyx", "yxy")` to 100,000 equations makes it take about a minute to give up.
- **A text in which a rule moves a character along a run.** That takes time by the square of the run's length. With the example's table, 40,000 hyphens in a row take 9 seconds.
- **A side with a long run of one character.** With a rule for a line break and 1,000 spaces, 1 MB of spaces takes 15 seconds. A side of 20,000 `a`s takes 4 seconds to complete.
- **A table that's built to be slow.** Rewriting always ends, but a table can count down in binary, which takes exponentially long in `complete` or `normalize`.

## What's proved
These hold for all equations, budgets and texts. The claims are in canonical.stet and proved.stet.
- Every rule, finished or partial, makes a text shorter, or else keeps its length and moves it earlier. `complete` and `normalize` always end, and never panic, given enough memory.
- When completion finishes, both sides of every equation have the same normal form in any context.
- Two texts have the same normal form exactly when the equations make them equal, and that form is the shortest and earliest such text.
- Applying a finished normalizer's rules in any order, until none applies, gives that same form.
- So a table is never reported as finished while its rules still disagree, whatever the budget.
- An unfinished result's rules make just the same texts equal as the equations do. Its overlap is real: two of those rules, or one rule twice, compete for a character of its text, rewrite it differently, and lead to different forms that no rule applies to.
- The rules, finished or partial, are sorted by `from`. None can rewrite a `to`, or another rule's `from`.
- The whole outcome, with its limit and overlap, is the same however the equations are ordered, turned around or repeated, and with or without those whose sides are the same.
- Any two budgets that finish give the same rules. So does carrying on from partial rules, if that finishes.
- Completion adds at most `added_rules` rules, and none has a side longer than `rule_size`. So a result has at most `added_rules` more rules than there were equations. It can only have a rule longer than `rule_size` for each equation that was at least as long.
- It only gives up at the limit that it names. For `:added_rules`, it has added exactly that many, and each could rewrite a text that neither the equations nor the earlier ones could. For `:rule_size`, it has added fewer, and one of the overlap's forms is longer than `rule_size`.

The proofs don't say that a table will finish, how few rules would have done, or how long it takes. A larger budget can even stop short where a smaller one finished (see NOTES.md). The added rules are counted in a record that only the proofs keep, since some are simplified away before you see the result.

## What's only tested
- That completion does finish where it should: on well-known groups, on tables with more conflicts than the search holds at once, and when it carries on from the partial rules of small random tables.
- The default budget, and how rules and overlaps are printed.
- That the example above prints what it shows, and that a program which adds the package can be proved and released (test/user.sh).
- That large tables complete in good time, and that a CPU limit stops a table or a text that would take too long (test/large.stet).

The times were measured with test/large.stet, apart from those of the slower cases, which were measured by hand.
