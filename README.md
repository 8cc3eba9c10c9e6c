# canonical
This Stet package is for programs that clean up text with a table of replacements. You list pairs of strings that should count as equal, and it turns them into rewrite rules. Equal texts then reduce to one form, in whatever order the rules are applied.

A cleanup table with `--` → `–` and `->` → `→` gives two answers for `-->`, depending on which replacement runs first. This package finds such overlaps and adds rules to reconcile them, by Knuth-Bendix completion. Some tables would need rules without end, so it works within a budget.

## Getting started
Make a program with `stet new cleanup tool empty`, and in its folder run `stet add PATH/TO/THIS/FOLDER text/canonical`. Adding the package takes a minute or so. Then put this in src/main.stet, and run it with `stet run src/main.stet`. It prints `a -→ b`.

```stet
import text/canonical

fn main() {
  match canonical.complete([("--", "–"), ("->", "→")]) {
    :finished(normalizer) => Console.print(normalizer.normalize("a --> b"))  // a -→ b
    :unfinished(partial) => Console.print("Out of budget: {partial.overlap}")
  }
}
```

demo/main.stet is a longer example, which also shows a table that can't be completed. Run it from this folder with `stet run demo/main.stet`.

## The calls
| Call | What it does |
|-|-|
| `complete(equations, budget, order)` | Takes pairs of strings that count as equal wherever they appear. Returns `:finished(Normalizer)` or `:unfinished(Partial)`. The budget and the order are optional. |
| `normalizer.normalize(text)` | Returns the simplest equivalent text. Without an order, that's the shortest, and of those the alphabetically earliest. |
| `normalizer.are_equivalent(a, b)` | Says whether the equations make two texts equal. |
| `normalizer.rules()` | Lists the rules, each with a `from` and a `to`, for you to read or to use elsewhere. The simplest `from` is first. |
| `normalizer.mismatches(rows)` | Reads each pair as "this should become that". Lists, in turn, the rows whose first string doesn't normalize to exactly the second, each with its `position` from 0, its `from` and `to`, and the `form` that it gets. |
| `normalizer.order` | The order that it was completed under. |
| `normalizer.save()` | Returns its order and its rules as JSON. |
| `load(text)` | Returns a normalizer with just the order and the rules in such a text, or fails with a `LoadError`. It takes a file's bytes too. |
| `Order(alphabet, weights)` | Makes an order, or fails with an `OrderError`. Either part may be left out. `Order.empty()` is the default, and can't fail. |
| `order.is_simpler(a, b)` | Says whether `a` is simpler than `b`. |

An equation has no direction, so `("color", "colour")` and `("colour", "color")` both give the rule `colour` → `color`. The equations' order doesn't matter, and repeats are ignored. A character is a Unicode code point, and without an order the alphabet is their numerical order. Strings match anywhere, even in the middle of a word.

## Choosing which form wins
Give `complete` an order. It only chooses among equal texts, and never changes which texts are equal. It can also decide whether completion ends.

```stet
import text/canonical { Order }

fn main() {
  spellings = [("colour", "color"), ("organise", "organize"), ("ß", "ss")]

  // An alphabet puts "z" ahead of "s", but "ß" still wins, since it's lighter than "ss".
  :finished(draft) = canonical.complete(spellings, order: Order("zs")) else return
  for row in draft.mismatches(spellings) {
    Console.print("{row}")  // row 2: "ß" becomes "ß", not "ss"
  }

  order = Order(alphabet: "zs", weights: [('ß', 2)])
  :finished(normalizer) = canonical.complete(spellings, order: order) else return
  Console.print(normalizer.normalize("organise the Straße"))  // organize the Strasse
}
```

- The **alphabet**'s characters come as you list them, ahead of all others. The others keep their numerical order.
- A **weight** is a whole number from 1 to 100. Any other character weighs 1, and a text weighs the sum of its characters.

One text is simpler than another if it's lighter, or as heavy and earlier at the first character where they differ. So a rule may make a text longer, but never heavier. Any character may be in either part or both, whether or not an equation uses it.

No order can make "colour" beat "color", since a text is heavier than any that's left by taking characters out of it. `mismatches` shows you such rows.

An `OrderError` has the `character` and the `reason` of the first problem, reading the alphabet and then the weights. The reason is `:repeated_in_alphabet`, `:repeated_weight` or `:weight_out_of_range`. An entry that's both repeated and out of range counts as repeated.

## Saving and loading
Complete a table once, keep what `save` returns, and `load` it where it's needed.

```stet
import text/canonical { Order }

fn main() {
  spellings = [("colour", "color"), ("ß", "ss")]
  order = Order("zs", [('ß', 2)])
  :finished(normalizer) = canonical.complete(spellings, order: order) else return
  saved = normalizer.save()
  Console.print(saved)  // {"alphabet":"zs","weights":[["ß",2]],"rules":[["ß","ss"],["colour","color"]]}

  loaded = canonical.load(saved)
  Console.print(loaded.normalize("colour Straße"))  // color Strasse

  // With this edit, "ß" is lighter than "ss".
  _ = canonical.load(saved.replace("2", "1")) catch e {
    Console.print("{e}")  // the rule "ß" -> "ss" doesn't make a text simpler
  }
}
```

The alphabet and the weights are those that you gave, with the weights in their characters' numerical order, and the rules are as `rules()` lists them. You may edit the text, with any JSON spacing, and with its fields, weights and rules in any sequence. The equations aren't saved, so a loaded normalizer makes equal just what its rules do.

**Dropping a rule from the text leaves the rules that came from it,** and the text doesn't show which those are. Save the first example's table and drop `["->","→"]`, and it leaves `->` alone but still turns `-->` into `-→`, by the rule `–>` → `-→` that completion added. To be rid of an equation, take it out of your original equations and `complete` those again. Then `-->` becomes `–>`.

Loading never adds, changes or turns around a rule. It checks that the rules are finished as they stand, and otherwise fails with one of these:

| `LoadError` | What's wrong |
|-|-|
| `:malformed(error)` | The text isn't JSON, lacks a field, has an unknown one, or has an entry of the wrong shape. The `json.Error` says where and why. |
| `:bad_order(error)` | The order is refused, with the `OrderError` that `Order` gives. |
| `:not_simpler(rule)` | The rule's `to` isn't simpler than its `from` under the text's order. |
| `:rewritable(rule, by)` | The rule `by` can rewrite a side of `rule`. Write that side as it would become, or drop the rule. |
| `:unresolved(overlap)` | The rules give two forms for the overlap's text, as they may after you add or drop one. |

For the last three, you can also give the rules to `complete` as equations, and save what it returns.

## The budget
`Budget { added_rules: 1000, rule_size: 100 }` is the default. It limits how many rules completion may add, and how much a side of one may weigh. Without weights, that's its number of characters, so raise `rule_size` if you use large ones. An added rule counts even if a later one makes it unnecessary, so a table can need a larger budget than its finished rules suggest. Your own equations are free, and so is simplifying them by each other. If that leaves no disagreement, completion finishes even on a budget of 0.

If it runs out, the `Partial` has:
- `rules`, the rules so far. To carry on, pass `partial.rules.map(rule => (rule.from, rule.to))` to `complete`, with a larger `rule_size` if that was the limit.
- `order`, the order that it had. Pass that too to carry on under it, or pass another.
- `overlap`, a `text` that the rule `first` takes to `first_form`, and the rule `second` takes to a different `second_form`.
- `limit`, which is `:added_rules` or `:rule_size`.

Completion may stop at the first overlap whose rule is too large, even if it could still settle others, and the finished rules would all fit. And a larger budget may stop where a smaller one finished, as it does for about 1 in 400 small random tables.

## How long it takes
Ordinary tables are quick. One of 100,000 equations completes in about half a second if they don't overlap, or are whole words such as `(" colour ", " color ")`. It normalizes about 50 MB of text a second, and an order makes little difference to either.

The budget limits neither time nor memory, and `load` has no limit of its own. **If strangers write your tables or your texts,** call `complete`, `load` and `normalize` in `tasks.isolated`, and limit memory as well as CPU. Loading one side of 2 MB takes about 0.3 GB. test/large.stet shows both limits.

Loading checks every overlap, as completion's last round does, so it only saves time on a table that needed many rounds. Some slow tables load no quicker than they complete. With xy = yx for each pair of 300 characters, both take about 2 seconds.

These kinds of input are slow:
- **A table whose rules overlap heavily** can take 10 or 20 seconds, even if it's small.
- **Many rules that overlap each other and agree** have to be tried pair by pair, in `complete` and in `load`. Nine million such overlaps take 10 seconds.
- **A long side that overlaps many rules** takes time by its length for each overlap, in `load` too. A passage of 100 KB beside 10,000 words takes 5 to 10 seconds to spend the default budget, and more passages or a larger budget take longer.
- **Thousands of added rules that all make the same strings equal** can take over 10 seconds, if the budget allows that many.
- **A large table that needs many rounds of new rules** is gone over in each round. One endless equation among 100,000 takes about 40 seconds to give up.
- **A text in which a rule moves a character along a run** takes time by the square of the run's length. With the first example's table, 40,000 hyphens in a row take 9 seconds.
- **A side with a long run of one character** slows both completing and normalizing. With a rule for a line break and 1,000 spaces, 1 MB of spaces takes over a second.
- **A table that's built to be slow** can count down in binary. That always ends, but takes exponentially long in `complete`, `load` or `normalize`.

## What's proved
These hold for all equations, budgets, orders and texts, given enough memory. The claims are in canonical.stet, proved.stet, src/ordering.stet and src/parts/loading.stet.

`complete`, `normalize`, `save` and `load` always end, and never panic. But nothing is proved about how long a call takes, and even a short table or saved text can take longer than you could wait. Nor do the proofs say that a table will finish, or how few rules would have done.

**Orders and rules**
- An order is refused just when it has a problem, and the error names the first. Otherwise it has the alphabet and the weights that you gave, and `is_simpler` compares texts as described above.
- An outcome gives back the order that it was given.
- Every rule, finished or partial, makes a text simpler wherever it's used.
- The rules are sorted with the simplest `from` first. None can rewrite a `to`, or another rule's `from`.
- The outcome is the same however you order, turn around or repeat your equations, and with or without those whose sides are the same. That includes a partial result's limit and overlap.

**When completion finishes**
- Both sides of every equation have the same normal form in any context.
- Two texts have the same normal form exactly when the equations make them equal, and that form is the simplest such text. So normalizers for the same equations agree on which texts are equal, whatever their orders.
- Applying the rules in any sequence, until none applies, gives that same form. So a table is never reported as finished while its rules still disagree.
- Under one order, any two budgets that finish give the same rules. So does carrying on from partial rules, if that finishes, even if they were made under another order.
- `mismatches` lists just the rows that get another form than they ask for, in turn, each with its position, strings and form.

**When it doesn't**
- The partial rules make just the same texts equal as the equations do.
- The overlap is real. Two of the rules, or one rule twice, compete for a character of its text, and lead to different forms that no rule applies to.
- If the limit is `:added_rules`, it has added exactly that many rules. If it's `:rule_size`, it has added fewer, and one of the overlap's forms is heavier than `rule_size`.

**The budget**
- Completion adds at most `added_rules` rules, and none has a side heavier than `rule_size`. That counts rules that are simplified away before you see the result.
- Each added rule can rewrite a text that neither the equations nor the rules added before it could.
- A result has at most `added_rules` more rules than there were equations. Each of its rules that's heavier than `rule_size` is accounted for by a different equation that was at least as heavy.

**Saving and loading**
- `save` writes JSON with the normalizer's alphabet and rules, and the weights that you gave, sorted.
- That text always loads, with the same order and rules, and gives every text the same form.
- A text only loads if it's JSON of the saved shape, and the normalizer then has just its alphabet, weights and rules. As with any normalizer, each rule makes a text simpler, and none can rewrite a side of another. Applying them in any sequence gives the simplest text that they make equal.
- The check of a text's rules only refuses them for a fault that they really have. The code in `load` around that check isn't proved to accept an edited text, or to report the right error.

## What's only tested
- Completion does finish where it should: on well-known groups, on tables with more conflicts than the search holds at once, and when it carries on from the partial rules of small random tables.
- The default budget and order are as described, and rules, overlaps, mismatches and refusals print as shown.
- A saved text has the exact spelling that's shown. A sound edited text loads whatever its spacing and sequence, and a refused text gets the right error.
- The examples above print what they show (test/readme.sh), and the first can be proved and released in a program that adds the package (test/user.sh).
- Large tables complete, save and load in good time, with and without an order. A CPU limit stops a table or a text that would take too long, and a memory limit stops a load that would take too much (test/large.stet).
- Large tables of several awkward kinds get their answers within 10 seconds and 500 MB (test/awkward.stet and test/drawn.stet).

The times for the slow kinds of input were measured by hand, as was the memory for a long side.

## Working on the package
`stet prove --thorough` proves the claims, and `stet test --thorough --scripts` runs the tests. The three checks in slow/ are run by hand. slow/user.sh adds the package to a program that makes every public call, and the other two time a hard table and a long passage.

canonical.stet has the public calls, and src/parts/ has their helpers. Read src/completion.stet next. In each round it simplifies the rules (src/simplifying.stet), looks for conflicts (src/search.stet), and adds a rule for each (src/rule_set.stet). NOTES.md lists the rules that any change has to keep.
