# Notes

## Open questions
- **What does the budget count?** SPEC.md doesn't say. Here it limits how many rules completion adds, and how long each may be. It doesn't count time, since completion could then stop with no disagreement to show. The price is that a table built to rewrite for exponentially long isn't stopped by the budget. Should there be a third outcome for that?
- **Does `normalize` have to be fast on any text?** Today a harmless table can take time by the square of a run in the text, or by the text's size times that of a run in a rule (README.md has the figures). A matching automaton would mend the second, as a second index with its own proofs. The first comes with rewriting one step at a time, so it would need a limit on steps, and a way for `normalize` to fail.
- **Should completion put off an overlap whose rule is too long, and settle the others first?** Today it may give up at once. `[("bb", "ba"), ("abb", "")]` stops with a `rule_size` of 3, though its finished rules are `b` → `a` and `aaa` → nothing. With sizes of up to 7, putting those off finished about 6% of the random tables that stop at that limit. But it has to try every overlap before it gives up, which took 5 to 14 times as long on endless tables that stop at the default size, and far longer on one long equation.
- **Should a larger budget always finish where a smaller one did?** Today it may not, since the rules are only simplified after a batch of additions, and a batch that the budget cuts short can happen to simplify better. `[("aabb", ""), ("cbba", ""), ("bab", "")]` finishes with 1 added rule, but not with 2. That happens to about 1 in 400 small random tables. Simplifying after each rule mended all of those, but a table with 40,000 conflicts then took over 90 seconds in place of a quarter of one.
- **What is a symbol, and what is alphabetical?** Here a symbol is a Unicode code point, and symbols are ordered by their numbers, so "Z" comes before "a".

## Rules that must always hold
1. Every rewrite makes a text shorter, or keeps its length and moves it earlier in order, so normalizing always ends.
2. With a finished normalizer, both sides of each of my equations have the same normal form, whatever is around them.
3. With a finished normalizer, the result doesn't depend on which rule runs first, or where.
4. Two texts never get the same form unless my equations make them equal.
5. Running out of budget is never reported as success, and the budget is never overspent.
6. If completion doesn't finish, I'm shown an overlap where the rules really disagree, and the partial rules say just what my equations said.
7. Completion only gives up when settling that overlap would break the limit that it names.
8. The outcome doesn't depend on how I list my equations: their order, which way around they are, or how often.
9. Finished rules are the same whatever the budget was, and whether or not I carried on from partial rules.

## Other rules
- Either side of an equation may be empty. An equation whose sides are the same is ignored, and so is a repeated one.
- An added rule counts against the budget even if a later rule makes it unnecessary, so a table can need a larger budget than its finished rules suggest.
- Simplifying the equations by each other is free. If that leaves no disagreement, completion finishes even with a budget of 0.
- Completion can stop at an overlap whose rule would be longer than `rule_size`, even if others could still be settled within the budget, and the finished rules would all fit.
- If both limits are reached at once, the one that's reported is `:added_rules`.
- Text isn't put in a Unicode normal form, so "é" as one code point and as two are different unless an equation joins them.
- A rule or an overlap prints its strings as JSON strings.
