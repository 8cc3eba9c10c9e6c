# Notes

## Open questions
- **What does the budget count?** SPEC.md doesn't say. Here it limits how many rules completion adds, and how long each may be. It doesn't count time, since completion could then stop with no disagreement to show. The price is that a table built to rewrite for exponentially long isn't stopped by the budget. Should there be a third outcome for that?
- **Should a larger budget always finish where a smaller one did?** Today it may not, since the rules are only simplified after a batch of additions, and a batch that the budget cuts short can happen to simplify better. `[("aabb", ""), ("cbba", ""), ("bab", "")]` finishes with 1 added rule, but not with 2. Simplifying after each rule would mend that, but would slow down tables with many conflicts.
- **What is a symbol, and what is alphabetical?** Here a symbol is a Unicode code point, and symbols are ordered by their numbers, so "Z" comes before "a".

## Rules that must always hold
1. Every rewrite makes a text shorter, or keeps its length and moves it earlier in order, so normalizing always ends.
2. With a finished normalizer, both sides of each of my equations have the same normal form, whatever is around them.
3. With a finished normalizer, the result doesn't depend on which rule runs first, or where.
4. Two texts never get the same form unless my equations make them equal.
5. Running out of budget is never reported as success, and the budget is never overspent.
6. If completion doesn't finish, I'm shown an overlap where the rules really disagree, and the partial rules say just what my equations said.
7. Completion only gives up when settling that overlap would break the limit that it names.
8. The outcome doesn't depend on how I list my equations: their order, which way around they are, or how often.
9. Finished rules are the same whatever the budget was, and whether or not I carried on from partial rules.

## Other rules
- Either side of an equation may be empty. An equation whose sides are the same is ignored, and so is a repeated one.
- An added rule counts against the budget even if a later rule makes it unnecessary, so a table can need a larger budget than its finished rules suggest.
- Simplifying the equations by each other is free. If that leaves no disagreement, completion finishes even with a budget of 0.
- Completion can stop at an overlap whose rule would be longer than `rule_size`, even if others could still be settled within the budget.
- If both limits are reached at once, the one that's reported is `:added_rules`.
- Text isn't put in a Unicode normal form, so "é" as one code point and as two are different unless an equation joins them.
- A rule or an overlap prints its strings as JSON strings.
